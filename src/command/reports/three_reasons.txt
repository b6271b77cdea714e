CHANGES, as of 12:00
  Mona: was 13:00-13:30; now 13:00-13:25
  Omar: was 13:00-13:30; now 12:30-13:00
  Nour: was 12:00-12:15; now 12:30-12:45

BREAK CARDS

Mona (Arabic)
  09:00-15:00  shift
  10:04-10:24  20-minute break
  13:00-13:25  25-minute break

Omar (Arabic)
  09:00-15:00  shift
  10:30-10:45  15-minute break
  12:30-13:00  30-minute break, for the 12:10 prayer

Nour (Arabic)
  11:00-14:00  shift
  12:30-12:45  15-minute break

AGENTS SHORT, at the worst minute of each quarter hour

       Arabic
 time    need  old  new  old, in all  new, in all
12:00       3    1    .  #
12:15       3    .    .
12:30       1    .    .
12:45       2    .    .
13:00       1    .    .
13:30       3    .    .
13:45       3    .    .

THE WHOLE DAY                    old  new
Agent-minutes short in Arabic     15    0
Agent-minutes short in all        15    0
Prayer times missed                1    0
Agents over the allowed stretch    0    0
