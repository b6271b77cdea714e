CHANGES, as of 11:00
  Mona: was none; now 15:00-15:15
  Omar: was 10:15-10:30, 13:00-13:30, 15:30-15:45; now 12:00-12:15, 14:00-14:30

BREAK CARDS

Mona (Arabic)
  09:00-17:00  shift
  10:00-10:15  15-minute break
  12:30-13:00  30-minute break
  15:00-15:15  15-minute break

Omar (Arabic)
  11:00-17:00  shift
  12:00-12:15  15-minute break
  14:00-14:30  30-minute break, pinned

AGENTS SHORT, at the worst minute of each quarter hour

       Arabic
 time    need  old  new  old, in all  new, in all
11:00       2    .    .
11:15       2    .    .
11:30       2    .    .
11:45       2    .    .
12:15       2    .    .
12:30       1    .    .
12:45       1    .    .
13:00       2    1    .  #
13:15       2    1    .  #
13:30       2    .    .
13:45       2    .    .
14:00       1    .    .
14:15       1    .    .
14:30       2    .    .
14:45       2    .    .
15:00       1    .    .
15:15       2    .    .
15:30       2    1    .  #
15:45       2    .    .
16:00       2    .    .
16:15       2    .    .
16:30       2    .    .
16:45       2    .    .

THE WHOLE DAY                    old  new
Agent-minutes short in Arabic     45    0
Agent-minutes short in all        45    0
Prayer times missed                0    0
Agents over the allowed stretch    1    0
