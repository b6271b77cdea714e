CHANGES, as of 11:20
  Omar: was 14:00-14:30, 16:00-16:15; now 12:30-12:45, 14:30-15:00

BREAK CARDS

Mona (Arabic)
  09:00-17:00  shift
  11:00-11:14  14-minute break
  13:00-13:31  31-minute break
  15:15-15:30  15-minute break

Omar (Arabic)
  11:30-17:30  shift
  12:30-12:45  15-minute break, for the 12:30 prayer
  14:30-15:00  30-minute break

AGENTS SHORT, at the worst minute of each quarter hour

       Arabic
 time    need  old  new  old, in all  new, in all
12:45       2    .    .
13:00       1    .    .
13:45       2    .    .
14:00       2    1    .  #
14:15       2    1    .  #
15:00       2    .    .
15:30       2    .    .
15:45       2    .    .
16:00       2    1    .  #

THE WHOLE DAY                    old  new
Agent-minutes short in Arabic     45    0
Agent-minutes short in all        45    0
Prayer times missed                1    0
Agents over the allowed stretch    0    0
