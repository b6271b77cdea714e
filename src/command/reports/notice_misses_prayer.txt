CHANGES, as of 11:50 (40-minute notice)
  Omar: was 12:45-13:00; now 12:30-12:45

BREAK CARDS

Mona (Arabic)
  10:00-15:00  shift
  13:00-13:15  15-minute break
  NO BREAK could be fitted for the 11:45 prayer.

Omar (Arabic)
  10:00-15:00  shift
  12:30-12:45  15-minute break, for the 12:00 prayer

AGENTS SHORT, at the worst minute of each quarter hour

       Arabic
 time    need  old  new  old, in all  new, in all
12:00       1    .    .
12:15       1    .    .
12:30       1    .    .
12:45       1    .    .
13:00       1    .    .
13:15       1    .    .
13:30       1    .    .
13:45       1    .    .

THE WHOLE DAY                    old  new
Agent-minutes short in Arabic      0    0
Agent-minutes short in all         0    0
Prayer times missed                2    1
Agents over the allowed stretch    0    0
