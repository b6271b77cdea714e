CHANGES, as of 12:00
  Sara: was none; now 13:00-13:15

BREAK CARDS

Mona (Arabic)
  09:00-15:00  shift
  11:00-11:15  15-minute break
  13:30-14:00  30-minute break

Nour (Arabic)
  09:00-15:00  shift
  11:00-11:15  15-minute break
  13:30-14:00  30-minute break

Sara (Arabic)
  12:00-15:00  shift
  13:00-13:15  15-minute break

AGENTS SHORT, at the worst minute of each quarter hour

       Arabic
 time    need  old  new  old, in all  new, in all
09:00       2    .    .
09:15       2    .    .
09:30       2    .    .
09:45       2    .    .
10:00       2    .    .
10:15       2    .    .
10:30       2    .    .
10:45       2    .    .
11:15       2    .    .
11:30       2    .    .
11:45       2    .    .
12:00       2    .    .
12:15       3    .    .
12:30       2    .    .
12:45       3    .    .
13:00       2    .    .
13:15       3    .    .
13:30       1    .    .
13:45       1    .    .
14:00       3    .    .
14:15       3    .    .
14:30       3    .    .
14:45       3    .    .

THE WHOLE DAY                    old  new
Agent-minutes short in Arabic      0    0
Agent-minutes short in all         0    0
Prayer times missed                0    0
Agents over the allowed stretch    0    0
