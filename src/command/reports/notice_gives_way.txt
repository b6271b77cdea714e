CHANGES, as of 11:20 (45-minute notice)
  Mona: was none; now 12:00-12:15

BREAK CARDS

Mona (Arabic)
  09:00-13:00  shift
  12:00-12:15  15-minute break

AGENTS SHORT, at the worst minute of each quarter hour

       Arabic
 time    need  old  new  old, in all  new, in all
11:45       1    .    .
12:00       1    .    1               #

THE WHOLE DAY                    old  new
Agent-minutes short in Arabic      0   15
Agent-minutes short in all         0   15
Prayer times missed                0    0
Agents over the allowed stretch    1    0
