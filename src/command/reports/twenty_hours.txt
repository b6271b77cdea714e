BREAK CARDS

Mona (Arabic)
  09:00-05:00  shift
  11:00-11:15  15-minute break
  13:00-13:30  30-minute break
  15:15-15:30  15-minute break
  17:15-17:45  30-minute break
  19:15-19:30  15-minute break

AGENTS SHORT, at the worst minute of each quarter hour

       Arabic
 time    need  old  new  old, in all  new, in all
09:00       1    .    .
09:15       1    .    .
09:30       1    .    .
09:45       1    .    .

THE WHOLE DAY                    old  new
Agent-minutes short in Arabic      0    0
Agent-minutes short in all         0    0
Prayer times missed                0    0
Agents over the allowed stretch    0    0
