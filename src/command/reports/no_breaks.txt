BREAK CARDS

Omar (Arabic)
  09:00-10:00  shift

AGENTS SHORT, at the worst minute of each quarter hour

       Arabic
 time    need  old  new  old, in all  new, in all
09:00       1    .    .
09:15       1    .    .
09:30       1    .    .
09:45       1    .    .

THE WHOLE DAY                    old  new
Agent-minutes short in Arabic      0    0
Agent-minutes short in all         0    0
Prayer times missed                0    0
Agents over the allowed stretch    0    0
