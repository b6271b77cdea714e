BREAK CARDS

Mona (Arabic)
  09:00-12:00  shift
  09:15-09:30  15-minute break

AGENTS SHORT, at the worst minute of each quarter hour

       Arabic
 time    need  old  new  old, in all  new, in all
09:30       1    .    .
09:45       1    .    .
10:00       1    .    .
10:15       1    .    .
10:30       1    .    .
10:45       1    .    .
11:00       1    1    .  #
11:15       1    .    .
11:30       1    .    .
11:45       1    .    .

THE WHOLE DAY                    old  new
Agent-minutes short in Arabic     15    0
Agent-minutes short in all        15    0
Prayer times missed                0    0
Agents over the allowed stretch    0    0
