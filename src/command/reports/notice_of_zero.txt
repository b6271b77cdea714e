CHANGES, as of 11:30
  Mona: was 11:30-11:45; now 12:30-12:45

BREAK CARDS

Mona (Arabic)
  10:00-14:00  shift
  12:30-12:45  15-minute break

AGENTS SHORT, at the worst minute of each quarter hour

       Arabic
 time    need  old  new  old, in all  new, in all
11:00       1    .    .
11:15       1    .    .
11:30       1    1    .  #
11:45       1    .    .
12:00       1    .    .
12:15       1    .    .
12:45       1    .    .

THE WHOLE DAY                    old  new
Agent-minutes short in Arabic     15    0
Agent-minutes short in all        15    0
Prayer times missed                0    0
Agents over the allowed stretch    0    0
