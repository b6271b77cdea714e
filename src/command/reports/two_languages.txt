BREAK CARDS

Mona (Arabic, English)
  09:00-12:00  shift
  10:15-10:30  15-minute break

Omar (Arabic)
  09:00-12:00  shift
  10:45-11:00  15-minute break

AGENTS SHORT, at the worst minute of each quarter hour

       Arabic            English
 time    need  old  new     need  old  new  old, in all  new, in all
09:00       3    1    1        1    1    1  ##           ##
10:00       1    .    .        1    .    .
10:15       1    .    .        0    .    .
10:30       1    .    .        1    .    .
10:45       0    .    .        1    .    .
11:00       1    1    .        1    1    .  ##

THE WHOLE DAY                    old  new
Agent-minutes short in Arabic     30   15
Agent-minutes short in English    30   15
Agent-minutes short in all        60   30
Prayer times missed                0    0
Agents over the allowed stretch    0    0
