BREAK CARDS

Mona (Arabic, Frnch)
  09:00-15:00  shift
  10:00-10:15  15-minute break, for the 10:00 prayer
  12:00-12:15  15-minute break, for the 12:00 prayer
  14:00-14:15  15-minute break, for the 14:00 prayer

AGENTS SHORT, at the worst minute of each quarter hour

       Arabic
 time    need  old  new  old, in all  new, in all
12:00       1    .    1               #
13:00       1    1    .  #
13:15       1    1    .  #

THE WHOLE DAY                    old  new
Agent-minutes short in Arabic     30   15
Agent-minutes short in all        30   15
Prayer times missed                3    0
Agents over the allowed stretch    0    0
