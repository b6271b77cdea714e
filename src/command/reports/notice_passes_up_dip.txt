CHANGES, as of 11:15 (30-minute notice)
  Sara: was none; now 11:45-12:00

BREAK CARDS

Sara (Arabic)
  10:00-14:00  shift
  11:45-12:00  15-minute break

AGENTS SHORT, at the worst minute of each quarter hour

       Arabic
 time    need  old  new  old, in all  new, in all
11:00       2    1    1  #            #
11:15       2    1    1  #            #
11:45       1    .    1               #
12:00       2    1    1  #            #
12:15       2    1    1  #            #
12:30       2    1    1  #            #
12:45       2    1    1  #            #
13:00       2    1    1  #            #
13:15       2    1    1  #            #
13:30       2    1    1  #            #
13:45       2    1    1  #            #

THE WHOLE DAY                    old  new
Agent-minutes short in Arabic    150  165
Agent-minutes short in all       150  165
Prayer times missed                0    0
Agents over the allowed stretch    1    0
