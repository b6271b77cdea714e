CHANGES, as of 11:20
  None.

BREAK CARDS

Mona (Arabic)
  09:00-17:00  shift
  11:00-11:14  14-minute break
  13:00-13:31  31-minute break
  15:15-15:30  15-minute break

AGENTS SHORT, at the worst minute of each quarter hour

       Arabic
 time    need  old  new  old, in all  new, in all
13:00       1    1    1  #            #
13:15       1    1    1  #            #

THE WHOLE DAY                    old  new
Agent-minutes short in Arabic     30   30
Agent-minutes short in all        30   30
Prayer times missed                0    0
Agents over the allowed stretch    0    0
