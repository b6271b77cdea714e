CHANGES, as of 11:30
  None.

BREAK CARDS

Mona (Arabic)
  10:00-18:00  shift
  11:30-11:45  15-minute break
  13:45-14:00  15-minute break, pinned
  15:00-15:10  10-minute break
  17:15-17:35  20-minute break, pinned

AGENTS SHORT, at the worst minute of each quarter hour

       Arabic
 time    need  old  new  old, in all  new, in all
11:30       1    1    1  #            #
15:00       1    1    1  #            #

THE WHOLE DAY                    old  new
Agent-minutes short in Arabic     25   25
Agent-minutes short in all        25   25
Prayer times missed                0    0
Agents over the allowed stretch    0    0
