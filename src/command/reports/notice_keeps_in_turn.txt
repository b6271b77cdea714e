CHANGES, as of 10:20 (150-minute notice)
  Mona: was none; now 11:30-11:40, 14:00-14:15, 15:30-15:45

BREAK CARDS

Mona (Arabic)
  09:00-17:00  shift
  10:10-10:15  5-minute break, pinned
  11:30-11:40  10-minute break
  12:37-12:52  15-minute break
  14:00-14:15  15-minute break
  15:30-15:45  15-minute break

AGENTS SHORT, at the worst minute of each quarter hour

       Arabic
 time    need  old  new  old, in all  new, in all
11:30       1    .    1               #
12:30       1    1    1  #            #

THE WHOLE DAY                    old  new
Agent-minutes short in Arabic      8   18
Agent-minutes short in all         8   18
Prayer times missed                0    0
Agents over the allowed stretch    1    0
