CHANGES, as of 10:40 (15-minute notice)
  Mona: was 13:30-14:00; now 13:15-13:40

BREAK CARDS

Mona (Arabic)
  09:00-15:00  shift
  10:45-11:05  20-minute break
  13:15-13:40  25-minute break

AGENTS SHORT, at the worst minute of each quarter hour

       Arabic
 time    need  old  new  old, in all  new, in all
12:00       2    1    1  #            #
12:15       2    1    1  #            #
12:30       2    1    1  #            #
12:45       2    1    1  #            #
13:00       1    .    .
13:30       2    2    2  ##           ##
13:45       2    2    1  ##           #
14:00       2    1    1  #            #
14:15       2    1    1  #            #
14:30       2    1    1  #            #
14:45       2    1    1  #            #

THE WHOLE DAY                    old  new
Agent-minutes short in Arabic    180  160
Agent-minutes short in all       180  160
Prayer times missed                0    0
Agents over the allowed stretch    0    0
