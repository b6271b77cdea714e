BREAK CARDS

Mona (Arabic)
  09:00-12:01  shift
  10:23-10:38  15-minute break

Omar (Arabic)
  09:02-12:02  shift
  10:25-10:40  15-minute break

AGENTS SHORT, at the worst minute of each quarter hour

       Arabic
 time    need  old  new  old, in all  new, in all
10:30       1    .    1               #
11:00       1    1    .  #

THE WHOLE DAY                    old  new
Agent-minutes short in Arabic     13    8
Agent-minutes short in all        13    8
Prayer times missed                0    0
Agents over the allowed stretch    2    0
