NO CARD for Nour, who is left out of the tables
  No legal day is left at 23:50.
  Break minutes: 30 taken, 15 allowed.

CHANGES, as of 23:50 (20-minute notice)
  Sara: was 00:00-00:15; now none

BREAK CARDS

Hala (Arabic)
  22:00-02:00  shift
  00:00-00:15  15-minute break

Sara (Arabic)
  20:00-00:10  shift
  22:00-22:15  15-minute break

AGENTS SHORT, at the worst minute of each quarter hour

       Arabic
 time    need  old  new  old, in all  new, in all
00:00       2    2    2  ##           ##
00:15       2    1    1  #            #
00:30       1    .    .
01:00       1    .    .
01:15       1    .    .
01:30       1    .    .
01:45       1    .    .

THE WHOLE DAY                    old  new
Agent-minutes short in Arabic     35   35
Agent-minutes short in all        35   35
Prayer times missed                0    0
Agents over the allowed stretch    0    0
