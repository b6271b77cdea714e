CHANGES, as of 10:55 (180-minute notice)
  Mona: was 12:15-12:40, 15:45-16:00; now 12:00-12:30, 16:00-16:10

BREAK CARDS

Mona (Arabic)
  10:00-19:00  shift
  11:00-11:15  15-minute break
  12:00-12:30  30-minute break, pinned
  13:45-13:50  5-minute break
  16:00-16:10  10-minute break

AGENTS SHORT, at the worst minute of each quarter hour

       Arabic
 time    need  old  new  old, in all  new, in all
15:45       1    1    .  #
16:15       1    .    .
16:30       1    .    .
16:45       1    .    .

THE WHOLE DAY                    old  new
Agent-minutes short in Arabic     15    0
Agent-minutes short in all        15    0
Prayer times missed                0    0
Agents over the allowed stretch    0    0
