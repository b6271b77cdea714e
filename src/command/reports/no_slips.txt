CHANGES, as of 06:00
  Mona: was 01:00-01:30; now none

BREAK CARDS

Mona (Arabic)
  09:00-15:00  shift
  09:30-09:45  15-minute break
  12:00-12:30  30-minute break
  To pray outside the shift: 02:53, 05:20

Nour (Arabic)
  22:00-06:00  shift
  00:00-00:15  15-minute break
  02:00-02:30  30-minute break
  04:15-04:30  15-minute break, for the 04:15 prayer

AGENTS SHORT, at the worst minute of each quarter hour

       Arabic
 time    need  old  new  old, in all  new, in all
10:00       1    .    .

THE WHOLE DAY                    old  new
Agent-minutes short in Arabic      0    0
Agent-minutes short in all         0    0
Prayer times missed                0    0
Agents over the allowed stretch    0    0
