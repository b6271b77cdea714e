NO CARD for Nour, who is left out of the tables
  No legal day is left at 26:00.
  Break minutes: 45 taken, 15 allowed.

NO CARD for Sara, who is left out of the tables
  No legal day is left at 26:00.
  Break minutes: 0 taken, 45 allowed.

CHANGES, as of 26:00
  Hala: was 04:45-05:00; now 04:15-04:30

BREAK CARDS

Hala (Arabic)
  22:00-06:00  shift
  23:45-00:00  15-minute break
  01:50-02:20  30-minute break
  04:15-04:30  15-minute break

Mona (Arabic)
  09:00-15:00  shift
  11:00-11:15  15-minute break
  13:00-13:30  30-minute break

AGENTS SHORT, at the worst minute of each quarter hour

       Arabic
 time    need  old  new  old, in all  new, in all
03:00       1    .    .
03:15       1    .    .
03:30       1    .    .
03:45       1    .    .
04:00       1    .    .
04:30       1    .    .
04:45       1    1    .  #
05:00       1    .    .
05:15       1    .    .
05:30       1    .    .
05:45       1    .    .

THE WHOLE DAY                    old  new
Agent-minutes short in Arabic     15    0
Agent-minutes short in all        15    0
Prayer times missed                0    0
Agents over the allowed stretch    0    0
