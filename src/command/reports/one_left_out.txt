NO CARD for Mona, who is left out of the tables
  No day was found that keeps every stretch within 180 minutes.
  Break minutes: 60 pinned, 0 free to move.

BREAK CARDS

Omar (Arabic)
  09:00-12:00  shift
  10:30-10:45  15-minute break

AGENTS SHORT, at the worst minute of each quarter hour

       Arabic
 time    need  old  new  old, in all  new, in all
09:00       1    .    .
09:15       1    .    .
09:30       1    .    .
09:45       1    .    .
10:00       1    .    .
10:15       1    .    .
10:45       1    .    .
11:00       1    1    .  #
11:15       1    .    .
11:30       1    .    .
11:45       1    .    .

THE WHOLE DAY                    old  new
Agent-minutes short in Arabic     15    0
Agent-minutes short in all        15    0
Prayer times missed                0    0
Agents over the allowed stretch    0    0
