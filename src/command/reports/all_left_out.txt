NO CARD for Mona, who is left out of the tables
  No day was found that keeps every stretch within 180 minutes.
  Break minutes: 45 pinned, 15 free to move.

BREAK CARDS

AGENTS SHORT, at the worst minute of each quarter hour

       Arabic
 time    need  old  new  old, in all  new, in all
09:00       1    1    1  #            #
09:15       1    1    1  #            #
09:30       1    1    1  #            #
09:45       1    1    1  #            #

THE WHOLE DAY                    old  new
Agent-minutes short in Arabic     60   60
Agent-minutes short in all        60   60
Prayer times missed                0    0
Agents over the allowed stretch    0    0
