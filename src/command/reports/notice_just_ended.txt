CHANGES, as of 11:20 (10-minute notice)
  Mona: was 11:30-11:45; now 12:30-12:45
  Omar: was 11:45-12:00; now 12:30-12:45

BREAK CARDS

Mona (Arabic)
  10:00-14:00  shift
  12:30-12:45  15-minute break

Omar (Arabic)
  10:00-14:00  shift
  12:30-12:45  15-minute break

AGENTS SHORT, at the worst minute of each quarter hour

       Arabic
 time    need  old  new  old, in all  new, in all
11:00       2    .    .
11:15       2    .    .
11:30       2    1    .  #
11:45       2    1    .  #
12:00       2    .    .
12:15       2    .    .
12:45       2    .    .

THE WHOLE DAY                    old  new
Agent-minutes short in Arabic     30    0
Agent-minutes short in all        30    0
Prayer times missed                0    0
Agents over the allowed stretch    0    0
