CHANGES, as of 11:05
  Mona: was 13:00-13:30; now 13:30-14:00
  Nour: was 13:00-13:30; now 13:30-14:00
  Omar: no longer on the roster

BREAK CARDS

Mona (Arabic)
  09:00-15:00  shift
  11:00-11:15  15-minute break
  13:30-14:00  30-minute break

Nour (Arabic)
  09:00-15:00  shift
  11:00-11:15  15-minute break
  13:30-14:00  30-minute break

AGENTS SHORT, at the worst minute of each quarter hour

       Arabic
 time    need  old  new  old, in all  new, in all
09:00       2    .    .
09:15       2    .    .
09:30       2    .    .
09:45       2    .    .
10:00       2    .    .
10:15       2    .    .
10:30       2    .    .
10:45       2    .    .
11:15       2    .    .
11:30       2    .    .
11:45       2    .    .
12:00       2    .    .
12:15       2    .    .
12:30       2    .    .
12:45       2    .    .
13:00       2    2    .  ##
13:15       2    2    .  ##
14:00       2    .    .
14:15       2    .    .
14:30       2    .    .
14:45       2    .    .

THE WHOLE DAY                    old  new
Agent-minutes short in Arabic     60    0
Agent-minutes short in all        60    0
Prayer times missed                0    0
Agents over the allowed stretch    0    0
