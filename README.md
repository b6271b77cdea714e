# Breaks Between the Rushes
Moves a contact center's breaks into the dips in demand, and leaves everyone's shift alone. The old
Python module still estimates the agents that each language needs, and says how many break minutes
each shift gets. This command replans each agent's whole day against everyone else's until it can
improve none. It then prints personal break cards, and the shortages under the old and the new plan.
Later in the day, it can replan from the cards that were handed out, and say whose have changed.

## Running it
Building needs Python 3.11 or later and a C compiler. Keep the folder main.foreign beside the program.

    stet build
    tmp/main example/roster.csv example/forecast.csv

Here are a few lines of what that prints:

    Ahmed Saleh (Arabic)
      10:00-18:00  shift
      12:00-12:15  15-minute break, for the 12:02 prayer
      15:15-15:45  30-minute break, for the 14:53 prayer
      17:15-17:30  15-minute break, for the 17:12 prayer

           Arabic            English            French
     time    need  old  new     need  old  new    need  old  new  old, in all  new, in all
    12:45       6    .    .        3    .    .       1    .    .
    13:00       8    5    .        4    2    .       2    2    .  #########
    13:15       8    4    .        4    2    .       2    2    .  ########

    Agent-minutes short in all       390   30
    Prayer times missed                7    0

| Option | Default | Meaning |
|-|-|-|
| `--max-stretch MINUTES` | 180 | The longest that anyone may work without a break |
| `--min-stretch MINUTES` | 60 | The least work between breaks, which is only a preference |
| `--prayer-wait MINUTES` | 30 | How long after its time a prayer may start |
| `--save FILE` | | Also write the cards as CSV |
| `--cards FILE --now TIME` | | Replan from those cards, as of that time |
| `--notice MINUTES` | 0 | In a replan, how long from `--now` breaks are left alone, up to 2880 |

If someone's breaks can't keep the allowed stretch, the report begins with a block for them. The rest
of it is what the roster would give without their row.

    NO CARD for Mona, who is left out of the tables
      No day was found that keeps every stretch within 180 minutes.
      Break minutes: 60 pinned, 0 free to move.

The command then names them on standard error, and exits with 1. It exits with 2, and prints no
report, for a mistake in the input. It exits with 3 if output was lost or the cards couldn't be saved,
or 141 if a pipe was closed, even if someone has no card.

Missed prayers, holes in the forecast, shifts of more than 12 hours and notices that can't be kept are
warnings on standard error, which don't change the exit code. Times are on the 24-hour clock, so 9:00
to 5:00 is planned as a shift of 20 hours.

A day for 500 agents takes a few seconds, and one for 5,000 about 15. Times that aren't on quarter
hours make it several times slower, and so do many languages: 1,000 agents with 20 languages and odd
times take about a minute. So can one card with many hundreds of breaks, if its notice has to give way.

## The two files
Both are CSV in UTF-8, and need all of these columns. A cell may list several items, with `;` between.
Columns with other headings are ignored. A cell that has something in it under a blank heading is a
mistake in the input.

    agent,languages,start,end,pinned,prayers
    Mona Adel,Arabic;English,09:00,17:00,,12:02;14:53
    Nour Hassan,Arabic,22:00,06:00,02:00-02:30,

The forecast has a row for each quarter hour and language, with the calls that are expected and their
average handling time.

    time,language,calls,handle_seconds
    09:00,Arabic,6,180

## Replanning the rest of the day
Save the cards in the morning. When the roster or the forecast changes, replan from them:

    tmp/main --save cards.csv roster.csv forecast.csv
    tmp/main --cards cards.csv --now 11:20 --save cards.csv roster.csv forecast.csv

The time counts on to 47:59, so 26:00 is two the next morning. The file is read like the other two, and
you may correct it to show when a break was really taken. A failed save leaves it as it was.

    agent,breaks
    Mona,10:00-10:15;12:15-12:45;15:00-15:15

Breaks that have begun stay as they are. A card is still legal if it has the right minutes, every pin
and no stretch over the limit, whatever its breaks' order and lengths. It then changes only to miss
fewer prayers or to lower the shortage. The cards to carry to desks are listed just before BREAK CARDS:

    CHANGES, as of 11:20
      Mona: was 12:15-12:45, 15:00-15:15; now 12:45-13:15, 14:45-15:00
      Sara: was none; now 13:15-13:30
      Omar: no longer on the roster

Cards and tables still show the whole day, and "old" means the cards handed out, less any breaks
outside the present shift. Someone who has no legal day left, say after taking too many minutes, gets
a NO CARD block and keeps their row in the saved file. NOTES.md has the finer rules.

### Giving notice
To have time to reach the desks, add a notice. `--now 11:20 --notice 10` covers 11:20 to 11:29. A break
that starts then stays as it is, and no new one starts then, even if that leaves the center shorter or
misses a prayer. A break outside the present shift is still dropped.

    CHANGES, as of 11:20 (10-minute notice)

A notice never costs anyone their card. If no legal day keeps it, say because someone's stretch runs
out at 11:25, their breaks do change during it. Even then, each break in it stays if it can, soonest
first. A new pin is added during it too. Go to those desks first:

    breaks: warning: Mona's breaks have to change during the notice

## Slips of the clock
A *bare* time has an hour of 1 to 9 with no leading zero, such as 2:53. These are mistakes in the input:
- A `--now` before every shift starts, if someone is on shift 24 hours later, or if it's bare and
  someone is on shift 12 hours later.
- A bare prayer time, if none of its ten minutes is in the shift, but some would be 12 hours later.
- A break in the cards file that isn't wholly inside its agent's shift, but would be with 12 hours added
  to each of its bare times, such as `12:45-1:15`.

The message gives each later time, and says so if a leading zero would be accepted:

    breaks: every shift starts after --now; did you mean 25:55?
    breaks: every shift starts after --now; did you mean 13:55? If not, write 01:55, with a leading zero

All other times are taken as written. So a 12-hour slip with two digits, such as 10:30 for 22:30, isn't
caught. Nor is any slip in `--now` if some shift has begun by then.

## The old module
legacy/workforce.py is a **stand-in**, since the center's own module wasn't supplied. To use the real
one, list it in requirements.txt, and call it from the two functions in src/old_module.py. It runs in
a sandbox, with no access to your files or the network. It has to return a whole number of agents, and
breaks in minutes since the midnight before the shift. If it returns something else, such as 3.0 agents
or a break with no length, the command crashes with 101 and prints no cards.

## What's proved, and what isn't
The proofs are about the plan, and stop short of the text. Reading and saving the files is only tested.
So is printing: that each name, time and figure in the report is the plan's, and that no card, block
or line is extra or there twice.

**Checked on every run.** If one of these checks fails, the command crashes and prints no cards.

Each new day is checked against the rules below before it becomes a card. It's proved that no card
skips the check, and that it uses the agent's own shift and the stretch that was asked for.
- Breaks are inside the shift, and don't overlap.
- They add up to the same minutes as the old module's.
- Every pinned break is there, unmoved.
- Nobody works longer than the allowed stretch without a break.
- In a replan, each break that was begun is there, unchanged, unless it was dropped for not being wholly
  inside the present shift. No other starts before `--now` unless it's pinned.

There are three more checks:
- The breaks that start before the notice ends are those that were settled from the agent's own row
  and card, before any queue was looked at. Given that, it's proved that the notice is kept for everyone
  who has a legal day that keeps it, apart from new pins and dropped breaks.
- Each pass over the agents that changes a day improves the whole center's plan. Given that, it's
  proved that planning ends.
- An agent is counted only toward a queue whose language they speak.

**Proved.**
- Everyone on the roster gets one card or is left out, never both and never neither. The report has
  each card, and a NO CARD block for each agent who's left out.
- An agent is left out only if they have no legal day, whoever else is on the roster. A legal day keeps
  the rules above, with breaks at any minutes. A new one has the old module's lengths and order, less
  the minutes already taken, or is split as NOTES.md says. So nobody is left out of a first plan if
  their old breaks kept the rules. Nor is anyone who would have a legal day with no notice. Finding a
  day that's legal only because it keeps some breaks in the notice, and not others, is only tested.
- Nobody is left out whose card has their minutes and their pins and keeps the stretch, whatever its
  order and lengths, at any `--now` or notice.
- Planning starts from each agent's own shift and the old module's breaks for it. It uses
  `--max-stretch`, `--min-stretch` and `--prayer-wait` as they were given.
- A replan starts from the cards that were read and the time and notice that were given. It drops just
  the breaks that aren't wholly inside the agent's shift, and puts the others in order.
- No replan is made from a `--now` before every shift, if someone is on shift 24 hours later, or if it
  was read as bare and someone is on shift 12 hours later.
- A card counts as changed exactly when its breaks differ from those handed out, and each changed card
  has a line in CHANGES.
- In every minute of both plans, the shortage counts each agent at work toward exactly one queue. It
  counts nobody who's on a break, off shift or without a card. Both tables draw on those counts: a
  language's worst minute is the highest of them, and its whole-day figure is their sum.
- A prayer is called missed exactly when the shift goes on past the wait, and no break gives ten
  minutes to pray that start within the wait. Each missed prayer has a NO BREAK line on the card.
- A prayer time counts if any of its ten minutes is in the shift, even if it begins just before.
- A break is matched to a prayer only if it's the agent's own, starts in time and leaves ten minutes
  to pray.
- Standard output has the report of the plan and nothing else, unless output is lost. After a mistake
  in the input, no report is printed and nothing is saved. A run succeeds only if nobody is left out.

**Only tested.** The Python, finding an agent's card by their name, matching languages and the
forecast's needs to queues, the warnings, the exit codes, and these:
- Which times are bare, that slips in prayers and cards are refused, that no other time is refused as
  a slip, and what the messages say.
- From BREAK CARDS on, the report is what the roster gives without the rows of those who have no card.
- A prayer is missed, a break is split or a finer grid is used only when no day would do. On short
  shifts, that's compared with every day on quarter hours, five-minute marks and single minutes.
- The search's days pass the check. On whole shifts with pins and prayers, that's tried at the
  tightest limit that can be met.
- No single agent has a better day on their own grid, which is quarter hours unless they need a
  finer one. A day off that grid, or a change by two agents at once, may still be better. The
  exceptions are an agent who keeps their old breaks, because spacing them out would add to the
  shortage, and one who keeps the card that they were handed. With a notice, this and the other rules
  here are about the days that keep what was settled for it.
- If the old plan keeps the stretch and honors every prayer, a first plan's shortage isn't above it.
- A legal card changes only to miss fewer prayers or to lower the shortage, and putting a changed card
  back would be illegal, miss more prayers or raise the shortage. On short shifts, that's compared with
  every day at every minute.
- Replanning again from the saved cards, with the same time and notice, changes nothing.
- Where the notice gives way, a break in it is lost only if no legal day has both it and the sooner ones
  that stay. Given how those stay, as few new ones as possible start in it. On short shifts, that's
  compared with every day at every minute, for every choice of breaks to keep. That they come late in
  the notice is only tried on examples.
- A save replaces the file whole or not at all, through simulated kills, power cuts and disk faults.
- Bilingual agents are shared as well as they can be. Small cases are compared with every seating.
- A separate script checks the printed cards and every figure in both tables, for 1,000 agents and
  for small centers at odd minutes. Where a bilingual agent's queues tie, it accepts either share,
  so some of those centers have no bilingual agents. The totals always have to match exactly. It then
  replans each center twice over, with no notice, a short one and a long one, and checks the same, the
  past, the warnings about the notice, CHANGES and the saved file.
