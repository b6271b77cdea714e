# Breaks Between the Rushes
This command is for team leaders in a contact center, where the queues jump whenever a whole shift goes
to lunch. It moves breaks into the dips in demand, honors prayer times, and leaves everyone's shift
alone. It prints a break card for each agent, and shows how short of agents the center is under the old
plan and the new one. Later in the day, it can replan from the cards that were handed out.

The center's old Python module still estimates the agents that each language needs, and says how many
break minutes each shift gets. The old plan is that module's, with its breaks at fixed offsets.

## Planning a day
You need Python 3.11 or later and a C compiler to build the program. Run these commands, and all the
others on this page, from the project's root. If you move tmp/main, keep the folder main.foreign beside it.

    stet build
    tmp/main example/roster.csv example/forecast.csv

Here are a few lines of what that prints:

    Ahmed Saleh (Arabic)
      10:00-18:00  shift
      12:00-12:15  15-minute break, for the 12:02 prayer
      15:15-15:45  30-minute break, for the 14:53 prayer
      17:15-17:30  15-minute break, for the 17:12 prayer

           Arabic            English            French
     time    need  old  new     need  old  new    need  old  new  old, in all  new, in all
    12:45       6    .    .        3    .    .       1    .    .
    13:00       8    5    .        4    2    .       2    2    .  #########
    13:15       8    4    .        4    2    .       2    2    .  ########

    Agent-minutes short in all       390   30
    Prayer times missed                7    0

Under each language, "need" is the agents that it needs, and "old" and "new" are how many it lacks. A
dot means none.

| Option | Default | Meaning |
|-|-|-|
| `--max-stretch MINUTES` | 180 | The longest that anyone may work without a break |
| `--min-stretch MINUTES` | 60 | The least work between breaks, which is only a preference |
| `--prayer-wait MINUTES` | 30 | How long after its time a prayer may start |
| `--save FILE` | | Also write the cards as CSV |
| `--cards FILE --now TIME` | | Replan from those cards, as of that time |
| `--notice MINUTES` | 0 | In a replan, how long from `--now` breaks are left alone, up to 2880 |

If someone's breaks can't keep the allowed stretch, the report begins with a block for them. The rest
of it is what the roster would give without their row. Add `--max-stretch 45` to the command to see one:

    NO CARD for Mona Adel, who is left out of the tables
      No day was found that keeps every stretch within 45 minutes.
      Break minutes: 0 pinned, 60 free to move.

The command then names them on standard error, and exits with 1. It exits with 2, and prints no
report, for a mistake in the input. It exits with 3 if output was lost or the cards couldn't be saved,
or 141 if a pipe was closed, even if someone has no card.

Missed prayers, holes in the forecast, shifts of more than 12 hours and notices that can't be kept are
warnings on standard error, which don't change the exit code. Times are on the 24-hour clock, so 9:00
to 5:00 is planned as a shift of 20 hours.

A day for 500 agents takes a few seconds, and one for 5,000 about 15. Times that aren't on quarter
hours make it several times slower, and so do many languages: 1,000 agents with 20 languages and odd
times take about a minute. So can one card with many hundreds of breaks, if its notice has to give way.

## The two files
The roster and the forecast are CSV in UTF-8, and need all of the columns below. A cell may list several
items, with `;` between. Columns with other headings are ignored. A cell that has something in it under
a blank heading is a mistake in the input.

The roster has a row for each agent. A pinned break is one that must not move.

    agent,languages,start,end,pinned,prayers
    Mona Adel,Arabic;English,09:00,17:00,,12:02;14:53
    Nour Hassan,Arabic,22:00,06:00,02:00-02:30,

The forecast has a row for each quarter hour and language, with the calls that are expected and their
average handling time.

    time,language,calls,handle_seconds
    09:00,Arabic,6,180

## Replanning the rest of the day
Save the cards in the morning. When the roster or the forecast changes, replan from them. In this
example, Dina is taken off the roster at 11:20:

    tmp/main --save tmp/cards.csv example/roster.csv example/forecast.csv
    grep -v Dina example/roster.csv > tmp/roster.csv
    tmp/main --cards tmp/cards.csv --now 11:20 --save tmp/cards.csv tmp/roster.csv example/forecast.csv

The cards to carry to desks are listed just before BREAK CARDS:

    CHANGES, as of 11:20
      Mona Adel: was 12:15-12:45; now 11:45-12:15
      Dina Magdy: no longer on the roster

**Give a replan the same options again.** The cards file doesn't keep `--max-stretch`, `--min-stretch`
or `--prayer-wait`, so any that you leave out goes back to its default. That can cost someone their card.

The time after `--now` counts on to 47:59, so 26:00 is two the next morning. The cards file is read like
the other two, and you may correct it to show when a break was really taken. A failed save leaves it as
it was.

    agent,breaks
    Mona Adel,10:00-10:15;11:45-12:15;15:00-15:15

Breaks that have begun stay as they are. A card is still legal if it has the right minutes, every pin
and no stretch over the limit, whatever its breaks' order and lengths. It then changes only to miss
fewer prayers or to lower the shortage.

Cards and tables still show the whole day, and "old" means the cards handed out, less any breaks
outside the present shift. Someone who has no legal day left, say after taking too many minutes, gets
a NO CARD block and keeps their row in the saved file. NOTES.md has the finer rules.

### Giving notice
To have time to reach the desks, add a notice. Here Hana goes home too, and the notice covers 11:40 to
11:49:

    grep -v -e Dina -e Hana example/roster.csv > tmp/roster.csv
    tmp/main --cards tmp/cards.csv --now 11:40 --notice 10 tmp/roster.csv example/forecast.csv

A break that starts then, such as Mona's, stays as it is. No new one starts then, even if that leaves
the center shorter or misses a prayer. A break outside the present shift is still dropped.

    CHANGES, as of 11:40 (10-minute notice)
      Omar Farouk: was 12:15-12:45; now 12:00-12:30
      Hana Mostafa: no longer on the roster

A notice never costs anyone their card. If no legal day keeps it, say because someone's stretch runs
out at 11:45, it gives way, and their breaks do change during it. Even then, each break in it stays if
it can, soonest first. A new pin is added during it too. A warning names the desks to go to first:

    breaks: warning: Mona Adel's breaks have to change during the notice

## Slips of the clock
A *bare* time has an hour of 1 to 9 with no leading zero, such as 2:53. These are mistakes in the input:
- A `--now` before every shift starts, if someone is on shift 24 hours later, or if it's bare and
  someone is on shift 12 hours later.
- A bare prayer time, if none of its ten minutes is in the shift, but some would be 12 hours later.
- A break in the cards file that isn't wholly inside its agent's shift, but would be with 12 hours added
  to each of its bare times, such as `12:45-1:15`.

The message gives each later time, and says so if a leading zero would be accepted:

    breaks: every shift starts after --now; did you mean 25:55?
    breaks: every shift starts after --now; did you mean 13:55? If not, write 01:55, with a leading zero

All other times are taken as written. So a 12-hour slip with two digits, such as 10:30 for 22:30, isn't
caught. Nor is any slip in `--now` if some shift has begun by then.

## The old module
legacy/workforce.py is a **stand-in**, since the center's own module wasn't supplied. To use the real
one, list it in requirements.txt, and call it from the two functions in src/old_module.py. It runs in
a sandbox, with no access to your files or the network. It has to return a whole number of agents, and
breaks in minutes since the midnight before the shift. If it returns something else, such as 3.0 agents
or a break with no length, the command crashes with 101 and prints no cards.

## What you can rely on
- **No card breaks a rule.** Its breaks are inside the shift, don't overlap and add up to the old
  module's minutes. Every pin is there, and nobody works longer than the allowed stretch. In a replan,
  a break that has begun is unchanged unless it's dropped, and no other is in the past unless it's
  pinned. This is checked on every run, and it's proved that no card skips the check.
- **Nobody is forgotten.** It's proved that everyone gets one card or is left out, and that the report
  has each card and each NO CARD block. It's also proved that nobody is left out who has a legal day, with
  the notice or without it, whoever else is on the roster. Finding a day that's legal only because it
  keeps some breaks in the notice, and not others, is only tested.
- **A missed prayer is on the card.** It's proved that each one has a NO BREAK line.
- **A changed card is in CHANGES.** It's proved that each one has a line there.
- **The notice is kept for everyone who has a legal day that keeps it,** apart from new pins and dropped
  breaks. That's proved, given a check on every run.
- **Nobody is counted twice.** It's proved that the shortages count each agent at work toward exactly
  one queue, and nobody who's on a break, off shift or without a card.

That the plan is a good one is only tested. The proofs also stop short of the text, so reading and
saving the files is only tested. So is printing: that each name, time and figure in the report is the
plan's, and that no card, block or line is extra or there twice.

### The details of what's proved
If a check fails, the command crashes and prints no cards. Besides the cards' rules, it checks three things:
- The breaks that start before the notice ends are those that were fixed from the agent's own row and
  card, before any queue was looked at.
- An agent is counted only toward a queue whose language they speak.
- Each pass that changes a day improves the whole plan. Given that, it's proved that planning ends.

These are proved too:
- Planning and the cards' check use each agent's own shift and old breaks, and the options as they were
  given. A replan uses the cards that were read, less just the breaks that aren't wholly inside the shift.
- A legal day may have breaks at any minutes. A new one has the old module's lengths and order, less the
  minutes already taken, or is split as NOTES.md says. So nobody is left out of a first plan if their old
  breaks kept the rules. Nor is anyone left out whose card is still legal, at any `--now` or notice.
- A card counts as changed exactly when its breaks differ from those handed out.
- A prayer counts if any of its ten minutes is in the shift. It's called missed exactly when the shift
  goes on past the wait, and no break gives ten minutes to pray that start within the wait. It's only
  ever matched to such a break, of the agent's own.
- A language's worst minute is the highest of its minutes' shortages, and its whole day is their sum.
- No replan is made from a `--now` that's a slip. Telling whether a time is bare is only tested.
- Standard output has the report and nothing else, unless output is lost. After a mistake in the input,
  no report is printed and nothing is saved. A run succeeds only if nobody is left out.

### The details of what's only tested
The Python, finding a card by its name, matching languages and needs to queues, the warnings and the exit
codes are only tested. So are these:
- Slips in prayers and cards are refused, nothing but a slip is refused as one, and the messages are right.
- From BREAK CARDS on, the report is what the roster gives without the rows of those who have no card.
- The search's days pass the check, even at the tightest limit that a whole shift can meet.
- A prayer is missed, a break is split or a finer grid is used only when no day would do.
- No single agent has a better day on their own grid, which is quarter hours unless they need a finer
  one. A day off that grid, or a change by two agents at once, may still be better. The exceptions are
  an agent who keeps the card that they were handed, and one who keeps their old breaks because spacing
  them out would add to the shortage. With a notice, only the days that keep what was fixed for it count.
- If the old plan keeps the stretch and honors every prayer, a first plan's shortage isn't above it.
- Putting a changed card back would be illegal, miss more prayers or raise the shortage. Replanning
  again from the saved cards, with the same time and notice, changes nothing.
- Where the notice gives way, a break in it is lost only if no legal day has both it and the sooner ones
  that stay. Given those, as few new ones as possible start in it. That they come late in the notice is
  only tried on examples.
- Bilingual agents are shared as well as they can be.
- A save replaces the file whole or not at all, through simulated kills, power cuts and disk faults.

On short shifts and in small centers, the plans are compared with every day at every minute, every
choice of breaks to keep and every seating. A separate script checks the printed cards, every figure,
CHANGES, the notice's warnings and the saved file, for 1,000 agents and for small centers at odd minutes,
in first plans and replans. Where a bilingual agent's queues tie, it accepts either share, but the totals
have to match exactly.

## Changing the program
Start with `run` in src/main.stet, and `make_plan` in src/planner.stet. NOTES.md has the rules. The tests
of the whole command are in src/command/, with a file for each topic, and the reports that they expect are
in src/command/reports/. Spec functions, claims and the slow model in src/model.tests repeat the code on
purpose, so that one slip can't change both. A change has to pass these:

    stet prove --thorough
    stet test --thorough --scripts
