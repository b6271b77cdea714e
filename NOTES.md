# Notes

## Rules that must always hold
In a replan, these cover the whole shift, its past included.

1. My shift starts and ends when the roster says, and all my breaks are inside it.
2. I get exactly as many break minutes as the old module gave me.
3. A pinned break never moves.
4. I never work longer than the allowed stretch without a break.
5. If I speak two languages, I count toward one queue at a time, and toward none while on a break.
6. I get a break for each prayer time that I asked for, or my card says that I don't.
7. Everyone on the roster gets one card or one NO CARD block, never both and never neither.
8. I get NO CARD only if I have no legal day, whoever else is on the roster, and never because of a
   notice. A card that has my minutes and my pins, and keeps the stretch, is a legal day at any `--now`.
9. A break that I've begun never changes, and I'm never given one in the past unless it's pinned.
10. If I get a card in a replan, CHANGES names me exactly when my breaks differ.
11. Replanning again from the saved cards, with nothing else changed, changes nothing.
12. A shorter queue is never a reason to change my breaks during the notice. I lose a break in it only
    if no legal day has both that break and the sooner ones that I keep.
13. A time that's refused prints no report, and leaves my saved cards as they were.

## Other rules

### Choosing a day
- A day is judged first by missed prayers, then by split breaks, then by how many stretches are
  shorter than `--min-stretch`, then by the shortage that it adds, and last by how busy its breaks'
  minutes are. So a break that moves may pass up a better dip to be well spaced.
- A first plan starts from the old breaks, and an agent's day changes only when that improves it. A
  move adds to the shortage only if their old breaks missed a prayer or broke the stretch limit, and
  never just to space them out.
- Breaks that aren't pinned keep their lengths and their order. One is split only if a prayer or the
  stretch limit needs that. It's cut at multiples of 15 minutes, into pieces of at least 15. A new
  day that would need any other order or cut isn't a legal day.
- A break that moves starts on a quarter hour. An agent gets five-minute marks, or else any minute,
  only if that keeps the stretch, lets a break in the notice stay, keeps a new one out of it, honors
  another prayer or saves a split.
- A break of any length, pinned or not, ends a stretch of work.
- A prayer takes ten minutes, inside one break. It needs no break if it can be finished before the
  shift starts, or if the shift ends within the wait. Two prayers may share one break, and two
  breaks that touch don't count as one. If it can't be honored along with rules 1 to 4, those win.

### The input and the old module
- A shift that ends at an earlier time than it starts runs past midnight. The day is a circle, so its
  last hours count toward the same forecast's early morning. A shift is shorter than 24 hours.
- Names and languages are matched whatever their case, and a name can be on the roster only once.
  Extra spaces and invisible marks in a cell are ignored, except the joiners that shape letters.
  That goes for deciding whether a heading or a cell is blank, too.
- A quarter hour that has no forecast row has no calls. That gets a warning if anyone who speaks its
  language is on shift, so a queue that's closed should have rows with 0 calls.
- The stand-in module's target is 80% of calls answered in 20 seconds, and it refuses a forecast of
  more than 100,000 calls in progress at once.
- It takes pinned minutes out of the shift's break minutes, and refuses pins of more than those. The
  old plan has the pinned breaks too.

### The report and the warnings
- A quarter hour with no calls isn't in the table.
- Under both plans, a bilingual agent counts toward whichever of their queues lacks the most agents,
  and may change queues at any minute. A tie may go either way, so a language's share can be one
  agent higher or lower than it might have been. The total is the same.
- A bar in the table adds up its row. The languages' worst minutes may differ, so it can be more than
  the center lacks at any one minute.
- The warnings about the forecast and about prayers leave out the agents who get NO CARD. A shift
  of more than 12 hours gets its warning either way.
- In a replan, a NO CARD block gives the time of `--now`, whatever the notice. It counts as taken only
  the card's breaks that start before then, and not a pin that the card lacks.

### Saving
- The cards are saved after the report is printed. If the report is lost, nothing is saved, since the
  next replan couldn't list those changes again.
- `--save` may not name the roster or the forecast. That's a mistake in the input.
- The saved file has only names and breaks. Other columns are lost, and `--save` without `--cards`
  replaces the file with a first plan.
- The row that's saved for an agent with NO CARD still has its dropped breaks, and they get no row if
  they had none. Names that are no longer on the roster aren't saved again.

### Replanning
- The times in the cards file may be in any order. Breaks that overlap are a mistake even if they'd be
  dropped, or if the agent is no longer on the roster.
- An agent with no row in that file was handed no breaks. A break that isn't wholly inside the present
  shift is dropped, even if its time has passed. Any other that starts before `--now` is taken.
- Taken minutes that aren't pinned come off the front of the old module's unpinned breaks, and what's
  left of a new day keeps the rules on order and cuts.
- A taken break is pinned only if it has a pin's exact times. One that overlaps a pin in any other way
  leaves no legal day. A pin whose time has passed is added to a card that lacks it.
- A card that's still legal, less its dropped breaks, changes only if the agent's best day is better
  and misses fewer prayers or lowers the shortage. A card that changes anyway gets the best day. No
  other day is considered, so a legal card stays if only a worse-spaced day would lower the shortage.
- A card's splits are how many more breaks it has than the old module gave. So a corrected card, such
  as `11:00-11:14;13:00-13:31;15:15-15:30` at 11:20, stays in a rush if every new day would have an
  extra break, unless one of them misses fewer prayers.

### The notice
- `--notice` is a mistake without `--cards`, even if it's 0. A notice may run past midnight, and the
  heading of CHANGES gives it only if it's above 0.
- The minutes of a break that starts during the notice come off the front, as taken ones do.
- The notice also gives way if a break in it overlaps a new pin, or has more minutes than the agent
  has left, since no legal day keeps it then.
- Where it gives way, a break in it stays even if the day is only legal because later ones in the
  notice stay too. A break after the notice has no such protection.
- The minutes of those that stay come off the front, soonest first. But if that leaves no legal day, a
  break stays as the next in the old module's order, where it has that length or is a piece of it.
- Given that, as few new breaks as possible start in the notice. Those are placed for prayers, then to
  save splits, and then as late as their grid allows. The forecast and other agents have no say until
  the notice ends.

### Slips of the clock
- Someone is on shift from the minute that it starts until the minute before it ends. `--now` is
  compared with everyone on the roster, even those who would get NO CARD.
- A `--now` that's refused for the time 24 hours later can't be forced, with or without a leading zero.
- A slip in a row of the cards file is reported before an overlap in it. A leading zero is offered only
  if the row's breaks, as they're written, don't overlap. The rows of those who have left aren't checked
  for slips.
