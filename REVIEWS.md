# Reviews
These describe the program as it was then, and none of their points is still open. The ticket "Stop
three slips of the clock, and leave good breaks alone" fixed the first review's bug, its points 1 and 8
and the lunch in its point 3, and the second review's point 1. The owner settled the rest as they are.

## 2027-01-09, of e78320b
One bug was found. It's rare, and the program does warn that the agent's breaks change.

### Bug: when the notice gives way, a break that could have stayed is taken away
Run `--cards cards.csv --now 10:55 --notice 180 roster.csv forecast.csv`, with any forecast:

    agent,languages,start,end,pinned,prayers
    Mona,Arabic,10:00,19:00,12:00-12:30,

    agent,breaks
    Mona,11:00-11:15;12:15-12:40;13:45-13:50;15:45-16:00

That card was legal in the morning, when Mona's pin was 13:45-13:50. The new pin overlaps her lunch,
so the lunch has to go.

**The right answer** keeps 11:00-11:15. The ticket says that a break in the notice stays exactly as it
is. NOTES.md says that where the notice gives way, the breaks are "considered soonest first, and each
stays if a legal day is left with it". There is such a day, and it keeps 13:45-13:50 too:
`11:00-11:15;12:00-12:30;13:45-13:50;16:00-16:10`. The program agrees that it's legal: handed that
card with the same options, it reports no changes.

**The program** takes away the break that's five minutes off, and keeps only the later one. With a
forecast that has no calls, it prints:

    Mona: was 11:00-11:15, 12:15-12:40, 15:45-16:00; now 12:00-12:30, 15:00-15:10, 16:15-16:30

A shorter notice can do it too. Pin 14:30-15:00 instead, hand her
`11:00-11:15;11:25-11:30;11:30-11:55;15:45-16:00`, and give `--notice 40`. She loses 11:00-11:15,
though `11:00-11:15;11:25-11:30;14:30-15:00;16:00-16:10` is legal. Among 171,000 drawn agents who
got the warning about the notice, about 140 lost a break that could have stayed, all with notices of
three hours or more.

### For the owner to decide
Each of these follows README.md or NOTES.md, but could hurt someone. All were tried.
1. **The clock's time after midnight rewrites a night shift's past.** Nour works 22:00-06:00, and has
   `00:00-00:20;02:00-02:30;04:15-04:30`. `--now 1:55 --notice 10`, typed for 25:55, gives her
   23:00-23:15, 00:15-00:45 and 02:45-03:00. Two of those are past, and `--save` loses the break that
   she took. It exits with 0, with no warning. Should a time before every shift's start get one?
2. **Nobody can be called in after midnight.** Add Sara, 01:00-06:00, beside Nour at `--now 24:30`. Her
   shift counts as the morning that's over, so she gets NO CARD. The roster has no way to say 25:00.
3. **A slip in the cards file gives a break twice.** A lunch that's corrected to `1:00-1:30` is dropped,
   and at 13:40 a second one is given. A name that's spelled differently, or a file that's cut short
   at the end of a row, likewise forgets what was taken. CHANGES has a line for it, but there's no
   warning, and `--save` then loses the old row.
4. **A pinned break that's taken two minutes late costs the card.** With a pin of 13:00-13:30,
   correcting the file to 13:02-13:32 gives NO CARD, and the block doesn't mention the pin.
5. **When the notice gives way, the quarter-hour grid can use up all of it.** With a shift of
   08:29-13:00, a card of 12:00-12:15 and `--now 11:15 --notice 15`, the new break starts at 11:15. It
   could wait until 11:29.
6. **One minute too many moves a break that's one minute away.** With 09:00-17:00, a card of
   `11:00-11:16;13:00-13:30;15:15-15:30` and `--now 15:14 --notice 10`, the last break becomes
   15:30-15:44, with the warning. Ending it a minute early would need no hurry. This is part of the
   first open question in NOTES.md.
7. **Two urgent changes get no warning about the notice.** At `--now 11:20 --notice 10`, one is a new
   pin of 11:15-11:30, which is already under way. The other is a break at 11:25 that's dropped
   because the shift now ends at 11:30. Both are only in CHANGES.
8. **A prayer that's typed as 2:53 for 14:53 gets no break and no warning.** The card says "To pray
   outside the shift: 02:53".
9. **`--save` drops any other columns of the cards file,** such as a leader's notes.

### What else was tried
- About 1,500 drawn centers, each replanned three times in a row, with night shifts, odd minutes, new
  pins and prayers, changed shifts, corrected cards and notices of 0 to 2880. A separate script checked
  the cards' rules, the past, who gets NO CARD, the notice and its warning, CHANGES, the saved file and
  the total shortages. It also checked that another forecast changes nothing in the notice, and that
  replanning again changes nothing.
- The limits and odd spellings of `--notice`. Names with quotes, commas, line breaks and Arabic.
- A cards file that's piped in, cut short, doubled or reached through a link, and the report given as
  one. Saving over the roster through both kinds of link, and six saves at once.
- 5,000 agents: about 2 seconds to plan or replan, and 13 if everyone's notice gives way.

## 2027-01-09, a second review, of 398330e
No new bug was found. The code hasn't changed since the review above, so its bug is still open. This
one looked at first plans, at whether each day is the best one, and at one replan after another.

### For the owner to decide
Each of these follows README.md or NOTES.md, but could hurt someone. All were tried. The forecast has
no calls, unless one is given.
1. **A card that's made with a notice can be refused by the next replan.** Mona works 10:00-18:00, holds
   `11:30-11:45;12:45-13:15;15:45-16:00`, and gets new pins of `13:45-14:00;17:15-17:35`.
   `--now 11:25 --notice 15 --save` gives her `11:30-11:45;13:45-14:00;15:00-15:10;17:15-17:35`. Replan
   from that at 11:30 with no notice, and she gets NO CARD, with "0 taken, 60 allowed". At 11:31 the
   same card is fine again. Its 15 minutes come before its 10, and only a notice or the past allows
   that order. It hit 15 of 115,000 drawn agents whose pins or shift had changed. None of them would
   have had a card throughout without the notice. Where there is another legal day, such a card is
   changed just for its order. Should a card that keeps rules 1 to 4 stay legal in any order?
2. **A break that ends a minute early earns a 1-minute break, and moves the others.** With 09:00-17:00,
   correct the card to `11:00-11:14;13:00-13:30;15:15-15:30`, and replan at 11:20. The rest of the day
   becomes 12:15-12:16, 13:30-14:00 and 15:00-15:15. So every break that's recorded a little short
   means a walk to a desk, unless another ran long. Could the minute join a later break?
3. **The cards file doesn't keep the options.** Plan 09:00-17:00 with a pin of 12:30-13:30 and
   `--max-stretch 210`, and then replan without that option. The agent gets NO CARD, and a replan's
   block doesn't name the stretch. README.md doesn't say that the options have to be given again.
4. **Running the morning's command again replaces the cards that were handed out.** Save the example's
   cards, take Omar off the roster, and run `--save cards.csv` without `--cards`. Of the other 15
   rows, 13 change, with no CHANGES and no warning. The next replan takes those as handed out.
5. **The time alone can change a card.** Mona works 09:00-12:00 and holds 11:00-11:15, and there are
   calls only from 10:00 to 11:14. At `--now 10:45` her card stays. At 10:46 her break moves out of the
   rush, since no better-spaced day is left. So rule 11 holds only for the same `--now`.
6. **Ditto marks in a file that's typed by hand lose an agent.** If a last column such as `team` has a
   lone `"` in two rows running, CSV reads the second row as part of the first one's cell. That agent
   gets no card and no warning, and the exit code is 0.
7. **`--save out.csv > out.csv` loses the report,** CHANGES included, and exits with 0.

### What else was tried
- 3,000 drawn centers with shifts of up to 15 hours, pins, prayers and varied limits, each planned and
  then replanned four times as the day went on. A separate search over every minute agreed on who
  gets NO CARD, on the missed prayers, splits and grids, on each moved agent's best day, and on which
  cards stay. It didn't judge the days of those whose notice gave way.
- Rule 13: 7,800 of those runs had no notice. Each had the same report, warnings and saved file as
  the program built from 4f5a7a1, before `--notice`.
- Moving each of those centers round the clock by whole quarter hours gave the same first plan, moved.
- 5,000 centers with three to seven languages in chains, shifts of 1 to 1,439 minutes and options at
  their limits. Nothing crashed, the new total shortage agreed with a separate matching of agents to
  queues, and replanning again changed nothing.
- Arabic digits and commas, AM and PM, seconds, a repeated heading row, and huge, tiny and blank
  numbers. Each was read, refused or warned about. Also a closed standard output, a full or closed
  standard error, `--save /dev/stdout`, and 500 Arabic names in the message about NO CARD.
- Speed with tight stretches, no prayer wait, 20-hour shifts and 30 languages: under 4 seconds for 500
  agents. The slowest was 45 seconds, for 2,000 agents with 12 languages and odd times, which
  README.md warns of.
