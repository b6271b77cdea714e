# Reviews

## 2027-01-09, of e78320b
One bug was found. It's rare, and the program does warn that the agent's breaks change.

### Bug: when the notice gives way, a break that could have stayed is taken away
Run `--cards cards.csv --now 10:55 --notice 180 roster.csv forecast.csv`, with any forecast:

    agent,languages,start,end,pinned,prayers
    Mona,Arabic,10:00,19:00,12:00-12:30,

    agent,breaks
    Mona,11:00-11:15;12:15-12:40;13:45-13:50;15:45-16:00

That card was legal in the morning, when Mona's pin was 13:45-13:50. The new pin overlaps her lunch,
so the lunch has to go.

**The right answer** keeps 11:00-11:15. The ticket says that a break in the notice stays exactly as it
is. NOTES.md says that where the notice gives way, the breaks are "considered soonest first, and each
stays if a legal day is left with it". There is such a day, and it keeps 13:45-13:50 too:
`11:00-11:15;12:00-12:30;13:45-13:50;16:00-16:10`. The program agrees that it's legal: handed that
card with the same options, it reports no changes.

**The program** takes away the break that's five minutes off, and keeps only the later one. With a
forecast that has no calls, it prints:

    Mona: was 11:00-11:15, 12:15-12:40, 15:45-16:00; now 12:00-12:30, 15:00-15:10, 16:15-16:30

A shorter notice can do it too. Pin 14:30-15:00 instead, hand her
`11:00-11:15;11:25-11:30;11:30-11:55;15:45-16:00`, and give `--notice 40`. She loses 11:00-11:15,
though `11:00-11:15;11:25-11:30;14:30-15:00;16:00-16:10` is legal. Among 171,000 drawn agents who
got the warning about the notice, about 140 lost a break that could have stayed, all with notices of
three hours or more.

### For the owner to decide
Each of these follows README.md or NOTES.md, but could hurt someone. All were tried.
1. **The clock's time after midnight rewrites a night shift's past.** Nour works 22:00-06:00, and has
   `00:00-00:20;02:00-02:30;04:15-04:30`. `--now 1:55 --notice 10`, typed for 25:55, gives her
   23:00-23:15, 00:15-00:45 and 02:45-03:00. Two of those are past, and `--save` loses the break that
   she took. It exits with 0, with no warning. Should a time before every shift's start get one?
2. **Nobody can be called in after midnight.** Add Sara, 01:00-06:00, beside Nour at `--now 24:30`. Her
   shift counts as the morning that's over, so she gets NO CARD. The roster has no way to say 25:00.
3. **A slip in the cards file gives a break twice.** A lunch that's corrected to `1:00-1:30` is dropped,
   and at 13:40 a second one is given. A name that's spelled differently, or a file that's cut short
   at the end of a row, likewise forgets what was taken. CHANGES has a line for it, but there's no
   warning, and `--save` then loses the old row.
4. **A pinned break that's taken two minutes late costs the card.** With a pin of 13:00-13:30,
   correcting the file to 13:02-13:32 gives NO CARD, and the block doesn't mention the pin.
5. **When the notice gives way, the quarter-hour grid can use up all of it.** With a shift of
   08:29-13:00, a card of 12:00-12:15 and `--now 11:15 --notice 15`, the new break starts at 11:15. It
   could wait until 11:29.
6. **One minute too many moves a break that's one minute away.** With 09:00-17:00, a card of
   `11:00-11:16;13:00-13:30;15:15-15:30` and `--now 15:14 --notice 10`, the last break becomes
   15:30-15:44, with the warning. Ending it a minute early would need no hurry. This is part of the
   first open question in NOTES.md.
7. **Two urgent changes get no warning about the notice.** At `--now 11:20 --notice 10`, one is a new
   pin of 11:15-11:30, which is already under way. The other is a break at 11:25 that's dropped
   because the shift now ends at 11:30. Both are only in CHANGES.
8. **A prayer that's typed as 2:53 for 14:53 gets no break and no warning.** The card says "To pray
   outside the shift: 02:53".
9. **`--save` drops any other columns of the cards file,** such as a leader's notes.

### What else was tried
- About 1,500 drawn centers, each replanned three times in a row, with night shifts, odd minutes, new
  pins and prayers, changed shifts, corrected cards and notices of 0 to 2880. A separate script checked
  the cards' rules, the past, who gets NO CARD, the notice and its warning, CHANGES, the saved file and
  the total shortages. It also checked that another forecast changes nothing in the notice, and that
  replanning again changes nothing.
- The limits and odd spellings of `--notice`. Names with quotes, commas, line breaks and Arabic.
- A cards file that's piped in, cut short, doubled or reached through a link, and the report given as
  one. Saving over the roster through both kinds of link, and six saves at once.
- 5,000 agents: about 2 seconds to plan or replan, and 13 if everyone's notice gives way.
