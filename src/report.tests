import ./samples { center_of, span, steady }

test "a card shows the shift, the breaks and what became of each request" {
  member = center_of(
    ["Mona\x1b,Arabic;French,9:00,15:00,13:00-13:30,12:02;10:00;14:52;17:12"],
    [],
  ).members[0]
  card = Card.checked(member.agent, member.old_breaks, [span(720, 15), span(780, 30)], 180)
    else panic("this day keeps the rules")
  expect card_text(card, prayer_wait: 30).lines() == [
    "Mona\u{fffd} (Arabic, French)",
    "  09:00-15:00  shift",
    "  12:00-12:15  15-minute break, for the 12:02 prayer",
    "  13:00-13:30  30-minute break, pinned",
    "  NO BREAK could be fitted for the 10:00 prayer.",
    "  To pray outside the shift: 14:52, 17:12",
  ]
}

test "a NO CARD block shows the name as a card does, and adds up the pins" {
  member = center_of(["Mona\x1b,Arabic,9:00,17:00,9:00-9:07;10:00-10:30,"], []).members[0]
  expect no_card_text(member, max_stretch: 1000).lines() == [
    "NO CARD for Mona\u{fffd}, who is left out of the tables",
    "  No day was found that keeps every stretch within 1000 minutes.",
    "  Break minutes: 37 pinned, 23 free to move.",
  ]
}

test "the table has each quarter hour and language that has calls" {
  center = center_of(
    ["a,Arabic;Italian,9:00,12:00,,", "b,Arabic,9:00,12:00,,"],
    steady("Arabic", 11, 12, 2),
  )
  before = Shortages(center, [[span(660, 15)], [span(660, 15)]])
  after = Shortages(center, [[span(630, 15)], [span(675, 15)]])
  expect quarters_table(center, before, after).lines().map(line => line.trim_end()) == [
    "       Arabic",
    " time    need  old  new  old, in all  new, in all",
    "11:00       2    2    .  ##",
    "11:15       2    .    1               #",
    "11:30       2    .    .",
    "11:45       2    .    .",
  ]
}

test "a quarter hour shows each language's worst minute, and its bar adds those up" {
  center = center_of(
    ["a,Arabic,9:00,12:00,,", "b,Arabic,9:00,12:00,,", "c,French,9:00,12:00,,"],
    steady("Arabic", 11, 12, 2) + steady("French", 11, 12, 1),
  )

  // The Arabic breaks share only 11:15 under the old plan, and only 11:44 under the new.
  before = Shortages(center, [[span(661, 15)], [span(675, 15)], [span(704, 15)]])
  after = Shortages(center, [[span(690, 15)], [span(704, 15)], [span(646, 15)]])
  expect quarters_table(center, before, after).lines().map(line => line.trim_end()) == [
    "       Arabic            French",
    " time    need  old  new    need  old  new  old, in all  new, in all",
    "11:00       2    1    .       1    .    1  #            #",
    "11:15       2    2    .       1    .    .  ##",
    "11:30       2    .    2       1    1    .  #            ##",
    "11:45       2    .    1       1    1    .  #            #",
  ]

  // Here the Arabic and the French break touch, so the center never lacks two agents at once.
  touching = Shortages(center, [[span(652, 15)], [], [span(667, 15)]])
  expect quarters_table(center, touching, after).lines()[2].trim_end()
    == "11:00       2    1    .       1    1    1  ##           #"
}

expect [0, 1, 50, 100].map(count => bar(count, longest: 100).size) == [0, 1, 10, 20]
expect cards_and_tables(center_of([], []), [], prayer_wait: 30).contains("No calls are forecast.")
