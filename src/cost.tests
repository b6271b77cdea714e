import ./samples { span, usual }

test "a day is charged for each thing that's wrong with it" {
  shift = span(540, 180)
  agent = Agent { name: "Mona", languages: ["Arabic"], shift, prayers: [560, 600, 715] }
  policy = Policy { max_stretch: 180, min_stretch: 60, prayer_wait: 10 }

  // The center is two agents short until 09:30, and then has one to spare.
  prices = Prices(shift, List.filled(30, 2) + List.filled(150, -1))
  expect of_day(agent, [span(660, 30)], [span(560, 15), span(675, 15)], policy, prices)
    == Cost { missed_prayers: 1, splits: 1, crowding: 2, shortage: 10, pressure: 20 - 5 - 15 }
}

test "where a notice gives way, a day is charged for each break that it loses or adds" {
  shift = span(540, 180)
  agent = Agent { name: "Mona", languages: ["Arabic"], shift }
  kept = [span(560, 5), span(600, 10)]
  prices = Prices.for_notice(shift, notice_end: 620, kept)
  (breaks, upset): (List<Span>, Upset) = each(
    ([span(560, 5), span(600, 10), span(620, 5)], Upset {}),
    ([span(560, 5), span(600, 10), span(619, 5)], Upset { others: 1 }),
    ([span(600, 10)], Upset { lost: 1 }),
    ([span(560, 5)], Upset { lost: 1 }),
    ([span(560, 6), span(595, 10)], Upset { lost: 2, others: 2 }),
    ([span(660, 15)], Upset { lost: 2 }),
  )
  expect of_day(agent, kept, breaks, usual, prices).upset == upset
}

expect Cost { upset: Upset { others: 1439 } } < Cost { upset: Upset { lost: 1 } }
expect Cost { missed_prayers: 9 } < Cost { upset: Upset { others: 1 } }
expect Cost { splits: 9, shortage: 999 } < Cost { missed_prayers: 1 }
expect Cost { pressure: 999 } < Cost { shortage: 1 }
