import ./samples { span }

test "a day is charged for each thing that's wrong with it" {
  shift = span(540, 180)
  agent = Agent { name: "Mona", languages: ["Arabic"], shift, prayers: [560, 600, 715] }
  policy = Policy { max_stretch: 180, min_stretch: 60, prayer_wait: 10 }

  // The center is two agents short until 09:30, and then has one to spare.
  prices = Prices(shift, List.filled(30, 2) + List.filled(150, -1))
  expect of_day(agent, [span(660, 30)], [span(560, 15), span(675, 15)], policy, prices)
    == Cost { missed_prayers: 1, splits: 1, crowding: 2, shortage: 10, pressure: 20 - 5 - 15 }
}

expect Cost { splits: 9, shortage: 999 } < Cost { missed_prayers: 1 }
expect Cost { pressure: 999 } < Cost { shortage: 1 }
