import ./samples { center_of, span, steady }

test "gaps follow a day that's added and removed, at any minute and past midnight" {
  center = center_of(["Omar,English,23:50,00:20,,"], steady("English", 0, 1, 2))
  shift = center.members[0].agent.shift
  breaks = [span(1443, 4)]
  var coverage = Coverage.empty(center)
  uncovered = List.filled(10, 0) + List.filled(20, 2)
  expect coverage.gaps_for(0, shift) == uncovered

  coverage.add_day(0, shift, breaks)
  expect coverage.gaps_for(0, span(1438, 11)) == [-1, -1, 1, 1, 1, 2, 2, 2, 2, 1, 1]
  expect coverage.gaps_for(0, span(19, 2)) == [1, 2]

  // It's two short in 40 minutes after the shift and 4 of the break, and one short in 16 others.
  expect coverage.totals() == (44 * 2 + 16, 44 * 4 + 16 + 10)

  coverage.remove_day(0, shift, breaks)
  expect coverage.gaps_for(0, shift) == uncovered
}
