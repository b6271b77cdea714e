import ./samples { span }

const nine_to_five = span(540, 480)

test "a break honors a prayer if it starts within the wait, or has ten minutes left" {
  rest = each(span(722, 10), span(752, 10), span(702, 30))
  expect outcome(nine_to_five, [span(600, 15), rest], 722, wait: 30) == :on_break(rest)
}

test "a break that's too late, too early or too short doesn't" {
  rest = each(span(753, 30), span(701, 30), span(725, 9))
  expect outcome(nine_to_five, [rest], 722, wait: 30) == :missed
}

test "no break is needed if the shift ends within the wait" {
  expect outcome(nine_to_five, [], each(990, 1020, 1760), wait: 30) == :off_shift
  expect outcome(nine_to_five, [], 989, wait: 30) == :missed
}

test "a break is still named if the shift ends within the wait" {
  rest = span(1000, 15)
  expect outcome(nine_to_five, [rest], 995, wait: 30) == :on_break(rest)
}

test "two short breaks that touch don't make one long enough" {
  expect outcome(nine_to_five, [span(725, 5), span(730, 5)], 722, wait: 30) == :missed
}

// NOTES.md asks the owner whether this is right.
test "with a long wait, one short break can serve two prayers" {
  rest = span(890, 15)
  expect outcome(nine_to_five, [rest], each(722, 893), wait: 180) == :on_break(rest)
}
