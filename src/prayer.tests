import ./samples { span }

const nine_to_five = span(540, 480)

test "a break honors a prayer if it starts within the wait, or has ten minutes left" {
  rest = each(span(722, 10), span(752, 10), span(702, 30))
  expect outcome(nine_to_five, [span(600, 15), rest], 722, wait: 30) == :on_break(rest)
}

test "a break that's too late, too early or too short doesn't" {
  rest = each(span(753, 30), span(701, 30), span(725, 9))
  expect outcome(nine_to_five, [rest], 722, wait: 30) == :missed
}

test "no break is needed if the shift ends within the wait" {
  expect outcome(nine_to_five, [], each(990, 1020, 1760), wait: 30) == :off_shift
  expect outcome(nine_to_five, [], 989, wait: 30) == :missed
}
