import random
import ./roster
import ./samples { roster_header, span }

const nine_to_five = span(540, 480)

test "a break honors a prayer if it starts within the wait, or has ten minutes left" {
  rest = each(span(722, 10), span(752, 10), span(702, 30))
  expect outcome(nine_to_five, [span(600, 15), rest], 722, wait: 30) == :on_break(rest)
}

test "a break that's too late, too early or too short doesn't honor a prayer" {
  rest = each(span(753, 30), span(701, 30), span(725, 9))
  expect outcome(nine_to_five, [rest], 722, wait: 30) == :missed
}

test "a prayer needs no break if the shift ends within the wait" {
  expect outcome(nine_to_five, [], each(990, 1020, 1760), wait: 30) == :off_shift
  expect outcome(nine_to_five, [], 989, wait: 30) == :missed
}

test "a break that honors a prayer is named even if the shift ends within the wait" {
  rest = span(1000, 15)
  expect outcome(nine_to_five, [rest], 995, wait: 30) == :on_break(rest)
}

test "two short breaks that touch don't make one long enough to pray in" {
  expect outcome(nine_to_five, [span(725, 5), span(730, 5)], 722, wait: 30) == :missed
}

test "with a long wait, one short break can serve two prayers" {
  rest = span(890, 15)
  expect outcome(nine_to_five, [rest], each(722, 893), wait: 180) == :on_break(rest)
}

// Whether, from some minute of the wait, the agent has ten minutes before the shift, on one break
// or after the shift.
fn has_time_to_pray(shift: Span, breaks: [Span], time: Int, wait: Int) -> Bool {
  for start in time..=time + wait {
    if start + 10 <= shift.start or start >= shift.end { return true }
    if breaks.any(rest => rest.start <= start and start + 10 <= rest.end) { return true }
  }

  false
}

// This goes by the clock, and starts from the roster's text, so it doesn't depend on which day the
// program puts a request in.
test "a prayer is missed exactly when the shift leaves no time for it, at any time of day" (
  seed: u64,
) {
  var rng = random.new(seed)
  start = [0, 1 + rng.below(9), rng.below(1440), 1439 - rng.below(9)][rng.below(4)]
  shift = span(start, if rng.below(3) == 0 { 1439 - rng.below(12) } else { 15 + rng.below(720) })
  breaks = List.filled(rng.below(2), span(start + rng.below(min(shift.minutes() - 14, 45)), 15))
  wait = rng.below(40)
  row = "Mona,Arabic,{clock.format(shift.start)},{clock.format(shift.end)},,"
  for time in 0..1440 {
    agent = roster.parse("{roster_header}\n{row}{clock.format(time)}")[0]
    expect agent.missed_prayers(breaks, wait).size
      == [time - 1440, time, time + 1440].count(at => not has_time_to_pray(shift, breaks, at, wait))
  }
}
