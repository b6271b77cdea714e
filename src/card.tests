import ./samples { span }

const lunch = span(780, 30)

fn is_accepted(breaks: [Span], max_stretch: Int = 480) -> Bool {
  agent = Agent { name: "Mona", languages: ["Arabic"], shift: span(540, 480), pinned: [lunch] }
  Card.checked(agent, [span(660, 15), lunch, span(915, 15)], breaks, max_stretch) is not none
}

test "breaks may move, be joined, and touch each other or the shift's ends" {
  expect is_accepted([span(600, 15), lunch, span(900, 15)])
  expect is_accepted([span(750, 30), lunch])
  expect is_accepted([span(540, 15), lunch, span(1005, 15)])
}

test "a day that breaks a rule is refused" {
  expect not is_accepted([span(539, 15), lunch, span(900, 15)])
  expect not is_accepted([span(600, 15), lunch, span(1006, 15)])
  expect not is_accepted([span(600, 15), lunch, span(809, 15)])
  expect not is_accepted([span(600, 15), lunch, span(900, each(14, 16))])
  expect not is_accepted([span(600, 15), span(781, 30), span(900, 15)])
}

test "the first, a middle and the last stretch may reach the limit, but not pass it" {
  breaks = each(
    [span(690, 15), lunch, span(900, 15)],
    [span(615, 15), lunch, span(900, 15)],
    [span(660, 15), lunch, span(855, 15)],
  )
  expect is_accepted(breaks, max_stretch: 150) and not is_accepted(breaks, max_stretch: 149)
}

fn is_accepted_at(now: Minute, breaks: [Span]) -> Bool {
  agent = Agent { name: "Mona", languages: ["Arabic"], shift: span(540, 480), pinned: [lunch] }
  held = Held { breaks: [span(600, 15), span(900, 15)], now }
  Card.checked(agent, [span(660, 15), lunch, span(915, 15)], breaks, 480, held) is not none
}

test "a break can't move once it has begun" {
  moved = [span(615, 15), lunch, span(900, 15)]
  expect is_accepted_at(600, moved) and not is_accepted_at(601, moved)
}

test "only a pinned break can be added in the past" {
  breaks = [span(600, 15), lunch, span(840, 15)]
  expect is_accepted_at(840, breaks) and not is_accepted_at(841, breaks)
}
