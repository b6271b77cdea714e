fn agent(languages: [Text]) -> Agent {
  pinned = [Span { start: 780, end: 810 }]
  Agent { name: "Mona", languages, shift: Span { start: 540, end: 900 }, pinned }
}

test "languages are matched whatever their case, and one with no forecast needs nobody" {
  center = Center(
    [agent(["french", "ARABIC", "Arabic"]), agent(["Arabic", "French"])],
    [Need { quarter: 36, language: "Arabic", agents: 3 }],
  )
  expect center.languages == ["Arabic", "french"]
  expect center.members.map(member => (member.queues, member.team)) == [([0, 1], 0), ([0, 1], 0)]
  expect center.needs_at(each(540, 554, 1980)) == [3, 0] and center.needs_at(555) == [0, 0]
}

test "a center that's left with some members is the center of just their rows" {
  agents = [
    agent(["URDU", "Thai"]),
    agent(["Arabic", "French"]),
    agent(["Urdu"]),
    agent(["Arabic"]),
  ]
  forecast = [Need { quarter: 36, language: "Arabic", agents: 3 }]
  everyone = Center(agents, forecast)
  first = each(0..=4)
  expect everyone.with_only(everyone.members[first..]) == Center(agents[first..], forecast)
}

test "old breaks that move a pin, overlap or leave the shift are refused" {
  (start, end) = each((600, 615), (770, 785), (530, 545))
  var answer = List<Span>()
  answer.push(Span { start, end })
  if start != 600 { answer.push(Span { start: 780, end: 810 }) }
  OldModule.fixed_breaks.answer_next(answer)
  expect Center([agent(["Arabic"])], []) fails NoOldBreaks { agent: "Mona", .. }
}
