import ./samples { span, steady }

fn night_agent(languages: [Text]) -> Agent {
  Agent { name: "Omar", languages, shift: span(1380, 125) }
}

const night = steady("English", 23, 24, 0) + steady("English", 0, 2, 1)

test "a queue may close while a bilingual agent still has another" {
  needs = night + steady("French", 23, 24, 1)
  expect about_forecast([night_agent(["english", "French"])], needs).is_empty()
}

test "a misspelled language is named once" {
  agent = night_agent(["English", "Frnch"])
  expect about_forecast([agent, agent], night) == ["Omar speaks Frnch, which isn't in the forecast"]
}

test "a forecast that stops before the shift does is noticed" {
  expect about_forecast([night_agent(["English"])], steady("English", 23, 24, 1)) == [
    "someone is on shift with no forecast for any of their languages in 5 quarter hours, the first at 00:00",
  ]
}

test "each missed prayer gets a warning, and no other does" {
  agent = Agent { ..night_agent(["English"]), prayers: [1385, 1420, 1445, 1500, 1760] }
  breaks = [span(1440, 15)]
  card = Card.checked(agent, breaks, breaks, 180) else panic("this day keeps the rules")
  expect about_prayers([card], prayer_wait: 10)
    == ["Omar has no break for the 23:05 prayer", "Omar has no break for the 23:40 prayer"]
}
