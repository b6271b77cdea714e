import random
import ./samples { span, steady }

fn night_agent(languages: [Text]) -> Agent {
  Agent { name: "Omar", languages, shift: span(1380, 125) }
}

const night = steady("English", 23, 24, 0) + steady("English", 0, 2, 1)

test "a queue may close while a bilingual agent still has another, if its rows say so" {
  needs = night + steady("French", 23, 24, 1) + steady("French", 0, 2, 0)
  expect about_forecast([night_agent(["english", "French"])], needs).is_empty()
}

test "a misspelled language is named once" {
  agent = night_agent(["English", "Frnch"])
  expect about_forecast([agent, agent], night) == ["Omar speaks Frnch, which isn't in the forecast"]
}

test "a forecast that stops before the shift does is noticed" {
  expect about_forecast([night_agent(["English"])], steady("English", 23, 24, 1))
    == ["English has agents on shift but no forecast in 5 quarter hours, the first at 00:00"]
}

test "a missing row is reported exactly when someone who speaks its language is on shift" (
  seed: u64,
) {
  var rng = random.new(seed)
  languages: List<Text> = ["Arabic", "English", "French"]
  agents = List.filled_by(1 + rng.below(3), _ => Agent {
    name: "Omar",
    languages: List.filled_by(1 + rng.below(3), _ => languages[rng.below(3)]),
    shift: span(rng.below(1440), 1 + rng.below(720)),
  })

  whole_day = languages.flat_map(language => steady(language, 0, 24, 0))
  for missing in whole_day {
    start = missing.quarter * 15
    is_served = agents.any(
      agent => agent.languages.has(missing.language)
        and [start, start + 1440].any(at => agent.shift.start < at + 15 and at < agent.shift.end)
    )
    warnings = about_forecast(agents, whole_day.filter(need => need != missing))
    expect warnings.size == if is_served { 1 } else { 0 }
    expect warnings.all(
      text => text.contains(missing.language) and text.contains(clock.format(start))
    )
  }
}

test "each missed prayer gets a warning, and no other does" {
  agent = Agent { ..night_agent(["English"]), prayers: [1385, 1420, 1445, 1500, 1760] }
  breaks = [span(1440, 15)]
  card = Card.checked(agent, breaks, breaks, 180) else panic("this day keeps the rules")
  expect about_prayers([card], prayer_wait: 10)
    == ["Omar has no break for the 23:05 prayer", "Omar has no break for the 23:40 prayer"]
}
