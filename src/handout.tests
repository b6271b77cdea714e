import ./samples { span }
import ./sheet { Mistake }

const header = "agent,breaks\n"

test "names and breaks are kept in the file's order, and may touch" {
  expect parse(header + "Omar,0:15 - 0:30; 23:45-00:15\nمنى,\n", []).values() == [
    Entry { name: "Omar", breaks: [span(15, 15), span(1425, 30)] },
    Entry { name: "منى", breaks: [] },
  ]
}

test "the cards file is read like the roster and the forecast" {
  text =
    "\u{feff}Breaks,Note,Agent,\r\n\"9:00-9:15, 23:45-24:00\",late, Mona  Adel\u{200f},\r\n,,,\r\n"
  expect parse(text, []).values()
    == [Entry { name: "Mona Adel", breaks: [span(540, 15), span(1425, 15)] }]
  expect parse("agent\nMona", []) fails Mistake {
    line: 1,
    message: "there's no column named breaks",
  }
}

test "a mistake in the cards file is reported with its line" {
  (row, message) = each(
    (",9:00-9:15", "the agent has no name"),
    ("OMAR ,", "OMAR already has a card"),
    ("Mona,13:00", `expected a break such as 13:00-13:30, but got "13:00"`),
    ("Mona,13:00-lunch", `expected a time such as 13:30, but got "lunch"`),
    ("Mona,13:00-13:00", "13:00-13:00 starts and ends at the same time"),
    ("Mona,10:40-10:55;12:00-12:15;10:30-10:45", "the breaks 10:30-10:45 and 10:40-10:55 overlap"),
    ("Mona,10:30-10:45;10:30-10:45", "the breaks 10:30-10:45 and 10:30-10:45 overlap"),
    ("Mona,23:50-00:05;00:04-00:19", "the breaks 23:50-00:05 and 00:04-00:19 overlap"),
  )
  expect parse(header + "Omar,\n" + row, []) fails Mistake { line: 3, message }
}

test "breaks are refused just when two of them share a minute of the clock" (
  drawn: [(u16, u16); 3],
) {
  breaks = drawn.map(((start, minutes)) => span(Int(start) % 24 * 60, 59 + Int(minutes) % 4))
  minutes = breaks.flat_map(rest => List.filled_by(rest.minutes(), at => (rest.start + at) % 1440))
  text = header + "Mona," + breaks.map(rest => "{rest}").join(";")
  if Set.of(minutes).size == minutes.size {
    expect parse(text, []).values() == [Entry { name: "Mona", breaks }]
  } else {
    expect parse(text, []) fails Mistake { line: 2, .. }
  }
}

test "an agent holds the breaks that are wholly inside their present shift, in order" {
  entries = parse(header + "HALA,5:45-6:00;21:50-22:05;23:50-0:05;12:00-12:15\nNour,5:46-6:01", [])
  handout = Handout { entries, now: 1560 }
  agent = Agent { name: "Hala", languages: ["Arabic"], shift: span(1320, 480) }
  expect handout.held_by(agent) == Held { breaks: [span(1430, 15), span(1785, 15)], now: 1560 }
  expect handout.held_by(Agent { ..agent, name: each("Nour", "Sara") }).breaks.is_empty()
}

test "a break that would have no length 12 hours later is taken as written" {
  agent = Agent { name: "Mona", languages: ["Arabic"], shift: span(540, 480) }
  expect parse(header + "Mona,1:00-13:00", [agent]).values()
    == [Entry { name: "Mona", breaks: [span(60, 720)] }]
}
