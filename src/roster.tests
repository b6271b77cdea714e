import random
import ./samples { roster_header, roster_row, span, typed }
import ./sheet { Mistake }

const header = "{roster_header}\n"

test "a row has languages, a shift, pinned breaks and prayer times" {
  expect parse(header + "منى, Arabic; English ,9:00,17:00,15:00-15:15;13:00 - 13:30,14:52;12:02")
    == [
      Agent {
        name: "منى",
        languages: ["Arabic", "English"],
        shift: Span { start: 540, end: 1020 },
        pinned: [Span { start: 780, end: 810 }, Span { start: 900, end: 915 }],
        prayers: [722, 892],
      },
    ]
}

test "a night shift runs on past midnight" {
  agent = parse(header + "Omar,English,22:00,06:00,02:00-02:15;23:45-00:15,05:20")[0]
  expect agent.shift == Span { start: 1320, end: 1800 }
  expect agent.pinned == [Span { start: 1425, end: 1455 }, Span { start: 1560, end: 1575 }]
  expect agent.prayers == [1760]
}

test "a repeated prayer time counts once, and one well before the shift is the next day's" {
  expect parse(header + "Omar,English,9:00,17:00,,05:20;12:02;12:02;17:00")[0].prayers
    == [722, 1020, 1760]
}

fn prays_on_shift(shift: Span, time: Int) -> Bool {
  any minute in time..time + 10 { (minute - shift.start).floor_mod(1440) < shift.minutes() }
}

test "a prayer is refused just when it's bare, and is only in the shift 12 hours later" (
  seed: u64,
) {
  var rng = random.new(seed)
  shift = span(rng.below(1440), 1 + rng.below(1439))
  has_zero = rng.below(4) == 0
  for time in 0..720 {
    text = header + roster_row("Mona", shift, prayers: typed(time, has_zero))
    is_slip = not has_zero
      and 60 <= time < 600
      and not prays_on_shift(shift, time)
      and prays_on_shift(shift, time + 720)
    agents = parse(text) catch e {
      expect is_slip and e.line == 2 and e.message.contains(clock.format(time + 720))
      expect e.message.contains("leading zero")
      continue
    }

    expect not is_slip and agents[0].prayers.all(at => at.floor_mod(1440) == time)
  }
}

test "a spreadsheet's mark, capitals, extra columns and blank rows are accepted" {
  text = "\u{feff}Team,Agent,Languages,Start,End,Pinned,Prayers\r\nA,Omar,\"Arabic, French\",9:00,17:00,,\r\n,,,,,,\r\n"
  expect parse(text).map(agent => agent.languages) == [["Arabic", "French"]]
}

test "a direction mark, which a spreadsheet doesn't show, doesn't make another name or language" {
  agent = parse(header + "منى\u{200f},Arabic\u{200f},9:00,17:00,,")[0]
  expect agent.name == "منى" and agent.languages == ["Arabic"]
  expect parse(header + "منى,Arabic,9:00,17:00,,\nمنى\u{200f},French,9:00,17:00,,") fails Mistake {
    line: 3,
    message: "منى is already on the roster",
  }
}

test "a mistake in the roster is reported with its line" {
  (row, message) = each(
    (",Arabic,9:00,17:00,,", "the agent has no name"),
    ("OMAR ,Arabic,9:00,17:00,,", "OMAR is already on the roster"),
    ("Mona,;,9:00,17:00,,", "Mona has no language"),
    ("Mona,Arabic,9am,17:00,,", `expected a time such as 13:30, but got "9am"`),
    ("Mona,Arabic,9:00,17:00,,noon", `expected a time such as 13:30, but got "noon"`),
    ("Mona,Arabic,9:00,9:00,,", "9:00-9:00 starts and ends at the same time"),
    (
      "Mona,Arabic,9:00,17:00,13:00,",
      `expected a pinned break such as 13:00-13:30, but got "13:00"`,
    ),
    ("Mona,Arabic,9:00,17:00,16:50-17:05,", "16:50-17:05 is outside the shift"),
    ("Mona,Arabic,9:00,17:00,08:50-09:05,", "08:50-09:05 is outside the shift"),
    ("Mona,Arabic,9:00,17:00,08:30-08:15,", "08:30-08:15 is outside the shift"),
    (
      "Mona,Arabic,9:00,17:00,13:00-13:30;13:15-13:45,",
      "the pinned breaks 13:00-13:30 and 13:15-13:45 overlap",
    ),
  )
  expect parse("{header}Omar,Arabic,9:00,17:00,,\n{row}") fails Mistake { line: 3, message }
}

expect parse("agent,languages,start,end,pined,prayers\n") fails Mistake {
  line: 1,
  message: "there's no column named pinned",
}

expect parse(header + "Omar,Arabic\n") fails Mistake { line: 2, .. }
