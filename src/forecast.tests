import ./sheet { Mistake }

const header = "time,language,calls,handle_seconds\n"

expect parse(header + "9:00,Arabic,50,180\n23:45,French,0.5,200\n0:00,French,0,0") == [
  Need { quarter: 36, language: "Arabic", agents: 14 },
  Need { quarter: 95, language: "French", agents: 1 },
  Need { quarter: 0, language: "French", agents: 0 },
]

test "a mistake in the forecast is reported with its line" {
  (row, message) = each(
    ("09:00,ARABIC,1,180", "ARABIC already has a forecast for 09:00"),
    ("9:10,Arabic,1,180", "09:10 isn't the start of a quarter hour"),
    ("9:15,,1,180", "the row has no language"),
    ("9:15,Arabic,1,0", "calls can't take 0 seconds"),
    ("9:15,Arabic,1,", `expected a number of 0 or more for handle_seconds, but got ""`),
    (
      "9:15,Arabic,1e12,180",
      "the old module refused this forecast: ValueError: that's over 100,000 calls in progress at once",
    ),
  )
  expect parse("{header}9:00,Arabic,50,180\n{row}") fails Mistake { line: 3, message }
}

test "a number of calls has to be finite, and not negative" {
  calls = each("-1", "nan", "inf", "1e999", "many")
  message = "expected a number of 0 or more for calls, but got \"{calls}\""
  expect parse("{header}9:00,Arabic,{calls},180") fails Mistake { line: 2, message }
}
