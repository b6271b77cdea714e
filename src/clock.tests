expect parse("9:05") == 545 and parse("23:59") == 1439 and parse("24:00") == 0
expect "{Span { start: 1320, end: 1800 }}" == "22:00-06:00"

test "only hours and minutes on the 24-hour clock are a time" {
  expect parse(each("", "9", "9:5", ":30", "24:01", "12:60", "-1:00", "9:00 PM", "9:00:00")) is none
}

test "a bare time has an hour of 1 to 9, and no leading zero" {
  expect is_bare(each("1:00", "9:59")) and not is_bare(each("0:30", "01:00", "001:00", "10:00"))
}

test "a printed time reads back" {
  for time in 0..minutes_per_day { expect parse(format(time)) == time }
}

test "the time of a replan counts on to 47:59" {
  (text, minute) = each(("00:00", 0), ("09:10", 550), ("24:00", 1440), ("47:59", 2879))
  now = TypedNow { minute, is_bare: false }
  expect TypedNow.read(text) == now and "{now}" == text
  expect TypedNow.read(each("", "9", "48:00", "26:60", "-1:00", "26:5")) is none
}
