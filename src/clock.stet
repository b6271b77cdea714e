// Times of day, and the spans between them.

pub const minutes_per_day = 1440
pub const minutes_per_quarter = 15
pub const quarters_per_day = 96

// Minutes since the midnight before a shift starts. A night shift runs on into a second day.
pub type Minute = Int where 0 <= it <= 2 * minutes_per_day

pub type TimeOfDay = Int where 0 <= it < minutes_per_day

// The minutes from `start` up to, but not including, `end`.
pub data Span { start: Minute, end: Minute } where start < end

pub fn Span.minutes(self) -> Int { @end - @start }

pub fn Span.has(self, minute: Int) -> Bool { @start <= minute < @end }

pub fn Span.encloses(self, other: Span) -> Bool { @start <= other.start and other.end <= @end }

Span is Shown {
  fn text(self) -> Text { "{format(@start)}-{format(@end)}" }
}

pub fn time_of_day(minute: Int) -> TimeOfDay { minute.floor_mod(minutes_per_day) }

// Returns the first minute, at `earliest` or later, when the clock shows `time`.
pub fn next_at(time: TimeOfDay, earliest: TimeOfDay) -> Minute {
  claim time_of_day(result) == time and earliest <= result < earliest + minutes_per_day

  if time >= earliest { time } else { time + minutes_per_day }
}

// Reads a time such as 9:05 or 17:30. Midnight may be written as 24:00.
pub fn parse(text: Str) -> TimeOfDay? {
  if text == "24:00" { return 0 }
  (hour_digits, some(minute_digits)) = text.cut(':') else return none
  if minute_digits.size != 2 { return none }
  hour = try hour_digits.parse_digits(10)
  minute = try minute_digits.parse_digits(10)
  if hour < 24 and minute < 60 { Int(hour) * 60 + Int(minute) } else { none }
}

pub fn format(minute: Int) -> Text {
  time = time_of_day(minute)
  "{(time / 60).zero_pad(2)}:{(time % 60).zero_pad(2)}"
}
