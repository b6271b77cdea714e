// Times of day, and the spans between them.

pub const minutes_per_day = 1440
pub const minutes_per_quarter = 15
pub const quarters_per_day = 96

// Minutes since the midnight before a shift starts. A night shift runs on into a second day.
pub type Minute = Int where 0 <= it <= 2 * minutes_per_day

pub type TimeOfDay = Int where 0 <= it < minutes_per_day

// The minutes from `start` up to, but not including, `end`.
pub data Span { start: Minute, end: Minute } where start < end

pub fn Span.minutes(self) -> Int { @end - @start }

pub fn Span.has(self, minute: Int) -> Bool { @start <= minute < @end }

pub fn Span.encloses(self, other: Span) -> Bool { @start <= other.start and other.end <= @end }

pub fn Span.overlaps(self, other: Span) -> Bool { @start < other.end and other.start < @end }

Span is Shown {
  fn text(self) -> Text { "{format(@start)}-{format(@end)}" }
}

pub fn time_of_day(minute: Int) -> TimeOfDay { minute.floor_mod(minutes_per_day) }

// Returns the first minute, at `earliest` or later, when the clock shows `time`.
pub fn next_at(time: TimeOfDay, earliest: TimeOfDay) -> Minute {
  claim time_of_day(result) == time and earliest <= result < earliest + minutes_per_day

  if time >= earliest { time } else { time + minutes_per_day }
}

// Reads a time such as 9:05 or 17:30. Midnight may be written as 24:00.
pub fn parse(text: Str) -> TimeOfDay? {
  if text == "24:00" { return 0 }
  TimeOfDay.of(try parse_two_days(text))
}

// Whether a time has an hour of 1 to 9 with no leading zero, as it might on the 12-hour clock.
pub fn is_bare(time: Str) -> Bool { time.cut(':').0.size == 1 and not time.starts_with("0") }

fn parse_two_days(text: Str) -> Minute? {
  (hour_digits, some(minute_digits)) = text.cut(':') else return none
  if minute_digits.size != 2 { return none }
  hour = try hour_digits.parse_digits(10)
  minute = try minute_digits.parse_digits(10)
  if hour < 48 and minute < 60 { Int(hour) * 60 + Int(minute) } else { none }
}

pub fn format(minute: Int) -> Text { format_two_days(time_of_day(minute)) }

fn format_two_days(minute: Minute) -> Text {
  "{(minute / 60).zero_pad(2)}:{(minute % 60).zero_pad(2)}"
}

// The time of a replan. It counts on past midnight, so 26:00 is two the next morning.
pub data Now { minute: Minute, is_bare: Bool = false }

pub Now is Shown {
  fn text(self) -> Text { format_two_days(@minute) }
}

pub Now is FromText {
  misfit = "must be a time from 0:00 to 47:59"

  fn read(text: Str) -> Now? {
    Now { minute: try parse_two_days(text), is_bare: is_bare(text) }
  }
}
