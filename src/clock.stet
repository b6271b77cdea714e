// Times of day, and the spans between them.

pub const minutes_per_day = 1440
pub const minutes_per_quarter = 15
pub const quarters_per_day = 96

// Minutes since the midnight before a shift starts. A night shift runs on into a second day.
pub type Minute = Int where 0 <= it <= 2 * minutes_per_day

pub type TimeOfDay = Int where 0 <= it < minutes_per_day

// The minutes from `start` up to, but not including, `end`.
pub data Span { start: Minute, end: Minute } where start < end

pub fn Span.minutes(self) -> Int { @end - @start }

pub fn Span.has(self, minute: Int) -> Bool { @start <= minute < @end }

pub fn Span.encloses(self, other: Span) -> Bool { @start <= other.start and other.end <= @end }

pub fn Span.overlaps(self, other: Span) -> Bool { @start < other.end and other.start < @end }

Span is Shown {
  fn text(self) -> Text { "{format(@start)}-{format(@end)}" }
}

pub fn time_of_day(minute: Int) -> TimeOfDay { minute.floor_mod(minutes_per_day) }

// Returns the first minute, at `earliest` or later, when the clock shows `time`.
pub fn next_at(time: TimeOfDay, earliest: TimeOfDay) -> Minute {
  claim time_of_day(result) == time and earliest <= result < earliest + minutes_per_day

  if time >= earliest { time } else { time + minutes_per_day }
}

// A shift starts on the first day and is shorter than one, so it passes each time of day at most
// once.
pub type Shift = Span where it.start < minutes_per_day and it.end - it.start < minutes_per_day

// Whether the clock shows the same when both breaks start, and they're as long as each other.
pub spec fn same_times(one: Span, other: Span) -> Bool {
  one.start % 1440 == other.start % 1440 and one.end - one.start == other.end - other.start
}

// Returns the break that has these times in the shift, or none if it isn't wholly inside.
pub fn within(shift: Shift, rest: Span) -> Span? {
  claim every found: Span {
    (result == found) == (shift.encloses(found) and same_times(found, rest))
  }

  start = next_at(time_of_day(rest.start), shift.start)
  end = start + rest.minutes()
  if end <= shift.end { Span { start, end } } else { none }
}

// Reads a time such as 9:05 or 17:30. Midnight may be written as 24:00.
pub fn parse(text: Str) -> TimeOfDay? {
  if text == "24:00" { return 0 }
  TimeOfDay.of(try parse_two_days(text))
}

// Whether a time has an hour of 1 to 9 with no leading zero, as it might on the 12-hour clock.
pub fn is_bare(time: Str) -> Bool { time.cut(':').0.size == 1 and not time.starts_with("0") }

fn parse_two_days(text: Str) -> Minute? {
  (hour_digits, some(minute_digits)) = text.cut(':') else return none
  if minute_digits.size != 2 { return none }
  hour = try hour_digits.parse_digits(10)
  minute = try minute_digits.parse_digits(10)
  if hour < 48 and minute < 60 { Int(hour) * 60 + Int(minute) } else { none }
}

pub fn format(minute: Int) -> Text { format_two_days(time_of_day(minute)) }

// Counts on past midnight, as the time of a replan does, so 26:00 is two the next morning.
pub fn format_two_days(minute: Minute) -> Text {
  "{(minute / 60).zero_pad(2)}:{(minute % 60).zero_pad(2)}"
}

// The time of a replan, as it was typed after --now.
pub data TypedNow { minute: Minute, is_bare: Bool }

pub TypedNow is Shown {
  fn text(self) -> Text { format_two_days(@minute) }
}

pub TypedNow is FromText {
  misfit = "must be a time from 0:00 to 47:59"

  fn read(text: Str) -> TypedNow? {
    TypedNow { minute: try parse_two_days(text), is_bare: is_bare(text) }
  }
}
