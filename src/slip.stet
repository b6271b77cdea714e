// Slips of the clock: times that make no sense as they're typed, but would 12 or 24 hours later.
// They're refused and not corrected, since only the team leader knows what was meant. Each public
// function returns the whole message for a slip, or none if the time is taken as written.
import ./clock { Shift, Span, TimeOfDay, TypedNow, minutes_per_day }
import ./prayer
import ./sheet { TypedSpan }

const half_day = 720

pub fn about_now(now: TypedNow, shifts: [Shift]) -> Text? {
  meant = later_times(now, shifts)
  if meant.is_empty() { return none }

  padded = TypedNow { ..now, is_bare: false }
  message(
    "every shift starts after --now",
    meant: meant.map(time => clock.format_two_days(time)).join(" or "),
    padded: if later_times(padded, shifts).is_empty() { "{padded}" } else { none },
  )
}

// The later times that `now` may have been typed for. Once any shift has begun, it's believed.
fn later_times(now: TypedNow, shifts: [Shift]) -> List<Int> {
  if shifts.any(shift => shift.start <= now.minute) { return [] }
  delays: List<Int> = if now.is_bare { [half_day, minutes_per_day] } else { [minutes_per_day] }
  delays
    .filter(delay => shifts.any(shift => shift.has(now.minute + delay)))
    .map(delay => now.minute + delay)
}

// `typed` was read as `time`.
pub fn about_prayer(typed: Str, time: TimeOfDay, shift: Shift) -> Text? {
  meant = later_if_bare(typed, time)
  if prayer.meets(shift, time) or not prayer.meets(shift, meant) { return none }
  message(
    "the {typed} prayer is outside the shift",
    meant: clock.format(meant),
    padded: clock.format(time),
  )
}

// A leading zero is no help if the card's breaks overlap as they're written.
pub fn about_break(typed: TypedSpan, shift: Shift, has_overlap: Bool) -> Text? {
  if clock.within(shift, typed.span) is not none { return none }

  start = later_if_bare(typed.from, clock.time_of_day(typed.span.start))
  end = later_if_bare(typed.to, clock.time_of_day(typed.span.end))
  minutes = (end - start).floor_mod(minutes_per_day)
  if minutes == 0 { return none }

  meant = try clock.within(shift, Span { start, end: start + minutes })
  message(
    "{typed.text} is outside the shift",
    meant: "{meant}",
    padded: if has_overlap { none } else { "{typed.span}" },
  )
}

fn later_if_bare(typed: Str, time: TimeOfDay) -> TimeOfDay {
  if clock.is_bare(typed) { time + half_day } else { time }
}

// `padded` is what was typed, with leading zeros, if that's accepted.
fn message(problem: Str, meant: Str, padded: Text?) -> Text {
  advice = if padded is some(text) { " If not, write {text}, with a leading zero" } else { "" }
  "{problem}; did you mean {meant}?{advice}"
}
