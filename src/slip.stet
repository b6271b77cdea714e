// Slips of the clock: times that make no sense as they're typed, but would 12 or 24 hours later.
// They're refused and not corrected, since only the team leader knows what was meant.
import ./clock { Shift, Span, TimeOfDay, TypedNow, minutes_per_day }
import ./prayer
import ./roster { Agent }

const half_day = 720

// The later times that `now` may have been typed for. Once any shift has begun, it's believed.
pub fn of_now(now: TypedNow, agents: [Agent]) -> List<Int> {
  if agents.any(agent => agent.shift.start <= now.minute) { return [] }
  delays: List<Int> = if now.is_bare { [half_day, minutes_per_day] } else { [minutes_per_day] }
  delays
    .filter(delay => agents.any(agent => agent.shift.has(now.minute + delay)))
    .map(delay => now.minute + delay)
}

// The later time that a prayer may have been typed for, if `typed` was read as `time`.
pub fn of_prayer(typed: Str, time: TimeOfDay, shift: Shift) -> TimeOfDay? {
  meant = later_if_bare(typed, time)
  if prayer.meets(shift, meant) and not prayer.meets(shift, time) { meant } else { none }
}

// The later break that may have been meant, if the times `from` and `to` were read as `rest`.
pub fn of_break(from: Str, to: Str, rest: Span, shift: Shift) -> Span? {
  if clock.within(shift, rest) is not none { return none }
  start = later_if_bare(from, clock.time_of_day(rest.start))
  minutes = (later_if_bare(to, clock.time_of_day(rest.end)) - start).floor_mod(minutes_per_day)
  if minutes == 0 { return none }
  clock.within(shift, Span { start, end: start + minutes })
}

fn later_if_bare(typed: Str, time: TimeOfDay) -> TimeOfDay {
  if clock.is_bare(typed) { time + half_day } else { time }
}

// The end of each message. `padded` is what was typed, with leading zeros, if that's accepted.
pub fn question(meant: Str, padded: Text?) -> Text {
  advice = if padded is some(text) { " If not, write {text}, with a leading zero" } else { "" }
  "did you mean {meant}?{advice}"
}
