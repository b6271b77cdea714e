// What it takes to honor a requested prayer time.
import ./clock { Minute, Shift, Span, TimeOfDay, minutes_per_day }

const minutes_to_pray = 10

// Like a Minute, but a prayer that runs into a midnight shift begins on the day before.
pub type PrayerTime = Int where -minutes_to_pray < it <= 2 * minutes_per_day

// Returns each time that a daily prayer would run into the shift, or else the first one after it.
pub fn times_for(shift: Shift, time: TimeOfDay) -> List<PrayerTime> {
  claim not result.is_empty() and every at in result { (at - time) % 1440 == 0 }

  // No day's prayer is left out if any of its ten minutes is in the shift.
  claim every at in [time - 1440, time, time + 1440] {
    if shift.start < at + 10 and at < shift.end {
      any found in result { found == at }
    }
  }

  next = clock.next_at(time, shift.start)
  previous = next - minutes_per_day
  if previous + minutes_to_pray <= shift.start { return [next] }
  if shift.has(next) { [previous, next] } else { [previous] }
}

// Whether any of a daily prayer's ten minutes is in the shift.
pub fn meets(shift: Shift, time: TimeOfDay) -> Bool {
  claim result
    == any at in [time - 1440, time, time + 1440] { shift.start < at + 10 and at < shift.end }

  times_for(shift, time).any(at => at < shift.end)
}

pub type Outcome =
  | on_break(Span)
  | off_shift  // the time is after the shift, or the shift ends within the wait
  | missed

// The rule as an agent would put it, for the claims: at some minute within the wait, I can start
// praying and have ten minutes of this break left.
pub spec fn can_pray_in(rest: Span, time: Int, wait: Int) -> Bool {
  any start in time..=time + wait { rest.start <= start and start + 10 <= rest.end }
}

// The shift goes on past the wait, and none of the breaks will do.
pub spec fn is_missed(shift: Span, breaks: [Span], time: Int, wait: Int) -> Bool {
  time + wait < shift.end and every rest in breaks { not can_pray_in(rest, time, wait) }
}

// Whether the agent can start praying at most `wait` minutes after `time`, and finish in the break.
pub fn is_honored_by(rest: Span, time: PrayerTime, wait: Minute) -> Bool {
  claim result == can_pray_in(rest, time, wait)

  start = max(rest.start, time)
  start <= time + wait and start + minutes_to_pray <= rest.end
}

pub fn needs_break(shift: Span, time: PrayerTime, wait: Minute) -> Bool { time + wait < shift.end }

pub fn outcome(shift: Span, breaks: [Span], time: PrayerTime, wait: Minute) -> Outcome {
  // Nobody is told to pray on a break that they don't have, that's too late or that's too short.
  claim if result is :on_break(rest) {
    breaks.has(rest)
      and rest.start <= time + wait
      and rest.end >= time + 10
      and rest.end - rest.start >= 10
  }

  claim if result is :off_shift { shift.end <= time + wait }

  // A prayer is called missed exactly when it is, and a break that honors it is always named.
  claim (result is :missed) == is_missed(shift, breaks, time, wait)
  claim (result is :on_break(_))
    == (time < shift.end and any rest in breaks { can_pray_in(rest, time, wait) })

  if time >= shift.end { return :off_shift }
  if breaks.first_where(rest => is_honored_by(rest, time, wait)) is some(rest) {
    return :on_break(rest)
  }

  if needs_break(shift, time, wait) { :missed } else { :off_shift }
}
