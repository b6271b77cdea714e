// What it takes to honor a requested prayer time.
import ./clock { Minute, Span }
import ./roster { Agent }

const minutes_to_pray = 10

pub type Outcome =
  | on_break(Span)
  | off_shift  // the time is outside the shift, or the shift ends within the wait
  | missed

// Whether the agent can start praying at most `wait` minutes after `time`, and finish in the break.
pub fn is_honored_by(rest: Span, time: Minute, wait: Minute) -> Bool {
  start = max(rest.start, time)
  start <= time + wait and start + minutes_to_pray <= rest.end
}

pub fn needs_break(shift: Span, time: Minute, wait: Minute) -> Bool { time + wait < shift.end }

pub fn outcome(shift: Span, breaks: [Span], time: Minute, wait: Minute) -> Outcome {
  // Nobody is told to pray on a break that they don't have, that's too late or that's too short.
  claim if result is :on_break(rest) {
    breaks.has(rest)
      and rest.start <= time + wait
      and rest.end >= time + 10
      and rest.end - rest.start >= 10
  }

  claim if result is :off_shift { shift.end <= time + wait }

  if time >= shift.end { return :off_shift }
  if breaks.first_where(rest => is_honored_by(rest, time, wait)) is some(rest) {
    return :on_break(rest)
  }

  if needs_break(shift, time, wait) { :missed } else { :off_shift }
}

pub fn missed(agent: Agent, breaks: [Span], wait: Minute) -> List<Minute> {
  agent.prayers.filter(time => outcome(agent.shift, breaks, time, wait) is :missed)
}
