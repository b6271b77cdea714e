// Counts how many agents each queue lacks under a plan. The old plan and the new one are both
// counted here, from nothing but their breaks.
part proofs/shortage

import ./center { Center }
import ./clock { Shift, Span, TimeOfDay, minutes_per_day, minutes_per_quarter }
import ./floor { Queue }

// The agents that each queue lacks, by minute of the day and then by queue.
pub type Shortages { by_minute: List<List<Int>> }

// Whether the agent is on shift and not on a break when the clock shows `time`, on either day.
pub spec fn works_at(shift: Span, breaks: [Span], time: Int) -> Bool {
  is_working(shift, breaks, time) or is_working(shift, breaks, time + 1440)
}

pub spec fn is_working(shift: Span, breaks: [Span], minute: Int) -> Bool {
  shift.start <= minute < shift.end
    and every rest in breaks { minute < rest.start or rest.end <= minute }
}

// The positions of the members who are working, each once.
pub spec fn workers(center: Center, breaks: [List<Span>], time: Int) -> [Int] {
  range_list(0, min(center.members.size, breaks.size))
    .filter(i => works_at(center.members[i].agent.shift, breaks[i], time))
}

// Whether `short` is what's left of the needs when each of `working` takes the one seat that's
// beside them in `seats`, at a queue whose language they speak, and nobody else takes any.
pub spec fn is_left_by(
  center: Center,
  working: [Int],
  seats: [Queue],
  needs: [Int],
  short: [Int],
) -> Bool {
  seats.size == working.size
    and every at, i in working {
      center.members.get(i) is some(member) and member.queues.has(seats[at])
    }
    and short.size == needs.size
    and every queue in 0..needs.size {
      short[queue] == max(needs[queue] - seats.count(seat => seat == queue), 0)
    }
}

pub spec fn is_shortage_at(center: Center, breaks: [List<Span>], time: Int, short: [Int]) -> Bool {
  center.needs.get(time / 15) is some(needs) and any seats: List<Queue> {
    is_left_by(center, workers(center, breaks, time), seats, needs, short)
  }
}

// Whether every minute of the day is counted that way, for the plan that has these breaks.
pub spec fn Shortages.are_of(self, center: Center, breaks: [List<Span>]) -> Bool {
  @by_minute.size == 1440
    and every time, short in @by_minute { is_shortage_at(center, breaks, time, short) }
}

// `breaks` has a list for each of the center's members.
pub fn Shortages.new(center: Center, breaks: [List<Span>]) -> Shortages {
  require breaks.size == center.members.size
  claim result.are_of(center, breaks)

  var by_minute = List<List<Int>>()
  for time in 0..minutes_per_day { by_minute.push(shortage_at(center, breaks, time)) }
  Shortages { by_minute }
}

pub fn Shortages.agent_minutes(self, queue: Queue) -> Int {
  claim result == @by_minute.sum(short => short.get(queue) else 0)

  @by_minute.sum(short => short[queue])
}

// The most agents that the queue lacks in any minute of the quarter hour that begins at `start`.
pub fn Shortages.worst_in_quarter(self, queue: Queue, start: TimeOfDay) -> Int {
  claim every time in start..start + 15 { @by_minute[time][queue] <= result }
  claim any time in start..start + 15 { @by_minute[time][queue] == result }

  minutes = @by_minute[start..start + minutes_per_quarter]
  minutes.map(short => short[queue]).max() else panic("a quarter hour has minutes")
}

// The day is a circle, so the end of a night shift counts toward the early morning.
fn is_on_phones(shift: Shift, breaks: [Span], time: TimeOfDay) -> Bool {
  claim result == works_at(shift, breaks, time)

  minute = if time >= shift.start { time } else { time + minutes_per_day }
  shift.has(minute) and not breaks.any(rest => rest.has(minute))
}

fn shortage_at(center: Center, breaks: [List<Span>], time: TimeOfDay) -> List<Int> {
  require breaks.size == center.members.size
  claim is_shortage_at(center, breaks, time, result)

  var present = List<Size>(), floor = center.empty_floor(time)
  for i, member in center.members {
    invariant present
      == range_list(0, i).filter(at => works_at(center.members[at].agent.shift, breaks[at], time))

    if is_on_phones(member.agent.shift, breaks[i], time) {
      present.push(i)
      floor.add(member.team)
    }
  }

  seats = floor.into_seats(present.map(i => center.members[i].team))
  short = unfilled(center.needs_at(time), present.map(i => center.members[i].queues[..]), seats)
  prove is_left_by(center, workers(center, breaks, time), seats, center.needs[time / 15], short)
  short
}

// Returns what's left of each queue's need, when agent i speaks `spoken[i]` and takes `seats[i]`.
fn unfilled(needs: [Int], spoken: [[Queue]], seats: [Queue]) -> List<Int> {
  require needs.all(need => need >= 0)
  require seats.size == spoken.size and every i in 0..seats.size { spoken[i].has(seats[i]) }
  claim result.size == needs.size
  claim every queue in 0..needs.size {
    result[queue] == max(needs[queue] - seats.count(seat => seat == queue), 0)
  }

  // However many languages they speak, the agents never fill more places than there are agents.
  claim needs.sum() - result.sum() <= spoken.size

  var left = copy needs
  for at, seat in seats {
    invariant left.size == needs.size and needs.sum() - left.sum() <= at
    invariant every queue in 0..needs.size {
      left[queue] == max(needs[queue] - seats[..at].count(taken => taken == queue), 0)
    }

    if left[seat] > 0 { left[seat] -= 1 }
  }

  left
}
