// Counts how many agents each queue lacks under a plan. The old plan and the new one are both
// counted here, from nothing but their breaks.
import ./center { Center }
import ./clock { Span, TimeOfDay, minutes_per_day, minutes_per_quarter }
import ./floor { Queue }

// The agents that each queue lacks, by minute of the day and then by queue.
pub type Shortages { by_minute: List<List<Int>> }

// `breaks` has a list for each of the center's members.
pub fn Shortages.new(center: Center, breaks: [List<Span>]) -> Shortages {
  require breaks.size == center.members.size

  var by_minute = List<List<Int>>()
  for time in 0..minutes_per_day { by_minute.push(shortage_at(center, breaks, time)) }
  Shortages { by_minute }
}

pub fn Shortages.agent_minutes(self, queue: Queue) -> Int { @by_minute.sum(short => short[queue]) }

// The most agents that the queue lacks in any minute of the quarter hour that begins at `start`.
pub fn Shortages.worst_in_quarter(self, queue: Queue, start: TimeOfDay) -> Int {
  minutes = @by_minute[start..start + minutes_per_quarter]
  minutes.map(short => short[queue]).max() else panic("a quarter hour has minutes")
}

// The day is a circle, so the end of a night shift counts toward the early morning.
fn is_on_phones(shift: Span, breaks: [Span], time: TimeOfDay) -> Bool {
  minute = if time >= shift.start { time } else { time + minutes_per_day }
  shift.has(minute) and not breaks.any(rest => rest.has(minute))
}

fn shortage_at(center: Center, breaks: [List<Span>], time: TimeOfDay) -> List<Int> {
  var present = List<Size>(), floor = center.empty_floor(time)
  for i, member in center.members {
    if is_on_phones(member.agent.shift, breaks[i], time) {
      present.push(i)
      floor.add(member.team)
    }
  }

  seats = floor.into_seats(present.map(i => center.members[i].team))
  unfilled(center.needs_at(time), present.map(i => center.members[i].queues[..]), seats)
}

// Returns what's left of each queue's need, when agent i speaks `spoken[i]` and takes `seats[i]`.
fn unfilled(needs: [Int], spoken: [[Queue]], seats: [Queue]) -> List<Int> {
  require needs.all(need => need >= 0)
  require seats.size == spoken.size and every i in 0..seats.size { spoken[i].has(seats[i]) }
  claim result.size == needs.size
  claim every queue in 0..needs.size {
    result[queue] == max(needs[queue] - seats.count(seat => seat == queue), 0)
  }

  // However many languages they speak, the agents never fill more places than there are agents.
  claim needs.sum() - result.sum() <= spoken.size

  var left = copy needs
  for at, seat in seats {
    invariant left.size == needs.size and needs.sum() - left.sum() <= at
    invariant every queue in 0..needs.size {
      left[queue] == max(needs[queue] - seats[..at].count(taken => taken == queue), 0)
    }

    if left[seat] > 0 { left[seat] -= 1 }
  }

  left
}
