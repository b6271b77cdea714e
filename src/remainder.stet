// What's left to plan of an agent's day. In a first plan, that's every break that isn't pinned.
import ./card { total_minutes }
import ./center { Member }
import ./clock { Minute, Span }

// A break is never split into pieces shorter than this.
pub const piece_minutes = 15

pub data Remainder {
  fixed: List<Span>,   // the breaks that are pinned or taken, in order
  lengths: List<Int>,  // of the breaks that are still to be placed, in order
  earliest: Minute,    // when the first of those may start
}

// Returns none if too many minutes were taken, or a taken break is in the way of a pinned one.
pub fn Remainder.of(member: Member) -> Remainder? {
  pinned = member.agent.pinned
  taken = member.taken().filter(rest => not pinned.has(rest))
  free = member.old_breaks.filter(rest => not pinned.has(rest))
  if total_minutes(taken) > total_minutes(free) { return none }
  if taken.any(rest => pinned.any(pin => pin.overlaps(rest))) { return none }

  Remainder {
    fixed: (taken + pinned).sorted_by(rest => rest.start),
    lengths: lengths_less(free, total_minutes(taken)),
    earliest: member.held?.now else 0,
  }
}

// The lengths that are left when `minutes` come off the front of these breaks.
fn lengths_less(breaks: [Span], minutes: Int) -> List<Int> {
  var lengths = List<Int>(), owed = minutes
  for rest in breaks {
    if rest.minutes() > owed { lengths.push(rest.minutes() - owed) }
    owed = max(owed - rest.minutes(), 0)
  }

  lengths
}

// How many breaks the day has if none of those that are left is split.
pub fn Remainder.fewest_breaks(self) -> Int { @fixed.size + @lengths.size }

// Whether the day's breaks that aren't fixed are those that are left, in their order. One may be
// cut at multiples of 15 minutes, into pieces of at least 15.
pub fn Remainder.is_kept_by(self, breaks: [Span]) -> Bool {
  var lengths = copy @lengths
  for rest in breaks {
    if @fixed.has(rest) { continue }
    length = lengths.first() else return false
    if rest.minutes() == length {
      _ = lengths.remove(0)
    } else if rest.minutes() % piece_minutes == 0 and length - rest.minutes() >= piece_minutes {
      lengths[0] -= rest.minutes()
    } else {
      return false
    }
  }

  lengths.is_empty()
}
