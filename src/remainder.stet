// What's left to plan of an agent's day. In a first plan, that's every break that isn't pinned.
//
// A break on the card in hand is *kept* if it's taken, or if it stays as it is for the notice. A
// break is *fixed* if the search has to leave it where it is, as it does the pinned and kept ones.
import ./card { total_minutes }
import ./center { Member }
import ./clock { Span }

pub data Remainder {
  fixed: List<Span>,   // in order
  lengths: List<Int>,  // of the breaks that are still to be placed, in order
  earliest: Int,       // when the first of those may start
}

pub spec fn lengths_of(breaks: [Span]) -> [Int] { breaks.map(rest => rest.end - rest.start) }

pub spec fn unpinned(member: Member, breaks: [Span]) -> [Span] {
  breaks.filter(rest => not member.agent.pinned.has(rest))
}

pub spec fn kept_by(member: Member) -> [Span] {
  held = member.held else return []
  held.breaks.filter(rest => rest.start < held.now + held.notice)
}

// The minutes that aren't pinned, or in the `fixed` breaks. It's negative after too many.
pub spec fn minutes_left(member: Member, fixed: [Span]) -> Int {
  unpinned_minutes(member, member.old_breaks) - unpinned_minutes(member, fixed)
}

pub spec fn unpinned_minutes(member: Member, breaks: [Span]) -> Int {
  unpinned(member, breaks).sum(rest => rest.end - rest.start)
}

// Fixed minutes that aren't pinned come off the front of the old module's unpinned breaks.
pub spec fn lengths_left(member: Member, fixed: [Span]) -> [Int] {
  less_minutes(lengths_of(unpinned(member, member.old_breaks)), unpinned_minutes(member, fixed))
}

pub spec fn less_minutes(lengths: [Int], minutes: Int) -> [Int] {
  length = lengths.first() else return []
  if minutes < length {
    [length - minutes] + lengths[1..]
  } else {
    less_minutes(lengths[1..], minutes - length)
  }
}

pub spec fn has_clash(member: Member, fixed: [Span]) -> Bool {
  any rest in unpinned(member, fixed) {
    any pin in member.agent.pinned { pin.start < rest.end and rest.start < pin.end }
  }
}

pub spec fn Remainder.is_after(self, member: Member, fixed: [Span]) -> Bool {
  every i in 1..@fixed.size { @fixed[i - 1].start <= @fixed[i].start }
    and every rest: Span { @fixed.has(rest) == (member.agent.pinned + fixed).has(rest) }
    and @lengths == lengths_left(member, fixed)
}

pub spec fn Remainder.is_of(self, member: Member) -> Bool {
  @is_after(member, kept_by(member))
    and @earliest == (member.held.map(held => held.now + held.notice) else 0)
}

// What's left if the notice is kept.
pub fn Remainder.of(member: Member) -> Remainder? {
  claim (result is none)
    == (minutes_left(member, kept_by(member)) < 0 or has_clash(member, kept_by(member)))
  claim if result is some(left) { left.is_of(member) }

  Remainder.after(member, member.kept(), member.notice_end())
}

// What's left if these breaks are fixed as well as the pins, and others may start from `earliest`
// on. It's none if they have too many minutes, or one of them is in the way of a pin.
pub fn Remainder.after(member: Member, fixed: [Span], earliest: Int) -> Remainder? {
  claim (result is none) == (minutes_left(member, fixed) < 0 or has_clash(member, fixed))
  claim if result is some(left) { left.is_after(member, fixed) and left.earliest == earliest }

  pinned = member.agent.pinned
  besides_pins = fixed.filter(rest => not pinned.has(rest))
  free = member.old_breaks.filter(rest => not pinned.has(rest))
  prove besides_pins == unpinned(member, fixed) and free == unpinned(member, member.old_breaks)
  prove total_minutes(besides_pins) == unpinned_minutes(member, fixed)
  if total_minutes(besides_pins) > total_minutes(free) { return none }
  if besides_pins.any(rest => pinned.any(pin => pin.overlaps(rest))) { return none }

  Remainder {
    fixed: (besides_pins + pinned).sorted_by(rest => rest.start),
    lengths: lengths_less(free, total_minutes(besides_pins)),
    earliest,
  }
}

// The lengths that are left when `minutes` come off the front of these breaks.
fn lengths_less(breaks: [Span], minutes: Int) -> List<Int> {
  require minutes >= 0
  claim result == less_minutes(lengths_of(breaks), minutes)

  var lengths = List<Int>(), owed = minutes
  for at, rest in breaks {
    invariant lengths + less_minutes(lengths_of(breaks)[at..], owed)
      == less_minutes(lengths_of(breaks), minutes)

    if rest.minutes() > owed { lengths.push(rest.minutes() - owed) }
    owed = max(owed - rest.minutes(), 0)
  }

  lengths
}

// How many breaks the day has if none of those that are left is split.
pub fn Remainder.fewest_breaks(self) -> Int { @fixed.size + @lengths.size }

// Whether the day has the fixed breaks, and starts no other too early.
pub fn Remainder.is_respected_by(self, breaks: [Span]) -> Bool {
  @fixed.all(rest => breaks.has(rest))
    and breaks.all(rest => rest.start >= @earliest or @fixed.has(rest))
}
