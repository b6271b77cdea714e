// A slow, plain version of the rules in README.md and NOTES.md, for tests to compare the program
// with. It calls none of the code that it checks.
import ./center { Center, Member }
import ./clock { Span }
import ./cost { Policy }

// Walks through the day a minute at a time.
pub fn keeps_rules(member: Member, breaks: [Span], max_stretch: Int) -> Bool {
  var worked = 0, rested = 0
  for minute in member.agent.shift.start..member.agent.shift.end {
    if is_off(breaks, minute) {
      rested += 1
      worked = 0
    } else {
      worked += 1
    }

    if worked > max_stretch { return false }
  }

  rested == member.old_breaks.sum(rest => rest.end - rest.start)
    and rested == breaks.sum(rest => rest.end - rest.start)
    and member.agent.pinned.all(pin => breaks.has(pin))
    and held_before(member, now(member)).all(rest => breaks.has(rest))
    and breaks.all(
      rest => rest.start >= now(member)
        or (held_before(member, now(member)) + member.agent.pinned).has(rest)
    )
}

// The card in hand is legal whatever its breaks' order and lengths.
pub fn is_card_legal(member: Member, max_stretch: Int) -> Bool {
  member.held is some(held) and keeps_rules(member, held.breaks, max_stretch)
}

pub fn can_keep_notice(member: Member, max_stretch: Int) -> Bool {
  is_card_legal(member, max_stretch) or not every_day(member, max_stretch, 1).is_empty()
}

fn now(member: Member) -> Int { member.held?.now else 0 }

fn notice_end(member: Member) -> Int { now(member) + (member.held?.notice else 0) }

fn held_before(member: Member, time: Int) -> List<Span> {
  if member.held is some(held) { held.breaks.filter(rest => rest.start < time) } else { [] }
}

// Takes the minutes off the front one at a time, or returns none if they run out.
fn lengths_left(member: Member, kept: [Span]) -> List<Int>? {
  var lengths = unpinned(member, member.old_breaks).map(rest => rest.end - rest.start)
  for _ in 0..unpinned(member, kept).sum(rest => rest.end - rest.start) {
    if lengths.is_empty() { return none }
    lengths[0] -= 1
    if lengths[0] == 0 { _ = lengths.remove(0) }
  }

  lengths
}

fn is_off(breaks: [Span], minute: Int) -> Bool {
  breaks.any(rest => rest.start <= minute < rest.end)
}

// What's wrong with a day, whatever anyone else's is like.
pub data Faults { missed_prayers: Int, splits: Int, short_stretches: Int }

// The shortage, and then the sum of the squared gaps, which is lowest when breaks are in the dips.
pub data Strain { shortage: Int, unevenness: Int }

// The day with the lower rank is the better one.
pub data Rank { faults: Faults, added: Strain }

pub Faults is Ordered
pub Strain is Ordered
pub Rank is Ordered

// `losses` has, for each minute of the shift, what the member's absence adds to the strain.
pub fn rank(member: Member, day: [Span], policy: Policy, losses: [Strain]) -> Rank {
  start = member.agent.shift.start
  lost = day.flat_map(rest => copy losses[rest.start - start..rest.end - start])
  added = Strain {
    shortage: lost.sum(loss => loss.shortage),
    unevenness: lost.sum(loss => loss.unevenness),
  }

  Rank { faults: faults(member, day, policy), added }
}

// The faults that a finer grid is used to avoid.
pub fn Faults.without_spacing(self) -> Faults { Faults { ..self, short_stretches: 0 } }

pub fn faults(member: Member, breaks: [Span], policy: Policy) -> Faults {
  shift = member.agent.shift
  var short = 0, resumed = shift.start
  for rest in breaks {
    if rest.start - resumed < policy.min_stretch { short += 1 }
    resumed = rest.end
  }

  if shift.end - resumed < policy.min_stretch { short += 1 }
  missed = member.agent.prayers.count(time => not can_pray(shift, breaks, time, policy.prayer_wait))
  Faults {
    missed_prayers: missed,
    splits: breaks.size - member.old_breaks.size,
    short_stretches: short,
  }
}

fn can_pray(shift: Span, breaks: [Span], time: Int, wait: Int) -> Bool {
  for start in time..=time + wait {
    if start >= shift.end { return true }
    if breaks.any(rest => rest.start <= start and start + 10 <= rest.end) { return true }
  }

  false
}

pub fn unpinned(member: Member, breaks: [Span]) -> List<Span> {
  breaks.filter(rest => not member.agent.pinned.has(rest))
}

// Every new day that keeps the rules and the notice, and whose breaks that can move start at
// multiples of `grid`.
pub fn every_day(member: Member, max_stretch: Int, grid: Int) -> List<List<Span>> {
  days_with(member, held_before(member, notice_end(member)), notice_end(member), max_stretch, grid)
}

// The same, if `kept` are the breaks that stay and no new one starts before `earliest`.
fn days_with(
  member: Member,
  kept: [Span],
  earliest: Int,
  max_stretch: Int,
  grid: Int,
) -> List<List<Span>> {
  lengths = lengths_left(member, kept) else return []
  shift = member.agent.shift
  pins = (unpinned(member, kept) + member.agent.pinned).sorted_by(rest => rest.start)
  cuts(lengths)
    .flat_map(cut => days_from(shift.start, shift.end, cut, pins, max_stretch, grid))
    .filter(day => day.all(rest => rest.start >= earliest or pins.has(rest)))
}

pub fn held_in_notice(member: Member) -> List<Span> {
  held_before(member, notice_end(member)).filter(rest => rest.start >= now(member))
}

// The legal days if the notice may give way, with a list for each choice of the breaks in it whose
// minutes come off the front. A choice that has a sooner break comes first.
pub fn days_by_choice(member: Member, max_stretch: Int) -> List<List<List<Span>>> {
  taken = held_before(member, now(member))
  choices(held_in_notice(member))
    .map(kept => days_with(member, taken + kept, now(member), max_stretch, 1))
}

fn choices(breaks: [Span]) -> List<List<Span>> {
  first = breaks.first() else return [[]]
  later = choices(breaks[1..])
  later.map(others => [first] + others) + later
}

// The legal days to choose from if none keeps the notice. Soonest first, each break in it stays if
// any legal day has it and those already kept.
pub fn days_despite_notice(member: Member, max_stretch: Int) -> List<List<Span>> {
  var left = days_by_choice(member, max_stretch)
  for rest in held_in_notice(member) {
    with_it = left.map(days => days.filter(day => day.has(rest)))
    if with_it.any(days => not days.is_empty()) { left = with_it }
  }

  left.first_where(days => not days.is_empty()) else []
}

// The day's breaks that start before the notice ends.
pub fn until_notice_ends(member: Member, breaks: [Span]) -> List<Span> {
  breaks.filter(rest => rest.start < notice_end(member))
}

// Every way to cut breaks of these lengths, at multiples of 15 minutes, into pieces of 15 or more.
fn cuts(lengths: [Int]) -> List<List<Int>> {
  length = lengths.first() else return [[]]
  var found = cuts(lengths[1..]).map(later => [length] + later)
  for piece in 15..=length - 15 by 15 {
    found += cuts([length - piece] + lengths[1..]).map(later => [piece] + later)
  }

  found
}

fn days_from(
  from: Int,
  end: Int,
  lengths: [Int],
  pins: [Span],
  max_stretch: Int,
  grid: Int,
) -> List<List<Span>> {
  var found = List<List<Span>>()
  if lengths.is_empty() and pins.is_empty() and end - from <= max_stretch { found.push([]) }
  for start in from..=from + max_stretch {
    if pins.first() is some(pin) and pin.start == start {
      later = days_from(pin.end, end, lengths, pins[1..], max_stretch, grid)
      found += later.map(day => [pin] + day)
    }

    if lengths.first() is some(length) and start % grid == 0 and start + length <= end {
      later = days_from(start + length, end, lengths[1..], pins, max_stretch, grid)
      found += later.map(day => [Span { start, end: start + length }] + day)
    }
  }

  found
}

// The coarsest grid that has a day with as few missed prayers, and then splits, as any day at all.
pub fn grid_needed(member: Member, policy: Policy) -> Int? {
  fewest = try fewest_faults(member, policy, 1)
  [15, 5].first_where(grid => fewest_faults(member, policy, grid) == fewest) else 1
}

pub fn fewest_faults(member: Member, policy: Policy, grid: Int) -> Faults? {
  all = every_day(member, policy.max_stretch, grid).map(day => faults(member, day, policy))
  (try all.min()).without_spacing()
}

// The lowest limit that some day keeps. This is for whole shifts, which have too many days to list.
pub fn tightest_stretch(member: Member) -> Int {
  var rooms = List<Int>(), from = member.agent.shift.start
  for pin in member.agent.pinned {
    rooms.push(pin.start - from)
    from = pin.end
  }

  rooms.push(member.agent.shift.end - from)
  lengths = unpinned(member, member.old_breaks).map(rest => rest.end - rest.start)
  cuts(lengths).filter_map(cut => tightest_in(rooms, cut)).min() else panic("the old breaks fit")
}

// Shares the breaks among the rooms between pins, and spreads each room's work evenly around them.
fn tightest_in(rooms: [Int], lengths: [Int]) -> Int? {
  room = rooms.first() else return if lengths.is_empty() { 0 } else { none }
  var limits = List<Int>()
  for count in 0..=lengths.size {
    work = room - lengths[..count].sum()
    if work >= 0 and tightest_in(rooms[1..], lengths[count..]) is some(later) {
      limits.push(max(work.ceil_div(count + 1), later))
    }
  }

  limits.min()
}

// The queues of each member who's working at this time of day.
pub fn at_work(center: Center, days: [List<Span>], time: Int) -> List<List<Size>> {
  var found = List<List<Size>>()
  for i, member in center.members {
    shift = member.agent.shift
    if [time, time + 1440].any(at => shift.start <= at < shift.end and not is_off(days[i], at)) {
      found.push(member.queues)
    }
  }

  found
}

// The gaps that each possible seating would leave, if each agent takes one of their own queues.
pub fn every_seating(needs: [Int], agents: [List<Size>]) -> List<List<Int>> {
  var found: List<List<Int>> = [needs]
  for queues in agents {
    found = Set.of(found.flat_map(gaps => queues.map(queue => seated(gaps, queue)))).keys()
  }

  found
}

fn seated(take gaps: List<Int>, queue: Size) -> List<Int> {
  var left = gaps
  left[queue] -= 1
  left
}

pub fn strain(gaps: [Int]) -> Strain {
  Strain { shortage: gaps.sum(gap => max(gap, 0)), unevenness: gaps.sum(gap => gap * gap) }
}

pub fn Strain.less(self, other: Strain) -> Strain {
  Strain { shortage: @shortage - other.shortage, unevenness: @unevenness - other.unevenness }
}

pub fn least_strain(center: Center, days: [List<Span>], time: Int) -> Strain {
  seatings = every_seating(center.needs[time / 15], at_work(center, days, time))
  seatings.map(gaps => strain(gaps)).min() else panic("there's a seating")
}
