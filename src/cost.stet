// What makes one agent's day better than another that also keeps the rules.
import ./clock { Minute, Span, minutes_per_day }
import ./prayer
import ./roster { Agent }

pub data Policy {
  max_stretch: Minute,  // a rule
  min_stretch: Minute,  // only a preference
  prayer_wait: Minute,
}

// Costs compare field by field, so no saving in a later field makes up for an earlier one.
pub data Cost {
  in_notice: Int = 0,  // if the notice gives way, what's lost from it and the others before its end
  missed_prayers: Int = 0,
  splits: Int = 0,    // how many more breaks there are than the old module gave
  crowding: Int = 0,  // how many stretches of work are shorter than `min_stretch`
  shortage: Int = 0,  // the agent-minutes that the breaks add to the center's shortage
  pressure: Int = 0,  // the sum of the gaps that the breaks leave, which is lowest in the dips
}

Cost is Ordered

// Losing a break that could stay in the notice costs more than any number of new ones in it. This
// isn't a field of its own, since a larger Cost slows every search.
const lost_break = minutes_per_day

// Whether to give up a day that keeps the rules for one that has this cost. Spacing is only a
// preference, so it's no reason to leave the center shorter than it was.
pub fn Cost.improves_on(self, current: Cost) -> Bool {
  self < current and (@missed_prayers < current.missed_prayers or @shortage <= current.shortage)
}

// Whether to take back a legal card that was handed out, for a day that has this cost. Someone has
// to carry the new card to a desk, so better spacing or a deeper dip isn't enough.
pub fn Cost.is_worth_replacing(self, held: Cost) -> Bool {
  self < held and (@missed_prayers < held.missed_prayers or @shortage < held.shortage)
}

// A short stretch costs the same however short it is. If it cost by the minute, everyone who prays
// near the start of a shift would take the last possible break, all together.
pub fn Policy.crowding(self, worked: Int) -> Int {
  if worked < @min_stretch { 1 } else { 0 }
}

// What an agent's absence costs the center, as running totals from the start of the shift.
pub type Prices {
  start: Minute,
  shortage: List<Int>,
  pressure: List<Int>,
  notice_end: Int = 0,
  staying_ends: List<Int> = [],  // by minute, when a break to keep that starts then ends, or 0
}

// `gaps` has, for each minute of the shift, the largest gap that this agent could narrow.
pub fn Prices.new(shift: Span, gaps: [Int]) -> Prices {
  require gaps.size == shift.minutes()

  var prices = Prices { start: shift.start, shortage: [0], pressure: [0] }
  for at, gap in gaps {
    prices.shortage.push(prices.shortage[at] + if gap > 0 { 1 } else { 0 })
    prices.pressure.push(prices.pressure[at] + gap)
  }

  prices
}

// The prices for judging a day by itself, as if the agent were never missed.
pub fn Prices.free(shift: Span) -> Prices { Prices(shift, List.filled(shift.minutes(), 0)) }

// The prices for giving as much warning as possible. They know nothing of the queues: a break costs
// more the longer before `notice_end` it comes. `staying` are the breaks in the notice to keep.
pub fn Prices.for_notice(shift: Span, notice_end: Int, staying: [Span]) -> Prices {
  gaps = List.filled_by(shift.minutes(), at => max(notice_end - (shift.start + at), 0))
  var staying_ends = List.filled(shift.minutes(), 0)
  for rest in staying { staying_ends[rest.start - shift.start] = rest.end }
  Prices { ..Prices(shift, gaps), notice_end, staying_ends }
}

// This is in the search's innermost loop, and a loop in here makes fine grids up to 40% slower.
pub fn Prices.charge(self, edit cost: Cost, rest: Span) {
  from = rest.start - @start
  to = rest.end - @start
  if rest.start < @notice_end {
    cost.in_notice += if @staying_ends[from] == rest.end { -lost_break } else { 1 }
  }

  cost.shortage += @shortage[to] - @shortage[from]
  cost.pressure += @pressure[to] - @pressure[from]
}

pub fn of_day(
  agent: Agent,
  old_breaks: [Span],
  breaks: [Span],
  policy: Policy,
  prices: Prices,
) -> Cost {
  missed_prayers = prayer.missed(agent, breaks, policy.prayer_wait).size
  var cost = Cost {
    in_notice: prices.staying_ends.count(end => end > 0) * lost_break,  // until each is found
    missed_prayers,
    splits: breaks.size - old_breaks.size,
  }

  var resumed = agent.shift.start
  for rest in breaks {
    cost.crowding += policy.crowding(rest.start - resumed)
    prices.charge(edit cost, rest)
    resumed = rest.end
  }

  cost.crowding += policy.crowding(agent.shift.end - resumed)
  cost
}
