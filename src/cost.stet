// What makes one agent's day better than another that also keeps the rules.
import ./clock { Minute, Span }
import ./notice { Notice, Upset }
import ./roster { Agent }

pub data Policy {
  max_stretch: Minute,  // a rule
  min_stretch: Minute,  // only a preference
  prayer_wait: Minute,
}

// Costs compare field by field, so no saving in a later field makes up for an earlier one.
pub data Cost {
  upset: Upset = Upset {},  // only where a notice gives way
  missed_prayers: Int = 0,
  splits: Int = 0,    // how many more breaks there are than the old module gave
  crowding: Int = 0,  // how many stretches of work are shorter than `min_stretch`
  shortage: Int = 0,  // the agent-minutes that the breaks add to the center's shortage
  pressure: Int = 0,  // the sum of the gaps that the breaks leave, which is lowest in the dips
}

Cost is Ordered

// Whether to give up a day that keeps the rules for one that has this cost. Spacing is only a
// preference, so it's no reason to leave the center shorter than it was.
pub fn Cost.improves_on(self, current: Cost) -> Bool {
  self < current and (@missed_prayers < current.missed_prayers or @shortage <= current.shortage)
}

// Whether to take back a legal card that was handed out, for a day that has this cost. Someone has
// to carry the new card to a desk, so better spacing or a deeper dip isn't enough.
pub fn Cost.is_worth_replacing(self, held: Cost) -> Bool {
  self < held and (@missed_prayers < held.missed_prayers or @shortage < held.shortage)
}

// A short stretch costs the same however short it is. If it cost by the minute, everyone who prays
// near the start of a shift would take the last possible break, all together.
pub fn Policy.crowding(self, worked: Int) -> Int {
  if worked < @min_stretch { 1 } else { 0 }
}

// What an agent's absence costs the center, as running totals from the start of the shift.
pub type Prices {
  start: Minute,
  shortage: List<Int>,
  pressure: List<Int>,
  notice: Notice? = none,  // only where one gives way
}

// `gaps` has, for each minute of the shift, the largest gap that this agent could narrow.
pub fn Prices.new(shift: Span, gaps: [Int]) -> Prices {
  require gaps.size == shift.minutes()

  var prices = Prices { start: shift.start, shortage: [0], pressure: [0] }
  for at, gap in gaps {
    prices.shortage.push(prices.shortage[at] + if gap > 0 { 1 } else { 0 })
    prices.pressure.push(prices.pressure[at] + gap)
  }

  prices
}

// The prices for judging a day by itself, as if the agent were never missed.
pub fn Prices.free(shift: Span) -> Prices { Prices(shift, List.filled(shift.minutes(), 0)) }

// The prices for giving as much warning as possible. They know nothing of the queues: a break costs
// more the longer before `notice_end` it comes. `kept` are the breaks in the notice to keep.
pub fn Prices.for_notice(shift: Span, notice_end: Int, kept: [Span]) -> Prices {
  gaps = List.filled_by(shift.minutes(), at => max(notice_end - (shift.start + at), 0))
  Prices { ..Prices(shift, gaps), notice: Notice(shift, notice_end, kept) }
}

// Charges for working from `resumed`, and then taking `rest`.
pub fn Prices.charge(self, edit cost: Cost, resumed: Minute, rest: Span) {
  from = rest.start - @start
  to = rest.end - @start
  cost.shortage += @shortage[to] - @shortage[from]
  cost.pressure += @pressure[to] - @pressure[from]
  if @notice is some(given) { given.charge(edit cost.upset, resumed, rest) }
}

// Charges for working from `resumed` to the end of the shift.
pub fn Prices.charge_last_stretch(self, edit cost: Cost, resumed: Minute) {
  if @notice is some(given) { given.charge_last_stretch(edit cost.upset, resumed) }
}

pub fn of_day(
  agent: Agent,
  old_breaks: [Span],
  breaks: [Span],
  policy: Policy,
  prices: Prices,
) -> Cost {
  missed_prayers = agent.missed_prayers(breaks, policy.prayer_wait).size
  var cost = Cost { missed_prayers, splits: breaks.size - old_breaks.size }
  var resumed = agent.shift.start
  for rest in breaks {
    cost.crowding += policy.crowding(rest.start - resumed)
    prices.charge(edit cost, resumed, rest)
    resumed = rest.end
  }

  cost.crowding += policy.crowding(agent.shift.end - resumed)
  prices.charge_last_stretch(edit cost, resumed)
  cost
}
