// What the planner may still do with an agent's day. Neither the forecast nor anyone else's day has
// a say in it.
import ./center { Member }
import ./cost { Policy, Prices }
import ./remainder { Remainder }
import ./search

// Breaks start on quarter hours, unless an agent's day needs one of the finer grids.
const grids = [15, 5, 1]

pub data Leeway { left: Remainder, grid: Int }

// Returns none if the agent has no legal day.
pub fn Leeway.of(member: Member, policy: Policy) -> Leeway? {
  claim if search.has_day(member, policy.max_stretch) { result is not none }

  proof search.a_day_has_no_clash(member, policy.max_stretch)
  left = try Remainder.of(member)
  Leeway { left, grid: try choose_grid(member, left, policy) }
}

// Returns the coarsest grid that misses no more prayers and splits no more breaks than any other,
// or none if no grid has a legal day.
fn choose_grid(member: Member, left: Remainder, policy: Policy) -> Int? {
  claim if left.is_of(member) and search.has_day(member, policy.max_stretch) { result is not none }

  free = Prices.free(member.agent.shift)
  var outcomes = List<(Int, (Int, Int))>()
  for grid in grids {
    day = search.best_day(member, left, policy, free, grid) else continue
    found = cost.of_day(member.agent, member.old_breaks, day, policy, free)
    if found.missed_prayers == 0 and day.size == left.fewest_breaks() { return grid }
    outcomes.push((grid, (found.missed_prayers, found.splits)))
  }

  (try outcomes.min_by(outcome => outcome.1)).0
}
