// What the planner may still do with an agent's day. Neither the forecast nor anyone else's day has
// a say in it, so a queue is never a reason to change a break during the notice.
import ./card { Held }
import ./center { Member }
import ./clock { Span }
import ./cost { Policy, Prices }
import ./remainder { Remainder }
import ./search

// Breaks start on quarter hours, unless an agent's day needs one of the finer grids.
const grids = [15, 5, 1]

pub data Leeway { left: Remainder, grid: Int }

// Returns none if the agent has no legal day. The notice gives way before it comes to that.
pub fn Leeway.of(member: Member, policy: Policy) -> Leeway? {
  claim if search.has_day(member, policy.max_stretch) { result is not none }

  proof search.a_day_has_no_clash(member, policy.max_stretch)
  if Remainder.of(member) is some(left) and leeway_in(member, left, policy) is some(leeway) {
    return leeway
  }

  held = try member.held
  if held.notice == 0 { return none }

  // Only the start of this day is settled here. The rest is planned like anyone else's.
  day = try least_sudden_day(member, held, policy)
  settled = day.filter(rest => rest.start < held.notice_end())
  left = Remainder.after(member, settled, held.notice_end()) else panic("a legal day starts so")
  leeway_in(member, left, policy) else panic("that day's later breaks will do")
}

fn leeway_in(member: Member, left: Remainder, policy: Policy) -> Leeway? {
  (grid, _) = try choose_grid(member, left, policy, Prices.free(member.agent.shift))
  Leeway { left, grid }
}

// A legal day for someone who has none that keeps the notice. Each break in the notice stays if it
// can, soonest first, and the new ones in it are as few and as late as they can be.
fn least_sudden_day(member: Member, held: Held, policy: Policy) -> List<Span>? {
  prices = Prices.for_notice(member.agent.shift, held.notice_end())
  var kept = member.taken(), chosen = Remainder.after(member, kept, held.now)
  for rest in held.starting_in_notice(held.breaks) {
    kept.push(rest)
    if Remainder.after(member, kept, held.now) is some(left)
        and grids.any(grid => search.best_day(member, left, policy, prices, grid) is not none) {
      chosen = left
    } else {
      _ = kept.pop()
    }
  }

  // Spacing is only a preference, so it's no reason to give less warning.
  (try choose_grid(member, try chosen, Policy { ..policy, min_stretch: 0 }, prices)).1
}

// Returns the coarsest grid that starts no more breaks in the notice, misses no more prayers and
// splits no more breaks than any other, with its best day. It's none if no grid has a legal day.
fn choose_grid(
  member: Member,
  left: Remainder,
  policy: Policy,
  prices: Prices,
) -> (Int, List<Span>)? {
  claim if left.is_of(member) and search.has_day(member, policy.max_stretch) { result is not none }

  var outcomes = List<((Int, List<Span>), (Int, Int, Int))>()
  for grid in grids {
    day = search.best_day(member, left, policy, prices, grid) else continue
    found = cost.of_day(member.agent, member.old_breaks, day, policy, prices)
    if found.in_notice == 0 and found.missed_prayers == 0 and day.size == left.fewest_breaks() {
      return (grid, day)
    }

    outcomes.push(((grid, day), (found.in_notice, found.missed_prayers, found.splits)))
  }

  (try outcomes.min_by(outcome => outcome.1)).0
}
