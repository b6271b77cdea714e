// What the planner may still do with an agent's day. Neither the forecast nor anyone else's day has
// a say in it, so a queue is never a reason to change a break during the notice.
import ./card { Card, Held }
import ./center { Member, holds_legal_card }
import ./clock { Span }
import ./cost { Cost, Policy, Prices }
import ./notice { Upset }
import ./remainder { Remainder }
import ./search
import ./giving_way

// Breaks start on quarter hours, unless an agent's day needs one of the finer grids.
const grids = [15, 5, 1]

pub data Leeway { left: Remainder, grid: Int }

// Returns none if the agent has no legal day. The notice gives way before it comes to that.
pub fn Leeway.of(member: Member, policy: Policy) -> Leeway? {
  claim if search.has_day(member, policy.max_stretch) {
    result is some(leeway) and leeway.left.is_of(member)
  }

  claim if holds_legal_card(member, policy.max_stretch) {
    result is some(leeway)
      and (leeway.left.is_of(member) or member.held?.breaks == leeway.left.fixed)
  }

  claim if search.has_day(member.without_notice(), policy.max_stretch) { result is not none }
  claim if result is some(leeway) { leeway.left.earliest == member.notice_end() }

  proof search.a_day_has_no_clash(member, policy.max_stretch)
  if Remainder.of(member) is some(left) and leeway_in(member, left, policy) is some(leeway) {
    return leeway
  }

  // A card can be legal though no new day would be, and then there's nothing left to place.
  held = try member.held
  if member.is_legal(held.breaks, policy.max_stretch) {
    left = Remainder { fixed: held.breaks, lengths: [], earliest: held.notice_end() }
    return Leeway { left, grid: grids[0] }
  }

  if held.notice == 0 { return none }

  // Only the start of this day is fixed here. The rest is planned like anyone else's.
  day = try least_sudden_day(member, held, policy)
  fixed = day.filter(rest => rest.start < held.notice_end())
  left = Remainder.after(member, fixed, held.notice_end()) else panic("a legal day starts so")
  leeway_in(member, left, policy) else panic("that day's later breaks will do")
}

fn leeway_in(member: Member, left: Remainder, policy: Policy) -> Leeway? {
  draft = try best_draft(member, left, policy, Prices.free(member.agent.shift))
  Leeway { left, grid: draft.grid }
}

// A legal day for someone who has none that keeps the notice. Each break in the notice is kept if
// it can be, soonest first, and the new ones in it are as few and as late as they can be.
fn least_sudden_day(member: Member, held: Held, policy: Policy) -> List<Span>? {
  claim if search.has_day(member.without_notice(), policy.max_stretch) { result is not none }

  shift = member.agent.shift
  unbound = member.without_notice()
  proof search.a_day_has_no_clash(unbound, policy.max_stretch)
  left = try Remainder.of(unbound)
  kept =
    giving_way.breaks_to_keep(shift, left, held.starting_in_notice(held.breaks), policy.max_stretch)

  // Spacing is only a preference, so it's no reason to give less warning.
  limits = Policy { ..policy, min_stretch: 0 }
  prices = Prices.for_notice(shift, held.notice_end(), kept.breaks)
  if kept.breaks.is_empty() {
    return (try best_draft(unbound, left, limits, prices)).breaks
  }

  less_kept = Remainder.after(unbound, member.taken() + kept.off_the_front, held.now)
    else panic("a legal day has the kept breaks")
  draft = best_draft(unbound, less_kept, limits, prices) else panic("so the search finds one")
  draft.breaks
}

// The best day on one grid.
data Draft { grid: Int, breaks: List<Span>, cost: GridCost }

// The parts of a day's cost that are worth a finer grid. They compare in this order.
data GridCost { upset: Upset, missed_prayers: Int, splits: Int }

GridCost is Ordered

// Returns the cheapest draft, and in a tie the one on the coarsest grid. It's none if no grid has a
// legal day.
fn best_draft(member: Member, left: Remainder, policy: Policy, prices: Prices) -> Draft? {
  claim if left.is_of(member) and search.has_day(member, policy.max_stretch) { result is not none }

  unavoidable_splits = left.fewest_breaks() - member.old_breaks.size
  lowest_possible = GridCost { upset: Upset {}, missed_prayers: 0, splits: unavoidable_splits }
  var drafts = List<Draft>()
  for grid in grids {
    breaks = search.best_day(member, left, policy, prices, grid) else continue
    Cost { upset, missed_prayers, splits, .. } =
      cost.of_day(member.agent, member.old_breaks, breaks, policy, prices)
    draft = Draft { grid, breaks, cost: GridCost { upset, missed_prayers, splits } }
    if draft.cost == lowest_possible { return draft }
    drafts.push(draft)
  }

  try drafts.min_by(draft => draft.cost)
}

// The card keeps the notice if any legal day does. Either way, its breaks before the notice ends
// are those of the member's leeway, which no queue has a say in.
pub spec fn respects_notice(member: Member, policy: Policy, card: Card) -> Bool {
  opaque

  can_be_kept =
    search.has_day(member, policy.max_stretch) or holds_legal_card(member, policy.max_stretch)
  (search.keeps_notice(card) or not can_be_kept)
    and Leeway.of(member, policy) is some(leeway)
    and every rest: Span {
      if rest.start < member.notice_end() { card.breaks.has(rest) == leeway.left.fixed.has(rest) }
    }
}

pub proof fn a_card_in_leeway_respects_notice(
  member: Member,
  policy: Policy,
  leeway: Leeway,
  card: Card,
) {
  require card.agent == member.agent and card.held == member.held
  require Leeway.of(member, policy) == leeway and leeway.left.is_respected_by(card.breaks)
  claim respects_notice(member, policy, card)
}
