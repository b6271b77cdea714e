// Makes a first plan or a replan. It plans each agent's whole day against everyone else's, over and
// over, until nobody's day can be improved.
import ./card { Card, starting_breaks }
import ./center { Center, Member, holds_legal_card }
import ./clock { Span }
import ./cost { Cost, Policy, Prices }
import ./coverage { Coverage }
import ./leeway { Leeway, respects_notice }
import ./roster { Agent }
import ./search

pub data Plan {
  left_out: List<Member>,  // those who have no legal day, in roster order
  center: Center,          // everyone else
  cards: List<Card>,       // one for each of that center's members, in order
}

// No new day is legal at any minutes, with the notice or without it. Nor is the card in hand.
spec fn has_no_legal_day(member: Member, max_stretch: Int) -> Bool {
  not search.has_day(member, max_stretch)
    and not search.has_day(member.without_notice(), max_stretch)
    and not holds_legal_card(member, max_stretch)
}

// The card was checked against this member's own shift, old breaks and card in hand, and against
// this stretch. The rules that it then keeps are the claims on Card.
spec fn is_made_for(card: Card, member: Member, max_stretch: Int) -> Bool {
  card.agent == member.agent
    and card.old_breaks == member.old_breaks
    and card.held == member.held
    and card.max_stretch == max_stretch
}

// Every claim here but the last is a promise to users.
pub fn make_plan(everyone: Center, policy: Policy) -> Plan {
  // Planning ends.
  claim terminates

  // Everyone gets one card or is left out, never both and never neither.
  claim every agent: Agent {
    result.cards.count(card => card.agent == agent)
        + result.left_out.count(member => member.agent == agent)
      == everyone.members.count(member => member.agent == agent)
  }

  // Nobody is left out who has a legal day.
  claim every member in result.left_out {
    everyone.members.has(member) and has_no_legal_day(member, policy.max_stretch)
  }

  // Each card is someone's own, and no queue is a reason to change it during their notice.
  claim every card in result.cards {
    any member in everyone.members {
      is_made_for(card, member, policy.max_stretch) and respects_notice(member, policy, card)
    }
  }

  // Both lists are in roster order, and which one an agent is in depends on nobody else.
  claim result.left_out == everyone.members.filter(member => Leeway.of(member, policy) is none)
    and result.cards.map(card => card.agent)
      == everyone.members
        .filter(member => Leeway.of(member, policy) is not none)
        .map(member => member.agent)

  // This only serves another proof: report.render requires the cards to line up with the members.
  claim result.cards.map(card => card.agent) == result.center.members.map(member => member.agent)

  var planned = List<Member>(), leeways = List<Leeway>(), left_out = List<Member>()
  for at, member in everyone.members {
    invariant every agent: Agent {
      planned.count(each => each.agent == agent) + left_out.count(each => each.agent == agent)
        == everyone.members[..at].count(each => each.agent == agent)
    }

    invariant planned == everyone.members[..at].filter(each => Leeway.of(each, policy) is not none)
    invariant leeways.size == planned.size
      and every i, each in planned { Leeway.of(each, policy) == leeways[i] }

    if Leeway.of(member, policy) is some(found) {
      planned.push(member)
      leeways.push(found)
    } else {
      left_out.push(member)
    }
  }

  center = everyone.with_only(planned)
  cards = cards_for(center, policy, leeways)
  prove every i, card in cards { respects_notice(planned[i], policy, card) } by {
    leeway.a_card_in_leeway_respects_notice(planned[i], policy, leeways[i], card)
  }

  prove every i, card in cards {
    everyone.members.has(planned[i]) and is_made_for(card, planned[i], policy.max_stretch)
  }

  Plan { left_out, center, cards }
}

fn cards_for(center: Center, policy: Policy, leeways: [Leeway]) -> List<Card> {
  claim result.size == center.members.size and every i, card in result {
    is_made_for(card, center.members[i], policy.max_stretch)
      and leeways[i].left.is_respected_by(card.breaks)
  }

  days = best_days(center, policy, leeways)
  var cards = List<Card>()
  for i, member in center.members {
    card = Card.checked(member.agent, member.old_breaks, days[i], policy.max_stretch, member.held)
      else panic("the search only proposes days that keep the rules")
    if not leeways[i].left.is_respected_by(card.breaks) { panic("no day changes what's fixed") }
    cards.push(card)
  }

  cards
}

fn best_days(center: Center, policy: Policy, leeways: [Leeway]) -> List<List<Span>> {
  // Starting from the old plan means that a break only moves for a reason.
  var days = center.members.map(member => starting_breaks(member.old_breaks, member.held))
  var coverage = Coverage.empty(center)
  for i, member in center.members { coverage.add_day(member.team, member.agent.shift, days[i]) }

  var standing = standing_of(center, policy, days, coverage)
  loop {
    decreases (
      standing.illegal_days,
      standing.missed_prayers,
      standing.shortage,
      standing.changed_cards,
      standing.breaks,
      standing.crowding,
      standing.unevenness,
    )

    var changed = false
    for i, member in center.members {
      shift = member.agent.shift
      coverage.remove_day(member.team, shift, days[i])
      prices = Prices(shift, coverage.gaps_for(member.team, shift))
      if better_day(member, days[i], policy, prices, leeways[i]) is some(better) {
        days[i] = better
        changed = true
      }

      coverage.add_day(member.team, shift, days[i])
    }

    if not changed { return days }

    // If an agent's prices ever disagreed with the floor, agents could trade places forever.
    improved = standing_of(center, policy, days, coverage)
    if improved >= standing {
      panic("each change makes a day legal, or lowers the center's cost")
    }

    standing = improved
  }
}

// What's wrong with the whole center's plan. Like a Cost, it compares field by field, but the
// shortage comes sooner: no move adds to it just for spacing, and putting a card back may undo some
// spacing.
data Standing {
  illegal_days: Size = 0,
  missed_prayers: Size = 0,
  shortage: Int,
  changed_cards: Size = 0,
  breaks: Size = 0,
  crowding: Size = 0,
  unevenness: i128,
} where shortage >= 0 and unevenness >= 0

Standing is Ordered

fn standing_of(center: Center, policy: Policy, days: [List<Span>], coverage: Coverage) -> Standing {
  (shortage, unevenness) = coverage.totals()
  var standing = Standing { shortage, unevenness }
  for i, member in center.members {
    own = cost_of(member, days[i], policy, Prices.free(member.agent.shift))
    if not member.is_legal(days[i], policy.max_stretch) { standing.illegal_days += 1 }
    if member.held is some(held) and days[i] != held.breaks { standing.changed_cards += 1 }
    standing.missed_prayers += own.missed_prayers
    standing.breaks += days[i].size
    standing.crowding += own.crowding
  }

  standing
}

fn better_day(
  member: Member,
  current: [Span],
  policy: Policy,
  prices: Prices,
  leeway: Leeway,
) -> List<Span>? {
  best = search.best_day(member, leeway.left, policy, prices, leeway.grid)
    else panic("this grid has a legal day")
  best_cost = cost_of(member, best, policy, prices)

  // This also puts a card back, if others' changes have taken away the reason to replace it.
  if member.held is some(held)
      and member.is_legal(held.breaks, policy.max_stretch)
      and not best_cost.is_worth_replacing(cost_of(member, held.breaks, policy, prices)) {
    return if current == held.breaks { none } else { held.breaks }
  }

  is_better = best_cost.improves_on(cost_of(member, current, policy, prices))
  if is_better or not member.is_legal(current, policy.max_stretch) { best } else { none }
}

fn cost_of(member: Member, breaks: [Span], policy: Policy, prices: Prices) -> Cost {
  cost.of_day(member.agent, member.old_breaks, breaks, policy, prices)
}
