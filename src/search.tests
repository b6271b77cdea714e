import random
import ./card { Card }
import ./model { Strain, rank }
import ./roster { Agent }
import ./samples { center_of, midway, small_center, small_policy, span, usual }

fn cheapest(member: Member, policy: Policy, prices: Prices, grid: Int) -> List<Span>? {
  best_day(member, try Remainder.of(member), policy, prices, grid)
}

// Plans a day when the center has agents to spare only in `dips`.
fn plan(row: Str, dips: [Span] = [], policy: Policy = usual) -> Text? {
  member = center_of([row], []).members[0]
  shift = member.agent.shift
  gaps = List.filled_by(shift.minutes(), at => if dips.any(dip => dip.has(shift.start + at)) {
    0
  } else {
    1
  })

  (try cheapest(member, policy, Prices(shift, gaps), 15)).map(rest => "{rest}").join(" ")
}

test "breaks go into the dips" {
  expect plan("Mona,Arabic,9:00,17:00,,", dips: [span(615, 15), span(735, 30), span(900, 15)])
    == "10:15-10:30 12:15-12:45 15:00-15:15"
}

test "a prayer comes before a dip" {
  dips = [span(615, 15), span(735, 30), span(840, 15)]
  expect plan("Mona,Arabic,9:00,17:00,,14:52", dips) == "10:15-10:30 12:15-12:45 15:00-15:15"
}

test "lunch is split when there are more prayers than breaks" {
  expect plan("Mona,Arabic,11:00,19:30,,12:00;14:45;17:15;18:30", policy: Policy {
    ..usual,
    prayer_wait: 0,
  }) == "12:00-12:15 14:45-15:00 17:15-17:30 18:30-18:45"
}

test "lunch is split when the stretch needs it, and some stretches can't be met" {
  expect plan("Mona,Arabic,9:00,17:30,,", policy: Policy { ..usual, max_stretch: 90 })
    == "10:30-10:45 12:15-12:30 14:00-14:15 15:45-16:00"
  expect plan("Mona,Arabic,9:00,17:30,,", policy: Policy { ..usual, max_stretch: 89 }) is none
}

// Every way to add breaks of these lengths, in this order, at quarter hours.
fn placements(lengths: [Int], from: Int, shift: Span) -> List<List<Span>> {
  length = lengths.first() else return [[]]
  var found = List<List<Span>>()
  for start in from.round_up(15)..=shift.end - length by 15 {
    for later in placements(lengths[1..], start + length, shift) {
      found.push([span(start, length)] + later)
    }
  }

  found
}

test "no day is cheaper than the one that's found" (seed: u64) {
  var rng = random.new(seed)
  shift = span(1320 + rng.below(20), 150 + rng.below(60))
  pinned: List<Span> = if rng.below(2) == 0 {
    []
  } else {
    [span(1340 + rng.below(110), 1 + rng.below(20))]
  }

  prayers = List.filled_by(rng.below(4), _ => PrayerTime(shift.start + rng.below(200))).sorted()
  agent = Agent { name: "Mona", languages: ["Arabic"], shift, pinned, prayers }
  policy = Policy {
    max_stretch: 25 + rng.below(90),
    min_stretch: rng.below(45),
    prayer_wait: rng.below(40),
  }

  prices = Prices(shift, List.filled_by(shift.minutes(), _ => rng.below(7) - 3))

  // The search reads only the old breaks' lengths and order.
  short = 5 + rng.below(20)
  old_breaks = [span(0, short), span(100, 35)] + pinned
  costs = (
    placements([short, 35], shift.start, shift) + placements([short, 15, 20], shift.start, shift)
  )
    .map(free => (free + pinned).sorted_by(rest => rest.start))
    .filter(breaks => Card.checked(agent, old_breaks, breaks, policy.max_stretch) is not none)
    .map(breaks => cost.of_day(agent, old_breaks, breaks, policy, prices))

  found = cheapest(Member { agent, queues: [0], team: 0, old_breaks }, policy, prices, 15)
  expect found.map(breaks => cost.of_day(agent, old_breaks, breaks, policy, prices)) == costs.min()
  if found is some(breaks) {
    expect Card.checked(agent, old_breaks, breaks, policy.max_stretch) is not none
  }
}

test "on each grid, the day that's found is the cheapest that the model has" (seed: u64) {
  var rng = random.new(seed)
  member = small_center(edit rng, size: 1).members[0]
  policy = small_policy(edit rng)
  check_cheapest(edit rng, member, policy)
}

test "partway through a shift, the day that's found is the cheapest that the model has" (
  seed: u64,
) {
  var rng = random.new(seed)
  center = small_center(edit rng, size: 1)
  member = midway(edit rng, center).members[0]
  policy = small_policy(edit rng)
  check_cheapest(edit rng, member, policy)
}

test "after a notice, the day that's found is the cheapest that the model has" (seed: u64) {
  var rng = random.new(seed)
  center = small_center(edit rng, size: 1)
  notice = 1 + rng.below(30)
  member = midway(edit rng, center, notice).members[0]
  policy = small_policy(edit rng)
  check_cheapest(edit rng, member, policy)
}

fn check_cheapest(edit rng: random.Rng, member: Member, policy: Policy) {
  shift = member.agent.shift
  gaps = List.filled_by(shift.minutes(), _ => rng.below(7) - 3)
  losses = gaps.map(gap => Strain { shortage: if gap > 0 { 1 } else { 0 }, unevenness: gap })
  for grid in [15, 5, 1] {
    days = model.every_day(member, policy.max_stretch, grid)
    found = cheapest(member, policy, Prices(shift, gaps), grid)
    expect found.map(day => rank(member, day, policy, losses))
      == days.map(day => rank(member, day, policy, losses)).min()
    if found is some(day) {
      expect days.has(day) and model.keeps_rules(member, day, policy.max_stretch)
    }
  }
}
