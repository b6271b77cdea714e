import random
import ./card { Held }
import ./clock
import ./forecast { Need }
import ./model { Faults, Strain, rank }
import ./roster { Agent }
import ./samples {
  any_full_card, center_of, midway, small_center, small_policy, span, steady, usual,
}
import ./shortage { Shortages }

fn total_shortage(center: Center, days: [List<Span>]) -> Int {
  short = Shortages(center, days)
  var total = 0
  for queue in 0..center.languages.size { total += short.agent_minutes(queue) }
  total
}

fn old_days(center: Center) -> List<List<Span>> { center.members.map(member => member.old_breaks) }

fn new_days(center: Center, policy: Policy = usual) -> List<List<Span>> {
  plan = make_plan(center, policy)
  expect plan.left_out.is_empty()
  plan.cards.map(card => card.breaks)
}

fn refused(center: Center, policy: Policy) -> List<Text> {
  make_plan(center, policy).left_out.map(member => member.agent.name)
}

test "a shift with one agent to spare stops going to lunch together" {
  rows = ["a", "b", "c", "d"].map(name => "{name},Arabic,9:00,17:00,,")
  center = center_of(rows.map(row => row[..]), steady("Arabic", 9, 17, 3))
  expect total_shortage(center, old_days(center)) == 3 * 60
  expect total_shortage(center, new_days(center)) == 0
}

test "a bilingual agent covers both colleagues' breaks, one at a time" {
  center = center_of(
    ["a,Arabic,9:00,17:00,,", "b,French,9:00,17:00,13:00-13:30,", "c,Arabic;French,9:00,17:00,,"],
    steady("Arabic", 9, 17, 1) + steady("French", 9, 17, 1),
  )
  expect total_shortage(center, new_days(center)) == 0
}

test "a prayer near the start of a shift doesn't send everyone off at once" {
  center = center_of(
    ["a,Arabic,12:00,16:00,,12:02", "b,Arabic,12:00,16:00,,12:02"],
    steady("Arabic", 12, 16, 1),
  )
  expect total_shortage(center, new_days(center, Policy { ..usual, max_stretch: 240 })) == 0
}

test "a prayer just before midnight gets a break in the shift that starts then" {
  center = center_of(["a,Arabic,0:00,8:00,,23:58"], [])
  expect new_days(center)[0][0].start <= 28
}

test "breaks stay where they were if nothing is gained by moving them" {
  center = center_of(["a,Arabic,9:07,17:07,,"], steady("Arabic", 9, 18, 1))
  expect new_days(center) == old_days(center)
}

test "a break isn't moved out of a dip and into a rush, just to space it better" {
  center = center_of(["a,Arabic,9:00,12:00,,"], steady("Arabic", 10, 11, 1))
  expect total_shortage(center, old_days(center)) == 0
  expect total_shortage(center, new_days(center)) == 0
}

test "breaks are spaced out where that adds nothing to the shortage" {
  center = center_of(["a,Arabic,9:00,12:00,,"], steady("Arabic", 9, 12, 1))
  expect new_days(center) == [[span(600, 15)]]
}

test "the largest need that the old module could report is planned for" {
  center = center_of(["a,Arabic,9:00,12:00,,"], steady("Arabic", 11, 12, u32.max_value()))
  expect new_days(center) == [[span(600, 15)]]
}

test "a finer grid is used for a prayer or a stretch that needs it" {
  praying = center_of(["a,Arabic,9:00,13:00,,10:37"], [])
  expect new_days(praying, Policy { ..usual, prayer_wait: 0 })[0][0].start is 635
  tight = center_of(["a,Arabic,9:00,12:01,,"], [])
  expect new_days(tight, Policy { ..usual, max_stretch: 83 }) == [[span(623, 15)]]
}

test "everyone whose stretch can't be kept is named" {
  center = center_of(
    [
      "a,Arabic,9:00,17:00,9:00-10:00,", "b,Arabic,9:00,17:00,,",
      "c,Arabic,0:00,23:59,16:00-17:45,",
    ],
    [],
  )
  expect refused(center, usual) == ["a", "c"]
  expect make_plan(center, usual).cards.map(card => card.agent.name) == ["b"]
}

fn random_center(edit rng: random.Rng, has_requests: Bool) -> Center {
  languages = ["Arabic", "English", "Arabic;English", "English;French"]
  var rows = List<Text>(), needs = List<Need>()
  for name in 0..1 + rng.below(6) {
    start = 1080 + rng.below(12) * 15 + if rng.below(4) == 0 { rng.below(15) } else { 0 }
    minutes = 180 + rng.below(25) * 15
    pin = start + 60 + rng.below(minutes - 120)
    pinned = if has_requests and rng.below(3) == 0 { "{span(pin, 15)}" } else { "" }
    prayers = List.filled_by(
      if has_requests { rng.below(4) } else { 0 },
      _ => clock.format(start + rng.below(minutes)),
    )
    shift = "{clock.format(start)},{clock.format(start + minutes)}"
    rows.push("{name},{languages[rng.below(4)]},{shift},{pinned},{prayers.join(";")}")
  }

  for language in ["Arabic", "English", "French"] {
    for quarter in 0..96 {
      needs.push(Need { quarter, language, agents: u32(rng.below(3)) })
    }
  }

  center_of(rows.map(row => row[..]), needs)
}

test "the shortage never grows, unless a rule or a request forces a move" (seed: u64) {
  var rng = random.new(seed)
  center = random_center(edit rng, has_requests: false)
  lenient = Policy { max_stretch: 240, min_stretch: 0, prayer_wait: 30 }
  expect total_shortage(center, new_days(center, lenient))
    <= total_shortage(center, old_days(center))
}

test "whatever spacing is preferred, a plan that kept every rule and prayer isn't made worse" (
  seed: u64,
) {
  var rng = random.new(seed)
  drawn = random_center(edit rng, has_requests: true)
  policy = Policy { ..usual, min_stretch: if rng.below(2) == 0 { 60 } else { rng.below(150) } }
  members = drawn.members.filter(
    member => model.keeps_rules(member, member.old_breaks, policy.max_stretch)
      and model.faults(member, member.old_breaks, policy).missed_prayers == 0
  )

  // The old plan is hardest to match where its breaks are in the only dips.
  quiet = members.flat_map(member => member.old_breaks).map(rest => rest.start / 15 % 96)
  dips = drawn.forecast.map(need => Need {
    ..need,
    agents: if quiet.has(need.quarter) { 0 } else { u32(members.size) },
  })

  for forecast in [drawn.forecast, dips] {
    center = Center { ..drawn, forecast }.with_only(members)
    expect total_shortage(center, new_days(center, policy))
      <= total_shortage(center, old_days(center))
  }
}

test "every day keeps the rules" (seed: u64) {
  var rng = random.new(seed)
  center = random_center(edit rng, has_requests: true)
  for i, breaks in new_days(center, Policy { ..usual, max_stretch: 300 }) {
    expect model.keeps_rules(center.members[i], breaks, max_stretch: 300)
  }
}

// Compares the plan for a small center with every day at every minute, and says what it met.
fn check_small_center(seed: u64) -> Set<Text> {
  var rng = random.new(seed)
  center = small_center(edit rng, size: 1 + rng.below(2))
  policy = small_policy(edit rng)
  stuck = center.members.filter(member => model.every_day(member, policy.max_stretch, 1).is_empty())
  if not stuck.is_empty() {
    expect refused(center, policy) == stuck.map(member => member.agent.name)
    return Set.of(["refused"])
  }

  var met = Set<Text>()
  for i, day in new_days(center, policy) {
    member = center.members[i]
    faults = model.faults(member, day, policy)
    expect model.keeps_rules(member, day, policy.max_stretch)
    expect faults.without_spacing() == model.fewest_faults(member, policy, 1)
    if faults.missed_prayers > 0 { met.add("missed") }
    if faults.splits > 0 { met.add("split") }

    if day != member.old_breaks {
      grid = model.grid_needed(member, policy) else panic("this member has a day")
      expect model.every_day(member, policy.max_stretch, grid).has(day)
      met.add("grid {grid}")
    }
  }

  met
}

test "a refusal, a missed prayer, a split or a finer grid comes only when no day would do" (
  seed: u64,
) {
  _ = check_small_center(seed)
}

test "the small centers include a refusal, a missed prayer, a split and each grid" {
  var met = Set<Text>()
  for seed in 0..200 { met.add_all(check_small_center(u64(seed))) }
  expect met == Set.of(["refused", "missed", "split", "grid 15", "grid 5", "grid 1"])
}

// A shift of 6 to 13 hours that starts at any minute, with one or two pins and up to five prayers.
fn busy_row(edit rng: random.Rng, name: Str) -> Text {
  start = rng.below(1440)
  half = 180 + rng.below(210)
  pins = List.filled_by(
    1 + rng.below(2),
    i => "{span(start + i * half + rng.below(half - 20), 5 + rng.below(16))}",
  )
  prayers =
    List.filled_by(1 + rng.below(5), _ => clock.format(start - 15 + rng.below(2 * half + 15)))
  shift = "{clock.format(start)},{clock.format(start + 2 * half)}"
  "{name},Arabic,{shift},{pins.join(";")},{prayers.join(";")}"
}

test "with pins and prayers, the tightest possible limit is kept, and one less is refused" (
  seed: u64,
) {
  var rng = random.new(seed)
  center = center_of([busy_row(edit rng, "a")], steady("Arabic", 6, 18, 1))
  member = center.members[0]
  tightest = model.tightest_stretch(member)
  expect refused(center, Policy { ..usual, max_stretch: tightest - 1 }) == ["a"]
  for max_stretch in [tightest, tightest + 1 + rng.below(15)] {
    day = new_days(center, Policy { ..usual, max_stretch })[0]
    expect model.keeps_rules(member, day, max_stretch)
  }
}

test "every day keeps the rules at the tightest limit that a whole center can meet" (seed: u64) {
  var rng = random.new(seed)
  center = random_center(edit rng, has_requests: true)
  policy = with_limit_met(center, Policy { ..usual, max_stretch: 0 })
  for i, day in new_days(center, policy) {
    expect model.keeps_rules(center.members[i], day, policy.max_stretch)
  }
}

// Tries every other day on the grid for one member, while everyone else keeps theirs.
fn check_no_day_is_better(center: Center, policy: Policy, days: [List<Span>], i: Size, grid: Int) {
  member = center.members[i]
  losses = losses_of(center, days, i)
  planned = rank(member, days[i], policy, losses)
  others = model.every_day(member, policy.max_stretch, grid)
  best = others.map(day => rank(member, day, policy, losses)).min() else return

  // The old breaks are kept where the best day only spaces them out, and adds to the shortage.
  is_kept = days[i] == member.old_breaks
    and best.faults.without_spacing() == planned.faults.without_spacing()
    and best.added.shortage > planned.added.shortage
  expect planned <= best or is_kept
}

// What the whole center loses in each minute that this member is away.
fn losses_of(center: Center, days: [List<Span>], i: Size) -> List<Strain> {
  shift = center.members[i].agent.shift
  var present = copy days, absent = copy days
  present[i] = []
  absent[i] = [shift]

  List.filled_by(shift.minutes(), at => {
    time = (shift.start + at) % 1440
    model.least_strain(center, absent, time).less(model.least_strain(center, present, time))
  })
}

fn with_limit_met(center: Center, policy: Policy) -> Policy {
  var max_stretch: Int = policy.max_stretch
  for member in center.members {
    max_stretch = max(max_stretch, model.tightest_stretch(member))
  }

  Policy { ..policy, max_stretch }
}

test "no agent has a better day on their own grid, in a small center" (seed: u64) {
  var rng = random.new(seed)
  center = small_center(edit rng, size: 2 + rng.below(4))
  policy = with_limit_met(center, small_policy(edit rng))
  days = new_days(center, policy)
  for i, member in center.members {
    grid = model.grid_needed(member, policy) else panic("the limit can be met")
    check_no_day_is_better(center, policy, days, i, grid)
  }
}

test "no agent has a better day on quarter hours, with whole shifts" (seed: u64) {
  var rng = random.new(seed)
  center = random_center(edit rng, has_requests: rng.below(2) == 0)
  policy = with_limit_met(center, usual)
  days = new_days(center, policy)
  for i in 0..days.size { check_no_day_is_better(center, policy, days, i, grid: 15) }
}

fn holding(center: Center, days: [List<Span>], now: Int, notice: Int = 0) -> Center {
  var members = copy center.members
  for i, day in days { members[i].held = Held { breaks: day, now, notice } }
  Center { ..center, members }
}

test "a legal card isn't changed for spacing or a deeper dip, even if it's off the grid" {
  center = center_of(["a,Arabic,9:00,12:00,,", "b,Arabic,9:00,12:00,,"], steady("Arabic", 9, 10, 1))
  days: List<List<Span>> = [[span(547, 15)], [span(700, 15)]]
  expect new_days(holding(center, days, now: 540)) == days
}

test "a card in another order stays, but a day that replaces it has the old module's order" {
  days: List<List<Span>> = [[span(660, 30), span(780, 15)]]
  quiet = center_of(["a,Arabic,9:00,15:00,,"], [])
  expect new_days(holding(quiet, days, now: 600)) == days

  rush = center_of(["a,Arabic,9:00,15:00,,"], steady("Arabic", 13, 14, 1))
  expect new_days(holding(rush, days, now: 600))[0].map(rest => rest.minutes()) == [15, 30]
}

test "a card with my minutes and pins that keeps the stretch stays, at any time and notice" (
  seed: u64,
) {
  var rng = random.new(seed)
  center = center_of([busy_row(edit rng, "a")], [])
  member = center.members[0]
  shift = member.agent.shift
  day = any_full_card(edit rng, member)
  policy = Policy { ..usual, max_stretch: card.longest_stretch(shift, day) + rng.below(2) * 20 }
  for notice in [0, 1 + rng.below(240), 2880] {
    now = shift.start + rng.below(1 + rng.below(shift.minutes() + 1))
    given = new_days(holding(center, [day], now, notice), policy)[0]

    // There are no calls, so only a prayer can be a reason to change it.
    expect given == day
      or model.faults(member, given, policy).missed_prayers
        < model.faults(member, day, policy).missed_prayers
    expect given.filter(rest => rest.start < now + notice)
      == day.filter(rest => rest.start < now + notice)
  }
}

test "a card is put back when someone else's change takes away the reason to replace it" {
  center =
    center_of(["a,Arabic,9:00,12:00,,", "b,Arabic,9:00,12:00,,10:30"], steady("Arabic", 9, 12, 1))
  expect new_days(holding(center, [[span(555, 15)], [span(555, 15)]], now: 540))
    == [[span(555, 15)], [span(630, 15)]]
}

test "a card that's still legal isn't changed for a better spaced day that adds to the shortage" {
  center = center_of(["a,Arabic,9:00,12:00,,"], steady("Arabic", 10, 11, 1))
  expect new_days(holding(center, [[span(555, 15)]], now: 540)) == [[span(555, 15)]]
}

test "a break stays in a rush if it starts during the notice" {
  center = center_of(["a,Arabic,9:00,13:00,,"], steady("Arabic", 9, 11, 1))
  days: List<List<Span>> = [[span(600, 15)]]
  expect new_days(holding(center, days, now: 590, notice: each(11, 2880))) == days
  expect new_days(holding(center, days, now: 590, notice: 10)) == [[span(660, 15)]]
}

test "a finer grid is used if the notice leaves no quarter hour that keeps the stretch" {
  center = center_of(["a,Arabic,9:10,14:00,,"], [])
  expect new_days(holding(center, [[]], now: 720, notice: 10)) == [[span(730, 15)]]
}

// The breaks that one agent gets when the only dip is from 13:00 to 14:00.
fn day_after_notice(row: Str, handed: [Span], now: Int, notice: Int) -> Text {
  center = center_of([row], steady("Arabic", 9, 13, 1) + steady("Arabic", 14, 17, 1))
  new_days(holding(center, [handed], now, notice))[0].map(rest => "{rest}").join(" ")
}

test "if the stretch runs out during the notice, a break starts as late in it as it can" {
  expect day_after_notice("a,Arabic,9:00,12:30,,", [], now: 600, notice: each(121, 2880))
    == "12:00-12:15"
  expect day_after_notice("a,Arabic,11:00,15:00,,", [], now: 720, notice: 150) == "14:00-14:15"
}

test "a break that the stretch forces into the notice honors a prayer, but no prayer adds another" {
  expect day_after_notice("a,Arabic,9:00,15:00,,10:30;12:00", [], now: 600, notice: 180)
    == "12:00-12:15 13:15-13:45"
  expect day_after_notice("a,Arabic,9:00,15:00,,10:30", [], now: 600, notice: 180)
    == "11:00-11:15 13:00-13:30"
}

test "a break in the notice stays in the rush, at its odd length, though a new one is needed before it" {
  expect day_after_notice("a,Arabic,9:00,15:00,,", [span(735, 20)], now: 660, notice: 180)
    == "11:45-12:10 12:15-12:35"
}

test "a break that's in a new pin's way moves out of the notice, and the others in it stay" {
  handed = [span(660, 15), span(735, 30)]
  expect day_after_notice("a,Arabic,9:00,17:00,11:05-11:10,", handed, now: 650, notice: 100)
    == "11:05-11:10 12:15-12:45 13:45-13:55 15:00-15:15"
}

test "a break in the notice that has more minutes than are left is replaced after it" {
  expect day_after_notice(
    "a,Arabic,9:00,15:00,,",
    [span(660, 20), span(735, 30)],
    now: 720,
    notice: 20,
  ) == "11:00-11:20 13:00-13:25"
}

test "a break in a short notice stays, though it can only stay along with a later one" {
  handed = [span(660, 15), span(685, 5), span(690, 25), span(945, 15)]
  expect day_after_notice("a,Arabic,10:00,19:00,14:30-15:00,", handed, now: 655, notice: 40)
    .starts_with("11:00-11:15 11:25-11:30 14:30-15:00 ")
}

test "a break stays, even off the grid, if only a day that has it in the old order is legal" {
  // Off the front, its 15 minutes would leave 25 and 15, which are too few breaks for this limit.
  center = center_of(["a,Arabic,9:00,17:00,10:10-10:15,"], [])
  given = holding(center, [[span(610, 5), span(757, 15)]], now: 620, notice: 150)
  day = new_days(given, Policy { ..usual, max_stretch: 75 })[0]
  expect day.map(rest => rest.minutes()) == [5, 10, 15, 15, 15] and day[2] == span(757, 15)
}

test "a card with too many breaks to try every set of them keeps the soonest that it can" {
  center = center_of(["a,Arabic,9:00,17:00,,"], [])
  handed = List.filled_by(60, i => span(600 + 2 * i, 1))
  day = new_days(holding(center, [handed], now: 590, notice: 180))[0]

  // One new break is enough for the afternoon, and it only needs one minute.
  expect day[..59] == handed[..59] and day.size == 60
}

// Compares a small center's replan with every day at every minute, and says what it met.
fn check_small_replan(seed: u64, notice: Int = 0) -> Set<Text> {
  var rng = random.new(seed), met = Set<Text>()
  morning = small_center(edit rng, size: 1 + rng.below(5))
  policy = with_limit_met(morning, small_policy(edit rng))
  everyone = midway(edit rng, morning, notice)
  plan = make_plan(everyone, policy)
  expect plan.left_out == everyone.members.filter(
    member => not model.can_keep_notice(member, policy.max_stretch)
      and model.days_despite_notice(member, policy.max_stretch).is_empty()
  )
  if not plan.left_out.is_empty() { met.add("left out") }

  days = plan.cards.map(card => card.breaks)
  for i, given in plan.center.members {
    var member = given
    if not model.can_keep_notice(given, policy.max_stretch) {
      member = check_notice_gave_way(given, days[i], policy)
      met.add("notice gave way")
    }

    held = member.held else panic("everyone holds a card")
    expect model.keeps_rules(member, days[i], policy.max_stretch)
    expect days[i] == held.breaks or model.every_day(member, policy.max_stretch, 1).has(days[i])

    grid = model.grid_needed(member, policy) else {
      met.add("no new day")
      continue
    }

    losses = losses_of(plan.center, days, i)
    others = model.every_day(member, policy.max_stretch, grid)
    best = others.map(day => rank(member, day, policy, losses)).min() else panic("so has this grid")
    was = rank(member, held.breaks, policy, losses)
    reason = if not model.is_card_legal(member, policy.max_stretch) {
      "illegal"
    } else if best.faults.missed_prayers < was.faults.missed_prayers {
      "prayer"
    } else if best < was and best.added.shortage < was.added.shortage {
      "shortage"
    } else if best < was {
      "not worth it"
    } else {
      "none"
    }

    // So putting a changed card back would be illegal, miss more prayers or raise the shortage.
    if reason is "not worth it" | "none" {
      expect days[i] == held.breaks
    } else {
      expect rank(member, days[i], policy, losses) == best
    }

    met.add(reason)
  }

  met
}

// Returns the member as if they'd been handed just the day's breaks up to the end of the notice.
fn check_notice_gave_way(member: Member, day: [Span], policy: Policy) -> Member {
  others = model.days_despite_notice(member, policy.max_stretch)
  expect others.has(day) and model.keeps_rules(member, day, policy.max_stretch)
  expect upset_by(member, day, policy) == others.map(other => upset_by(member, other, policy)).min()

  held = member.held else panic("everyone holds a card")
  Member { ..member, held: Held { ..held, breaks: model.until_notice_ends(member, day) } }
}

// How many breaks start before the notice ends, and then the missed prayers and the splits.
fn upset_by(member: Member, day: [Span], policy: Policy) -> (Int, Faults) {
  (model.until_notice_ends(member, day).size, model.faults(member, day, policy).without_spacing())
}

test "a card gets the best day if there's a reason to change it, and otherwise stays" (seed: u64) {
  _ = check_small_replan(seed)
}

test "the small replans include each reason to change a card or to leave it" {
  var met = Set<Text>()
  for seed in 0..150 { met.add_all(check_small_replan(u64(seed))) }
  expect met
    == Set.of(["left out", "no new day", "illegal", "prayer", "shortage", "not worth it", "none"])
}

test "a card that changes gets the best day that keeps the notice, or that upsets it least" (
  seed: u64,
  minutes: u8,
) {
  _ = check_small_replan(seed, notice: 1 + Int(minutes) % 60)
}

test "the small replans with a notice include its giving way, and each reason to change a card" {
  var met = Set<Text>()
  for seed in 0..150 {
    met.add_all(check_small_replan(u64(seed), notice: 1 + seed % 40))
  }

  expect met == Set.of([
    "left out", "notice gave way", "no new day", "illegal", "prayer", "shortage", "not worth it",
    "none",
  ])
}

// Replans a short shift that has a tight limit and a long notice. The card is from before the pins
// were asked for, or has only some of a legal day's breaks.
fn check_lost_breaks(seed: u64) {
  var rng = random.new(seed)
  center = small_center(edit rng, size: 1)
  member = center.members[0]
  shift = member.agent.shift
  policy = Policy {
    ..small_policy(edit rng),
    max_stretch: model.tightest_stretch(member) + rng.below(4),
  }

  var handed =
    any_full_card(edit rng, Member { ..member, agent: Agent { ..member.agent, pinned: [] } })
  if rng.below(2) == 0 {
    days = model.every_day(member, policy.max_stretch, 1)
    handed = days[rng.below(days.size)].filter(_ => rng.below(2) == 0)
  }

  given = holding(center, [handed], now: shift.start + rng.below(5), notice: 1 + rng.below(200))
  holder = given.members[0]
  legal_days = model.days_by_choice(holder, policy.max_stretch).flat_map(days => days)
  [card] = make_plan(given, policy).cards else {
    expect legal_days.is_empty()
    return
  }

  var kept = List<Span>()
  for rest in model.held_in_notice(holder) {
    if card.breaks.has(rest) {
      kept.push(rest)
    } else {
      expect not legal_days.any(day => day.has(rest) and kept.all(sooner => day.has(sooner)))
    }
  }

  if not model.can_keep_notice(holder, policy.max_stretch) {
    _ = check_notice_gave_way(holder, card.breaks, policy)
  }
}

test "I lose a break in the notice only if no legal day has it and the sooner ones that I keep" (
  seed: u64,
) {
  check_lost_breaks(seed)
}

// Few seeds need a break to be kept in an odd way, so this tries many more than are drawn.
test "in 2,000 replans, no break in the notice is lost that a legal day could have kept" {
  set_time_limit(120s)
  for seed in 0..2000 { check_lost_breaks(u64(seed)) }
}

// A small center or one with whole shifts, partway through the day.
fn drawn_replan(seed: u64, is_small: Bool, notice: Int) -> (Center, Policy) {
  var rng = random.new(seed)
  morning = if is_small {
    small_center(edit rng, size: 1 + rng.below(8))
  } else {
    random_center(edit rng, has_requests: true)
  }

  policy = with_limit_met(morning, if is_small { small_policy(edit rng) } else { usual })
  (midway(edit rng, morning, notice), policy)
}

test "replanning from a replan's own cards changes nothing" (seed: u64, is_small: Bool) {
  check_replanning_again(seed, is_small, notice: 0)
}

test "replanning from a replan's own cards with the same notice changes nothing" (
  seed: u64,
  is_small: Bool,
  minutes: u8,
) {
  check_replanning_again(seed, is_small, notice: 1 + Int(minutes) % if is_small { 60 } else { 256 })
}

fn check_replanning_again(seed: u64, is_small: Bool, notice: Int) {
  (center, policy) = drawn_replan(seed, is_small, notice)
  now = center.members[0].held?.now else panic("everyone holds a card")
  plan = make_plan(center, policy)
  days = plan.cards.map(card => card.breaks)
  expect new_days(holding(plan.center, days, now, notice), policy) == days
}

test "a notice costs nobody their card, and what happens in it doesn't depend on the queues" (
  seed: u64,
  is_small: Bool,
  minutes: u8,
) {
  notice = 1 + Int(minutes) % if is_small { 60 } else { 256 }
  (center, policy) = drawn_replan(seed, is_small, notice)
  plan = make_plan(center, policy)
  without = refused(drawn_replan(seed, is_small, notice: 0).0, policy)
  expect plan.left_out.all(member => without.has(member.agent.name))

  for i, member in plan.center.members {
    alone = Center { ..center, forecast: [] }.with_only([member])
    expect model.until_notice_ends(member, plan.cards[i].breaks)
      == model.until_notice_ends(member, new_days(alone, policy)[0])
  }
}

test "replanning from a first plan, before any shift starts, changes nothing" (seed: u64) {
  var rng = random.new(seed)
  center = random_center(edit rng, has_requests: true)
  policy = with_limit_met(center, usual)
  days = new_days(center, policy)
  expect new_days(holding(center, days, now: 0), policy) == days
}
