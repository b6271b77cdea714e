// Short ways for tests to write times and centers.
import random
import ./card { Held, total_minutes }
import ./center { Center, Member }
import ./clock { Minute, Span }
import ./cost { Policy }
import ./forecast { Need }
import ./old_module { OldModule }
import ./prayer { PrayerTime }
import ./roster { Agent }

// The limits that the command has by default.
pub const usual = Policy { max_stretch: 180, min_stretch: 60, prayer_wait: 30 }

pub fn span(start: Minute, minutes: Int) -> Span { Span { start, end: start + minutes } }

// A time as someone might type it: with a leading zero before 10:00, or without.
pub fn typed(minute: Int, has_zero: Bool) -> Text {
  "{(minute / 60).zero_pad(if has_zero { 2 } else { 1 })}:{(minute % 60).zero_pad(2)}"
}

pub const roster_header = "agent,languages,start,end,pinned,prayers"

pub fn roster_row(name: Str, shift: Span, prayers: Str = "") -> Text {
  "{name},Arabic,{clock.format(shift.start)},{clock.format(shift.end)},,{prayers}"
}

// The same need in each quarter hour from one hour to another.
pub fn steady(language: Str, from_hour: Int, to_hour: Int, agents: u32) -> List<Need> {
  var needs = List<Need>()
  for quarter in from_hour * 4..to_hour * 4 { needs.push(Need { quarter, language, agents }) }
  needs
}

pub fn center_of(rows: [Str], needs: [Need]) -> Center {
  Center(roster.parse("{roster_header}\n{rows.join("\n")}"), needs)
}

const languages: List<Text> = ["Arabic", "English", "French"]

// A center whose shifts are short enough to try every day at every minute. They're around midnight,
// and have pins, prayers and breaks of odd lengths. The queues are by language, in the order above.
pub fn small_center(edit rng: random.Rng, size: Int) -> Center {
  var agents = List<Agent>(), needs = List<Need>()
  for name in 0..size {
    (agent, old_breaks) = small_day(edit rng, "{name}")
    OldModule.fixed_breaks.answer_next(old_breaks)
    agents.push(agent)
  }

  for language in languages {
    for quarter in 92..104 {
      needs.push(Need { quarter: quarter % 96, language, agents: u32(rng.below(3)) })
    }
  }

  Center(agents, needs)
}

fn small_day(edit rng: random.Rng, name: Str) -> (Agent, List<Span>) {
  choices: List<List<Int>> = [[], [15], [10, 15], [15, 15], [30], [35], [7, 30], [30, 12], [45]]
  var lengths = choices[rng.below(choices.size)].map(minutes => (minutes, false))
  for _ in 0..rng.below(3) {
    lengths.insert(rng.below(lengths.size + 1), (1 + rng.below(15), true))
  }

  start = 1380 + rng.below(60)
  var old_breaks = List<Span>(), pinned = List<Span>(), end = start + 1 + rng.below(30)
  for (minutes, is_pinned) in lengths {
    old_breaks.push(span(end, minutes))
    if is_pinned { pinned.push(span(end, minutes)) }
    end += minutes + rng.below(30)
  }

  var prayers = List.filled_by(rng.below(4), _ => PrayerTime(start + rng.below(end - start + 5)))
  prayers.sort()
  prayers.dedup()
  first = rng.below(3)
  spoken = [languages[first], languages[(first + rng.below(2)) % 3]]
  (Agent { name, languages: spoken, shift: Span { start, end }, pinned, prayers }, old_breaks)
}

// Limits that are tight for the shifts of `small_center`.
pub fn small_policy(edit rng: random.Rng) -> Policy {
  Policy { max_stretch: 12 + rng.below(24), min_stretch: rng.below(12), prayer_wait: rng.below(12) }
}

// Any card that has the member's minutes and pins: the others are cut at random, and put anywhere.
pub fn any_full_card(edit rng: random.Rng, member: Member) -> List<Span> {
  shift = member.agent.shift
  var breaks: List<Span> = copy member.agent.pinned
  var owed = total_minutes(member.old_breaks) - total_minutes(breaks)
  while owed > 0 {
    minutes = 1 + rng.below(min(owed, 45))
    rest = span(shift.start + rng.below(shift.minutes() - minutes + 1), minutes)
    if breaks.any(other => other.overlaps(rest)) { continue }
    breaks.push(rest)
    owed -= minutes
  }

  breaks.sorted_by(rest => rest.start)
}

// A card that was handed out. Usually it has the old breaks, some of them moved, cut, resized,
// swapped or missing.
pub fn drawn_card(edit rng: random.Rng, member: Member) -> List<Span> {
  if rng.below(4) == 0 { return any_full_card(edit rng, member) }

  var drawn = List<Span>()
  for rest in member.old_breaks {
    start = max(rest.start + rng.below(13) - 6, 0)
    match rng.below(12) {
      0 => {}
      1 => drawn.push(span(rest.start, 1 + rng.below(rest.minutes() + 8)))
      2 | 3 if rest.minutes() > 15 =>
        drawn += [span(start, 15), span(start + 15 + rng.below(5), rest.minutes() - 15)]
      4..=6 if not member.agent.pinned.has(rest) => drawn.push(span(start, rest.minutes()))
      else => drawn.push(rest)
    }
  }

  if drawn.size >= 2 and rng.below(6) == 0 {
    (first, second) = (drawn[0], drawn[1])
    drawn[0] = span(first.start, second.minutes())
    drawn[1] = span(max(second.end - first.minutes(), 0), first.minutes())
  }

  var breaks = List<Span>()
  for rest in drawn {
    is_next = breaks.all(earlier => earlier.end <= rest.start)
    if is_next and member.agent.shift.encloses(rest) { breaks.push(rest) }
  }

  breaks
}

// The center at some minute of its first member's shift, with a drawn card in everyone's hand.
pub fn midway(edit rng: random.Rng, center: Center, notice: Minute = 0) -> Center {
  shift = center.members[0].agent.shift
  now = shift.start + rng.below(1 + rng.below(shift.minutes() + 1))
  members = center.members.map(member => Member {
    ..member,
    held: Held { breaks: drawn_card(edit rng, member), now, notice },
  })

  Center { ..center, members }
}
