// Who works when, and what they've asked for.
import unicode
import ./clock { Minute, Shift, Span }
import ./prayer { PrayerTime }
import ./sheet { Row }
import ./slip

pub type Pins = List<Span> where every i in 1..it.size { it[i - 1].end <= it[i].start }

pub data Agent {
  name: Text,
  languages: List<Text>,
  shift: Shift,
  pinned: Pins = [],
  prayers: List<PrayerTime> = [],  // in order, and some may be just before the shift, or after it
}

pub fn Agent.missed_prayers(self, breaks: [Span], wait: Minute) -> List<PrayerTime> {
  claim result == @prayers.filter(time => prayer.is_missed(@shift, breaks, time, wait))

  @prayers.filter(time => prayer.outcome(@shift, breaks, time, wait) is :missed)
}

pub fn parse(text: Str) -> List<Agent> {
  var agents = List<Agent>(), names = Set<Text>()
  for row in sheet.rows(text, ["agent", "languages", "start", "end", "pinned", "prayers"]) {
    agent = parse_agent(row)

    // Someone who was listed twice could be counted toward two queues at once.
    if not names.add(unicode.name_key(agent.name)) {
      fail row.mistake("{agent.name} is already on the roster")
    }

    agents.push(agent)
  }

  agents
}

fn parse_agent(row: Row) -> Agent {
  name = row.cell("agent")
  if name.is_empty() { fail row.mistake("the agent has no name") }

  languages: List<Text> = row.items("languages").map(language => "{language}")
  if languages.is_empty() { fail row.mistake("{name} has no language") }

  shift = row.parse_times(row.cell("start"), row.cell("end"), earliest: 0)
  Agent {
    name,
    languages,
    shift,
    pinned: parse_pinned(row, shift),
    prayers: parse_prayers(row, shift),
  }
}

fn parse_pinned(row: Row, shift: Span) -> List<Span> {
  var pinned = List<Span>()
  for item in row.items("pinned") {
    pin = row.parse_span(item, "a pinned break", earliest: shift.start).span
    if not shift.encloses(pin) { fail row.mistake("{pin} is outside the shift") }
    pinned.push(pin)
  }

  pinned.sort_by(pin => pin.start)
  for i in 1..pinned.size {
    if pinned[i].start < pinned[i - 1].end {
      fail row.mistake("the pinned breaks {pinned[i - 1]} and {pinned[i]} overlap")
    }
  }

  pinned
}

fn parse_prayers(row: Row, shift: Shift) -> List<PrayerTime> {
  var prayers = List<PrayerTime>()
  for item in row.items("prayers") {
    time = row.parse_time(item)
    if slip.about_prayer(item, time, shift) is some(message) { fail row.mistake(message) }
    for at in prayer.times_for(shift, time) { prayers.push_unique(at) }
  }

  prayers.sorted()
}
