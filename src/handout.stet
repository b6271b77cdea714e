// The file of the cards that were handed out, which --save writes and --cards reads.
import csv
import unicode
import ./card { Card, Held }
import ./clock { Minute, Shift, Span, minutes_per_day }
import ./roster { Agent }
import ./sheet { Row }
import ./slip

// A row of the file. It doesn't say which day a break is on, so only their times of day count.
pub data Entry { name: Text, breaks: List<Span> }

// In the file's order, by the key of each name.
pub type Entries = Map<Text, Entry>

// What a replan starts from.
pub data Handout { entries: Entries, now: Minute, notice: Minute = 0 }

// An agent with no row was handed no breaks.
pub fn Handout.breaks_of(self, agent: Agent) -> [Span] {
  entry = @entries.get(unicode.name_key(agent.name)) else return []
  entry.breaks
}

pub fn Handout.held_by(self, agent: Agent) -> Held {
  // Just the breaks that aren't wholly inside the shift are dropped.
  claim every rest: Span {
    result.breaks.has(rest)
      == any given in @breaks_of(agent) { clock.within(agent.shift, given) == rest }
  }

  claim every i in 1..result.breaks.size { result.breaks[i - 1].start <= result.breaks[i].start }
  claim result.now == @now and result.notice == @notice

  breaks = @breaks_of(agent).filter_map(rest => clock.within(agent.shift, rest))
  Held { breaks: breaks.sorted_by(rest => rest.start), now: @now, notice: @notice }
}

pub fn parse(text: Str, agents: [Agent]) -> Entries {
  shifts = Map.of(agents, agent => (unicode.name_key(agent.name), agent.shift))
  var entries = Entries()
  for row in sheet.rows(text, ["agent", "breaks"]) {
    name = row.cell("agent")
    if name.is_empty() { fail row.mistake("the agent has no name") }

    key = unicode.name_key(name)
    if entries.has(key) { fail row.mistake("{name} already has a card") }
    entries[key] = Entry { name, breaks: parse_breaks(row, shifts.get(key)) }
  }

  entries
}

// Someone who's no longer on the roster has no shift.
fn parse_breaks(row: Row, shift: Shift?) -> List<Span> {
  typed = row.items("breaks").map(item => row.parse_span(item, "a break", earliest: 0))
  breaks = typed.map(each => each.span)
  overlap = first_overlap(breaks)

  // A slip is reported first, since 12:45-1:15 is read as long enough to overlap any later break.
  if shift is some(present) {
    for each in typed {
      message = slip.about_break(each, present, has_overlap: overlap is not none) else continue
      fail row.mistake(message)
    }
  }

  if overlap is some((rest, next)) { fail row.mistake("the breaks {rest} and {next} overlap") }
  breaks
}

fn first_overlap(breaks: [Span]) -> (Span, Span)? {
  // The day is a circle, so the last break may run into the first.
  sorted = breaks.sorted_by(rest => rest.start)
  for i, rest in sorted {
    next = sorted[(i + 1) % sorted.size]
    next_start = next.start + if i + 1 == sorted.size { minutes_per_day } else { 0 }
    if next_start < rest.end { return (rest, next) }
  }

  none
}

// Returns the file to save. An agent who got no card keeps their row, if they had one.
pub fn file_for(agents: [Agent], cards: [Card], earlier: Handout?) -> Text {
  var entries = earlier?.entries else Entries()
  for card in cards {
    entries[unicode.name_key(card.agent.name)] = Entry {
      name: card.agent.name,
      breaks: card.breaks,
    }
  }

  var writer = csv.Writer.for_programs(',', line_ending: :lf)
  writer.write_row(["agent", "breaks"])
  for agent in agents {
    entry = entries.get(unicode.name_key(agent.name)) else continue
    writer.write_row([entry.name, entry.breaks.map(rest => "{rest}").join(";")])
  }

  writer.take_text()
}
