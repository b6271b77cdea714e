// The text that's printed: who has no card, what a replan changed, the personal break cards, and
// both plans' shortages.
import printf
import unicode
import ./card { Card, longest_stretch, total_minutes }
import ./center { Center, Member }
import ./changes { Change }
import ./clock { Minute, Span, minutes_per_quarter }
import ./cost { Policy }
import ./floor { Queue }
import ./handout { Handout }
import ./planner { Plan }
import ./prayer { PrayerTime }
import ./shortage { Shortages }

const bar_width = 20

// `handout` is what a replan started from.
pub fn render(plan: Plan, policy: Policy, handout: Handout?) -> Text {
  proved require plan.cards.map(card => card.agent)
    == plan.center.members.map(member => member.agent)
  claim every member in plan.left_out { result.contains(no_card_text(member, policy.max_stretch)) }
  claim if handout is some(given) { result.contains(changes_text(plan, given)) }
  claim every card in plan.cards { result.contains(card_text(card, policy.prayer_wait)) }
  claim result.ends_with(cards_and_tables(plan.center, plan.cards, policy.prayer_wait))

  var sections = plan.left_out.map(member => no_card_text(member, policy.max_stretch))
  if handout is some(given) { sections.push(changes_text(plan, given)) }
  sections.push(cards_and_tables(plan.center, plan.cards, policy.prayer_wait))
  sections.join("\n")
}

fn no_card_text(member: Member, max_stretch: Minute) -> Text {
  heading =
    "NO CARD for {printf.replace_control_chars(member.agent.name)}, who is left out of the tables\n"
  allowed = total_minutes(member.old_breaks)
  if member.held is some(held) {
    return heading
      + "  No legal day is left at {clock.format_two_days(held.now)}.\n"
      + "  Break minutes: {total_minutes(member.taken())} taken, {allowed} allowed.\n"
  }

  pinned = total_minutes(member.agent.pinned)
  heading
    + "  No day was found that keeps every stretch within {max_stretch} minutes.\n"
    + "  Break minutes: {pinned} pinned, {allowed - pinned} free to move.\n"
}

fn changes_text(plan: Plan, handout: Handout) -> Text {
  claim every card in plan.cards {
    if changes.of_card(card, handout.breaks_of(card.agent)) is some(change) {
      result.contains(change_line(card.agent.name, change))
    }
  }

  var lines = List<Text>()
  for at, card in plan.cards {
    invariant every done in plan.cards[..at] {
      if changes.of_card(done, handout.breaks_of(done.agent)) is some(change) {
        lines.has(change_line(done.agent.name, change))
      }
    }

    if changes.of_card(card, handout.breaks_of(card.agent)) is some(change) {
      lines.push(change_line(card.agent.name, change))
    }
  }

  agents = plan.cards.map(card => card.agent) + plan.left_out.map(member => member.agent)
  lines += changes.departed(handout, agents)
    .map(entry => "  {printf.replace_control_chars(entry.name)}: no longer on the roster\n")

  if lines.is_empty() { lines.push("  None.\n") }
  proof join_keeps_lines(lines)
  notice = if handout.notice > 0 { " ({handout.notice}-minute notice)" } else { "" }
  "CHANGES, as of {clock.format_two_days(handout.now)}{notice}\n" + lines.join("")
}

fn change_line(name: Str, change: Change) -> Text {
  "  {printf.replace_control_chars(name)}: was {listed(change.removed)}; now {listed(change.added)}\n"
}

fn listed(breaks: [Span]) -> Text {
  if breaks.is_empty() { "none" } else { breaks.map(rest => "{rest}").join(", ") }
}

fn cards_and_tables(center: Center, cards: [Card], prayer_wait: Minute) -> Text {
  proved require cards.map(card => card.agent) == center.members.map(member => member.agent)
  claim every card in cards { result.contains(card_text(card, prayer_wait)) }

  // Both tables show the shortages of the very breaks that the cards have.
  claim before quarters_table(_, old_short, new_short) {
    are_shortages_of(center, cards, old_short, new_short)
  }

  claim before totals_table(_, old_short, new_short, _, _) {
    are_shortages_of(center, cards, old_short, new_short)
  }

  before = Shortages(center, cards.map(card => card.replaced_breaks()))
  after = Shortages(center, cards.map(card => card.breaks))

  var sections: List<Text> = ["BREAK CARDS\n"]
  for card in cards { sections.push(card_text(card, prayer_wait)) }
  sections.push("AGENTS SHORT, at the worst minute of each quarter hour\n")
  sections.push(quarters_table(center, before, after))
  sections.push(totals_table(center, before, after, cards, prayer_wait))

  proof join_keeps_parts(sections)
  sections.join("\n")
}

spec fn are_shortages_of(
  center: Center,
  cards: [Card],
  before: Shortages,
  after: Shortages,
) -> Bool {
  before.are_of(center, cards.map(card => card.replaced_breaks()))
    and after.are_of(center, cards.map(card => card.breaks))
}

fn card_text(card: Card, prayer_wait: Minute) -> Text {
  // I get a break for each prayer that needs one, or my card says that I don't.
  claim every time in card.agent.prayers {
    if prayer.is_missed(card.agent.shift, card.breaks, time, prayer_wait) {
      result.contains(missed_line(time))
    }
  }

  agent = card.agent
  outcomes =
    agent.prayers.map(time => (time, prayer.outcome(agent.shift, card.breaks, time, prayer_wait)))

  var text = printf.replace_control_chars("{agent.name} ({agent.languages.join(", ")})") + "\n"
  text += "  {agent.shift}  shift\n"
  for rest in card.breaks {
    text += "  {rest}  {rest.minutes()}-minute break"
    if agent.pinned.has(rest) { text += ", pinned" }
    for (time, outcome) in outcomes {
      if outcome == :on_break(rest) { text += ", for the {clock.format(time)} prayer" }
    }

    text += "\n"
  }

  text += agent.missed_prayers(card.breaks, prayer_wait).map(time => missed_line(time)).join("")

  off_shift = outcomes.filter(each => each.1 is :off_shift).map(each => clock.format(each.0))
  if not off_shift.is_empty() {
    text += "  To pray outside the shift: {off_shift.join(", ")}\n"
  }

  text
}

fn missed_line(time: PrayerTime) -> Text {
  "  NO BREAK could be fitted for the {clock.format(time)} prayer.\n"
}

fn queues_with_calls(center: Center) -> List<Queue> {
  var queues = List<Queue>()
  for queue in 0..center.languages.size {
    if center.needs.any(needs => needs[queue] > 0) { queues.push(queue) }
  }

  queues
}

// A line of the table, with the old and the new shortage summed over its languages.
data Line { cells: List<Text>, before: Int = 0, after: Int = 0 }

fn quarters_table(center: Center, before: Shortages, after: Shortages) -> Text {
  queues = queues_with_calls(center)
  var lines = List<Line>()
  for quarter, needs in center.needs {
    if needs.all(need => need == 0) { continue }
    start = quarter * minutes_per_quarter
    var line = Line { cells: [clock.format(start)] }
    for queue in queues {
      short_before = before.worst_in_quarter(queue, start)
      short_after = after.worst_in_quarter(queue, start)
      line.cells += ["{needs[queue]}", count_or_dot(short_before), count_or_dot(short_after)]
      line.before += short_before
      line.after += short_after
    }

    lines.push(line)
  }

  longest =
    lines.map(line => max(line.before, line.after)).max() else return "No calls are forecast.\n"

  var names: List<Text> = [""], headings: List<Text> = ["time"]
  for queue in queues {
    names += [center.languages[queue], "", ""]
    headings += ["need", "old", "new"]
  }

  rows = [names, headings + ["old, in all", "new, in all"]]
    + lines.map(line => line.cells + [bar(line.before, longest), bar(line.after, longest)])
  unicode.format_table(rows, List.filled(headings.size, unicode.Align.right))
}

fn count_or_dot(count: Int) -> Text {
  if count == 0 { "." } else { "{count}" }
}

// One mark for each agent, unless the longest bar has to be scaled down to fit.
fn bar(count: Int, longest: Int) -> Text {
  "#".repeat((count * bar_width).ceil_div(max(longest, bar_width)))
}

fn totals_table(
  center: Center,
  before: Shortages,
  after: Shortages,
  cards: [Card],
  prayer_wait: Minute,
) -> Text {
  var rows: List<List<Text>> = [["THE WHOLE DAY", "old", "new"]]
  queues = queues_with_calls(center)
  for queue in queues {
    label = "Agent-minutes short in {center.languages[queue]}"
    rows.push(totals_row(label, before.agent_minutes(queue), after.agent_minutes(queue)))
  }

  rows.push(
    totals_row(
      "Agent-minutes short in all",
      queues.sum(queue => before.agent_minutes(queue)),
      queues.sum(queue => after.agent_minutes(queue)),
    )
  )
  rows.push(
    totals_row(
      "Prayer times missed",
      cards.sum(card => card.agent.missed_prayers(card.replaced_breaks(), prayer_wait).size),
      cards.sum(card => card.agent.missed_prayers(card.breaks, prayer_wait).size),
    )
  )
  rows.push(
    totals_row(
      "Agents over the allowed stretch",
      cards.count(
        card => longest_stretch(card.agent.shift, card.replaced_breaks()) > card.max_stretch
      ),
      cards.count(card => longest_stretch(card.agent.shift, card.breaks) > card.max_stretch),
    )
  )
  unicode.format_table(rows, [:left, :right, :right])
}

fn totals_row(label: Str, before: Int, after: Int) -> List<Text> {
  [label, before.with_commas(), after.with_commas()]
}

proof fn join_keeps_parts(parts: [Text]) {
  claim every text in parts { parts.join("\n").contains(text) }
}

proof fn join_keeps_lines(lines: [Text]) {
  claim every line in lines { lines.join("").contains(line) }
}
