// The calls that are expected, and the agents that the old module says they need.
import unicode
import ./clock { minutes_per_quarter, quarters_per_day }
import ./old_module { OldModule }
import ./sheet { Row }

pub type Quarter = Int where 0 <= it < quarters_per_day

pub data Need { quarter: Quarter, language: Text, agents: u32 }

pub fn parse(text: Str) -> List<Need> {
  var needs = List<Need>(), seen = Set<(Int, Text)>()
  for row in sheet.rows(text, ["time", "language", "calls", "handle_seconds"]) {
    need = parse_need(row)
    if not seen.add((need.quarter, unicode.name_key(need.language))) {
      fail row.mistake("{need.language} already has a forecast for {row.cell("time")}")
    }

    needs.push(need)
  }

  needs
}

fn parse_need(row: Row) -> Need {
  time = row.parse_time(row.cell("time"))
  if time % minutes_per_quarter != 0 {
    fail row.mistake("{clock.format(time)} isn't the start of a quarter hour")
  }

  language = row.cell("language")
  if language.is_empty() { fail row.mistake("the row has no language") }

  calls = parse_amount(row, "calls")
  handle_seconds = parse_amount(row, "handle_seconds")
  if calls > 0.0 and handle_seconds == 0.0 { fail row.mistake("calls can't take 0 seconds") }

  agents = OldModule.agents_needed(calls, handle_seconds) catch e {
    fail row.mistake("the old module refused this forecast: {e.message}")
  }

  Need { quarter: time / minutes_per_quarter, language, agents }
}

fn parse_amount(row: Row, column: Str) -> F64 {
  text = row.cell(column)
  if text.to_float() is some(amount) and 0.0 <= amount < F64.infinity() { return amount }
  fail row.mistake("expected a number of 0 or more for {column}, but got \"{text}\"")
}
