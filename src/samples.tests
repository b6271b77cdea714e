// Short ways for tests to write times and centers.
import ./center { Center }
import ./clock { Minute, Span }
import ./forecast { Need }
import ./roster

pub fn span(start: Minute, minutes: Int) -> Span { Span { start, end: start + minutes } }

// The same need in each quarter hour from one hour to another.
pub fn steady(language: Str, from_hour: Int, to_hour: Int, agents: u32) -> List<Need> {
  var needs = List<Need>()
  for quarter in from_hour * 4..to_hour * 4 { needs.push(Need { quarter, language, agents }) }
  needs
}

pub fn center_of(rows: [Str], needs: [Need]) -> Center {
  Center(roster.parse("agent,languages,start,end,pinned,prayers\n" + rows.join("\n")), needs)
}
