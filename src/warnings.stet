// What a team leader should know before handing out the cards.
import unicode
import ./card { Card }
import ./clock { Minute, minutes_per_quarter, quarters_per_day }
import ./forecast { Need }
import ./roster { Agent }

const long_shift_hours = 12

// A shift that's typed as 9:00 to 5:00 is read as 20 hours, and the roster can't say what was
// meant.
pub fn about_shifts(agents: [Agent]) -> List<Text> {
  agents
    .filter(agent => agent.shift.minutes() > long_shift_hours * 60)
    .map(
      agent => "{agent.name}'s shift, {agent.shift}, is over {long_shift_hours} hours; "
        + "times are on the 24-hour clock"
    )
}

// A missing row counts as no calls, which looks like the best dip of the day. So a misspelled
// language, or a forecast that's hourly or stops early, would quietly spoil the plan.
pub fn about_forecast(agents: [Agent], needs: [Need]) -> List<Text> {
  var quarters_of = Map<Text, Set<Int>>()
  for need in needs {
    quarters_of.get_or_insert(unicode.name_key(need.language), Set()).add(need.quarter)
  }

  var warnings = List<Text>()
  for key, staffed in staffed_by_language(agents) {
    foreseen = quarters_of.get(key) else {
      warnings.push("{staffed.speaker} speaks {staffed.language}, which isn't in the forecast")
      continue
    }

    holes = staffed.quarters.difference(foreseen)
    if holes.keys().min() is some(first) {
      count = holes.size.with_noun("quarter hour")
      time = clock.format(first * minutes_per_quarter)
      warnings.push(
        "{staffed.language} has agents on shift but no forecast in {count}, the first at {time}"
      )
    }
  }

  warnings
}

// A language, the first agent who speaks it, and the quarter hours when any who do are on shift.
data Staffed { language: Text, speaker: Text, quarters: Set<Int> = Set() }

fn staffed_by_language(agents: [Agent]) -> Map<Text, Staffed> {
  var found = Map<Text, Staffed>()
  for agent in agents {
    first = agent.shift.start / minutes_per_quarter
    end = agent.shift.end.ceil_div(minutes_per_quarter)
    for language in agent.languages {
      edit staffed =
        found.get_or_insert(unicode.name_key(language), Staffed { language, speaker: agent.name })
      for quarter in first..end { staffed.quarters.add(quarter % quarters_per_day) }
    }
  }

  found
}

pub fn about_prayers(cards: [Card], prayer_wait: Minute) -> List<Text> {
  cards.flat_map(
    card => card.agent.missed_prayers(card.breaks, prayer_wait)
      .map(time => "{card.agent.name} has no break for the {clock.format(time)} prayer")
  )
}

// The heading of the changes promises a notice, so these are the desks to hurry to.
pub fn about_notice(cards: [Card]) -> List<Text> {
  cards
    .filter(
      card => card.held is some(held)
        and held.starting_in_notice(held.breaks) != held.starting_in_notice(card.breaks)
    )
    .map(card => "{card.agent.name}'s breaks have to change during the notice")
}
