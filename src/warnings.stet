// What a team leader should know before handing out the cards.
import unicode
import ./card { Card }
import ./clock { Minute, minutes_per_quarter, quarters_per_day }
import ./forecast { Need }
import ./prayer
import ./roster { Agent }

// A missing row counts as no calls, which looks like the best dip of the day. So a misspelled
// language, or a forecast that's hourly or stops early, would quietly spoil the plan.
pub fn about_forecast(agents: [Agent], needs: [Need]) -> List<Text> {
  var quarters_of = Map<Text, Set<Int>>()
  for need in needs {
    quarters_of.get_or_insert(unicode.name_key(need.language), Set()).add(need.quarter)
  }

  var warnings = List<Text>(), unknown = Set<Text>(), unforeseen = Set<Int>()
  for agent in agents {
    var foreseen = Set<Int>()
    for language in agent.languages {
      key = unicode.name_key(language)
      if quarters_of.get(key) is some(quarters) {
        foreseen.add_all(quarters)
      } else if unknown.add(key) {
        warnings.push("{agent.name} speaks {language}, which isn't in the forecast")
      }
    }

    for quarter in agent.shift.start / minutes_per_quarter
        ..agent.shift.end.ceil_div(minutes_per_quarter) {
      if not foreseen.has(quarter % quarters_per_day) { unforeseen.add(quarter % quarters_per_day) }
    }
  }

  if unforeseen.keys().min() is some(first) {
    count = unforeseen.size.with_noun("quarter hour")
    time = clock.format(first * minutes_per_quarter)
    warnings.push(
      "someone is on shift with no forecast for any of their languages in {count}, the first at {time}"
    )
  }

  warnings
}

pub fn about_prayers(cards: [Card], prayer_wait: Minute) -> List<Text> {
  cards.flat_map(
    card => prayer.missed(card.agent, card.breaks, prayer_wait)
      .map(time => "{card.agent.name} has no break for the {clock.format(time)} prayer")
  )
}
