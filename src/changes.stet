// How a replan's cards differ from the ones that were handed out.
import unicode
import ./card { Card }
import ./clock { Span, same_times, within }
import ./handout { Entry, Handout }
import ./roster { Agent }

// The breaks that went, in the file's order, and the new ones, in the card's.
pub data Change { removed: List<Span>, added: List<Span> }

// Returns none if the card has just the breaks that were handed out.
pub fn of_card(card: Card, handed: [Span]) -> Change? {
  claim (result is none)
    == (every given in handed {
      any rest in card.breaks { same_times(rest, given) }
    }
      and every rest in card.breaks {
        any given in handed { same_times(rest, given) }
      })

  shift = card.agent.shift
  removed = handed.filter(rest => not (within(shift, rest) is some(kept) and card.breaks.has(kept)))
  added = card.breaks.filter(rest => not handed.any(given => within(shift, given) == rest))
  if removed.is_empty() and added.is_empty() { none } else { Change { removed, added } }
}

// The file's rows for those who are no longer on the roster, in its order.
pub fn departed(handout: Handout, agents: [Agent]) -> List<Entry> {
  listed = Set.of(agents.map(agent => unicode.name_key(agent.name)))
  handout.entries.filter_map((key, entry) => if listed.has(key) { none } else { entry })
}
