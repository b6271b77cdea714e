// An agent's new day. This module has the rules that every day has to keep, and no other can make
// a Card, so the search is free to propose anything.
import ./clock { Minute, Span }
import ./roster { Agent }

// The breaks that an agent was handed, in order and less the dropped ones, the time of the replan,
// and the minutes of notice from then on. Breaks that start before `now` are taken.
pub data Held { breaks: List<Span>, now: Minute, notice: Minute = 0 }

pub fn Held.notice_end(self) -> Int { @now + @notice }

pub fn Held.starting_in_notice(self, breaks: [Span]) -> List<Span> {
  breaks.filter(rest => @now <= rest.start < @notice_end())
}

pub type Card {
  pub readonly agent: Agent,
  pub readonly old_breaks: List<Span>,
  pub readonly breaks: List<Span>,
  pub readonly max_stretch: Int,
  pub readonly held: Held?,  // none in a first plan
}
  // Breaks are inside the shift, in order, and don't overlap.
  claim every rest in @breaks {
    @agent.shift.start <= rest.start and rest.end <= @agent.shift.end
  }
  claim every i in 1..@breaks.size { @breaks[i - 1].end <= @breaks[i].start }

  // No break minute is lost or gained.
  claim @breaks.sum(rest => rest.end - rest.start) == @old_breaks.sum(rest => rest.end - rest.start)

  // A pinned break never moves.
  claim every pin in @agent.pinned { @breaks.has(pin) }

  // No stretch of work is too long.
  claim every i in 0..=@breaks.size { stretch_before(@agent.shift, @breaks, i) <= @max_stretch }

  // A break that was begun never changes, and no other is in the past unless it's pinned.
  claim if @held is some(held) {
    is_alike_until(held.now, held.breaks, @agent.pinned, @breaks)
  }

// Whether the breaks that start before `time` are just those that were handed out, and pinned ones.
pub spec fn is_alike_until(time: Int, handed: [Span], pinned: [Span], breaks: [Span]) -> Bool {
  every rest in handed { rest.start >= time or breaks.has(rest) }
    and every rest in breaks { rest.start >= time or handed.has(rest) or pinned.has(rest) }
}

// Returns none if `breaks` would break a rule.
pub fn Card.checked(
  agent: Agent,
  old_breaks: [Span],
  breaks: [Span],
  max_stretch: Int,
  held: Held? = none,
) -> Card? {
  claim if result is some(card) {
    card.agent == agent
      and card.old_breaks == old_breaks
      and card.breaks == breaks
      and card.max_stretch == max_stretch
      and card.held == held
  }

  // No day that keeps the rules is turned down.
  claim if keeps_rules(agent, old_breaks, breaks, max_stretch)
      and (held is not some(was) or is_alike_until(was.now, was.breaks, agent.pinned, breaks)) {
    result is not none
  }

  if not fits(agent, breaks) or total_minutes(breaks) != total_minutes(old_breaks) { return none }
  if longest_stretch(agent.shift, breaks) > max_stretch { return none }
  if held is some(was) and was.is_past_changed_by(breaks, agent.pinned) { return none }
  Card { agent, old_breaks, breaks, max_stretch, held }
}

fn Held.is_past_changed_by(self, breaks: [Span], pinned: [Span]) -> Bool {
  @breaks.any(rest => rest.start < @now and not breaks.has(rest))
    or breaks.any(rest => rest.start < @now and not @breaks.has(rest) and not pinned.has(rest))
}

pub spec fn keeps_rules(
  agent: Agent,
  old_breaks: [Span],
  breaks: [Span],
  max_stretch: Int,
) -> Bool {
  every rest in breaks {
    agent.shift.start <= rest.start and rest.end <= agent.shift.end
  }
    and every i in 1..breaks.size { breaks[i - 1].end <= breaks[i].start }
    and breaks.sum(rest => rest.end - rest.start) == old_breaks.sum(rest => rest.end - rest.start)
    and every pin in agent.pinned { breaks.has(pin) }
    and every i in 0..=breaks.size { stretch_before(agent.shift, breaks, i) <= max_stretch }
}

// The breaks that planning starts from.
pub fn starting_breaks(old_breaks: [Span], held: Held?) -> List<Span> {
  if held is some(handed) { handed.breaks } else { old_breaks }
}

// The breaks that the report calls old.
pub fn Card.replaced_breaks(self) -> List<Span> {
  claim result == (@held?.breaks else @old_breaks)

  starting_breaks(@old_breaks, @held)
}

// Whether the breaks are in order, inside the shift, and include the pinned ones.
pub fn fits(agent: Agent, breaks: [Span]) -> Bool {
  breaks.all(rest => agent.shift.encloses(rest))
    and every i in 1..breaks.size { breaks[i - 1].end <= breaks[i].start }
    and agent.pinned.all(pin => breaks.has(pin))
}

pub fn total_minutes(breaks: [Span]) -> Int { breaks.sum(rest => rest.end - rest.start) }

pub fn longest_stretch(shift: Span, breaks: [Span]) -> Int {
  claim every i in 0..=breaks.size { stretch_before(shift, breaks, i) <= result }
  claim result == 0 or any i in 0..=breaks.size { stretch_before(shift, breaks, i) == result }

  var longest = 0
  for i in 0..=breaks.size { longest = max(longest, stretch_before(shift, breaks, i)) }
  longest
}

// The minutes of work before break `i`, or after the last break if `i` is their number.
fn stretch_before(shift: Span, breaks: [Span], i: Int) -> Int {
  require 0 <= i <= breaks.size

  from: Int = if i == 0 { shift.start } else { breaks[i - 1].end }
  to: Int = if i == breaks.size { shift.end } else { breaks[i].start }
  to - from
}

// Wherever in the shift an agent starts counting, a break comes before the limit has passed.
pub proof fn nobody_is_overworked(card: Card, from: Int) {
  require card.max_stretch >= 0
  require card.agent.shift.start <= from and from + card.max_stretch < card.agent.shift.end
  claim any rest in card.breaks { from < rest.end and rest.start <= from + card.max_stretch }

  spec next = card.breaks.find_where(rest => from < rest.end) else card.breaks.size
  prove stretch_before(card.agent.shift, card.breaks, next) <= card.max_stretch
}
