// Finds which of the breaks in a notice are kept, when the notice has to give way.
//
// They can't be tried one at a time, since each one that's kept changes the lengths that are left
// for the whole day, even before it. Nor can every set be tried, since a card may have dozens. But
// only their total matters to those lengths, so for each total, this walks the shift from one break
// that's kept to the next.
import ./card { total_minutes }
import ./clock { Minute, Span }
import ./cutting
import ./remainder { Remainder }

// A break is usually kept by having its minutes come off the front. It can also be kept by being
// just what the old module's order has next, and some days are only legal that way.
pub data Kept { breaks: List<Span> = [], off_the_front: List<Span> = [] }

// A sooner break outranks any number of later ones.
fn best_of(found: [Kept]) -> Kept? {
  found.max_by(
    each => (each.breaks.map(rest => -rest.start), each.off_the_front.map(rest => -rest.start))
  )
}

// How far the walk has come.
data Place {
  passed: Size,  // how many of the stops are behind
  used: Size,    // the minutes that are off the front of the lengths, or were placed from them
  owed: Size,    // those that are off the front, and still need breaks to be kept
}

type Walk {
  shift: Span,
  left: read Remainder,
  max_stretch: Int,
  stops: List<Span>,       // the fixed breaks and those that may be kept, in order
  minutes_to_use: Size,    // of all the lengths together
  next_length: List<Int>,  // of the next break to place, by the minutes that are used
  known: Map<Place, Kept?> = Map(),
}

// Soonest first, each break of `in_notice` is kept if any legal day has it and those already kept.
// `left` is what would be left with no notice. None is kept if there's no legal day.
pub fn breaks_to_keep(shift: Span, left: Remainder, in_notice: [Span], max_stretch: Int) -> Kept {
  possible = in_notice.filter(rest => not left.fixed.any(fixed => fixed.overlaps(rest)))
  var walk = Walk {
    shift,
    left,
    max_stretch,
    stops: (left.fixed + possible).sorted_by(rest => rest.start),
    minutes_to_use: left.lengths.sum(),
    next_length: left.lengths.flat_map(length => List.filled_by(length, used => length - used)),
  }

  var found = List<Kept>()
  for total in 0..=min(total_minutes(possible), walk.minutes_to_use) {
    if walk.best_from(Place { passed: 0, used: total, owed: total }) is some(kept) {
      found.push(kept)
    }
  }

  best_of(found) else Kept {}
}

// The best of the breaks ahead that can be kept, or none if the day can't be finished from here.
fn Walk.best_from(edit self, place: Place) -> Kept? {
  decreases (@stops.size - place.passed, 0)

  if @known.get(place) is some(best) { return best }

  resumed = if place.passed == 0 { @shift.start } else { @stops[place.passed - 1].end }
  var found = List<Kept>()
  for next in place.passed..=@stops.size {
    if next == @stops.size {
      can_finish = @ways_to_cross(resumed, @shift.end, place.used).has(@minutes_to_use)
      if can_finish and place.owed == 0 { found.push(Kept {}) }
      break
    }

    stop = @stops[next]
    for used in @ways_to_cross(resumed, stop.start, place.used) {
      found += @ways_to_take(stop, Place { passed: next + 1, used, owed: place.owed })
    }

    if not found.is_empty() or @left.fixed.has(stop) { break }
  }

  best = best_of(found)
  @known[place] = best
  best
}

// `place` is just past the stop, but doesn't count its minutes yet.
fn Walk.ways_to_take(edit self, stop: Span, place: Place) -> List<Kept> {
  decreases (@stops.size - place.passed, 1)

  var found = List<Kept>()
  if @left.fixed.has(stop) {
    if @best_from(place) is some(later) { found.push(later) }
    return found
  }

  minutes = stop.minutes()
  if minutes <= place.owed
      and @best_from(Place { ..place, owed: place.owed - minutes }) is some(later) {
    found.push(Kept { breaks: [stop] + later.breaks, off_the_front: [stop] + later.off_the_front })
  }

  is_in_turn = @next_length.get(place.used) is some(length)
    and (minutes == length or cutting.can_cut(length, minutes))
  if is_in_turn and @best_from(Place { ..place, used: place.used + minutes }) is some(later) {
    found.push(Kept { ..later, breaks: [stop] + later.breaks })
  }

  found
}

// The minutes that may be used by `until`, with just new breaks from `resumed` to then. They're cut
// as finely as they may be, since the pieces can be put side by side.
fn Walk.ways_to_cross(self, resumed: Minute, until: Minute, used: Size) -> List<Size> {
  var ways = List<Size>(), placed = 0
  if until - resumed <= @max_stretch { ways.push(used) }

  earliest = max(resumed, @left.earliest)
  if earliest - resumed > @max_stretch { return ways }

  for pieces in 1..=@minutes_to_use {
    length = @next_length.get(used + placed) else break
    placed += cutting.first_piece(length)
    if earliest + placed > until { break }
    if until - resumed - placed <= (pieces + 1) * @max_stretch { ways.push(used + placed) }
  }

  ways
}
