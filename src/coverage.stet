// The floor through the whole day, kept up to date as agents' days are taken out and put back.
import ./center { Center }
import ./clock { Minute, Span, TimeOfDay, minutes_per_day, minutes_per_quarter }
import ./floor { Floor, Team }

// A run of minutes in which nothing changes. It lasts until the next one starts.
data Period { start: TimeOfDay, floor: Floor }

// The periods begin as quarter hours, and are cut wherever a shift or a break starts or ends.
pub type Coverage { periods: List<Period> }

pub fn Coverage.empty(center: Center) -> Coverage {
  var periods = List<Period>()
  for start in 0..minutes_per_day by minutes_per_quarter {
    periods.push(Period { start, floor: center.empty_floor(start) })
  }

  Coverage { periods }
}

pub fn Coverage.add_day(edit self, team: Team, shift: Span, breaks: [Span]) {
  for stretch in stretches(shift, breaks) {
    for i in @periods_in(stretch) { @periods[i].floor.add(team) }
  }
}

pub fn Coverage.remove_day(edit self, team: Team, shift: Span, breaks: [Span]) {
  for stretch in stretches(shift, breaks) {
    for i in @periods_in(stretch) { @periods[i].floor.remove(team) }
  }
}

// For each minute of the shift, the largest gap that one more member of the team could narrow.
pub fn Coverage.gaps_for(edit self, team: Team, shift: Span) -> List<Int> {
  var gaps = List<Int>()
  for i in @periods_in(shift) {
    gaps.grow_by(@minutes_in(i), @periods[i].floor.gap_for(team))
  }

  gaps
}

// The floor's shortage and its unevenness, each summed over the minutes of the day.
pub fn Coverage.totals(self) -> (Int, i128) {
  var shortage = 0, unevenness: i128 = 0
  for i, period in @periods {
    shortage += period.floor.shortage() * @minutes_in(i)
    unevenness += period.floor.unevenness() * @minutes_in(i)
  }

  (shortage, unevenness)
}

fn Coverage.minutes_in(self, i: Size) -> Int {
  end: Int = if i + 1 < @periods.size { @periods[i + 1].start } else { minutes_per_day }
  end - @periods[i].start
}

fn stretches(shift: Span, breaks: [Span]) -> List<Span> {
  var found = List<Span>(), start = shift.start
  for rest in breaks {
    if start < rest.start { found.push(Span { start, end: rest.start }) }
    start = rest.end
  }

  if start < shift.end { found.push(Span { start, end: shift.end }) }
  found
}

// Returns the positions of the periods that make up the span, going round at midnight.
fn Coverage.periods_in(edit self, span: Span) -> List<Size> {
  require span.minutes() < minutes_per_day

  // A cut moves the later periods along, so the end's position is only known after both.
  _ = @cut_at(span.end)
  first = @cut_at(span.start)
  end = @cut_at(span.end)
  List.filled_by((end - first).floor_mod(@periods.size), at => Size((first + at) % @periods.size))
}

// Makes sure that a period starts at this minute, and returns its position.
fn Coverage.cut_at(edit self, minute: Minute) -> Size {
  start = clock.time_of_day(minute)
  later = @periods.partition_point(period => period.start <= start)
  if @periods[later - 1].start == start { return later - 1 }
  @periods.insert(later, Period { start, floor: @periods[later - 1].floor })
  later
}
