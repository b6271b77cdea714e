// Finds one agent's cheapest whole day, by dynamic programming over the times when work resumes.
// The breaks that aren't fixed keep their order, so lunch stays between the short ones.
part proofs/search

import ./card { Card, is_alike_until }
import ./center { Member }
import ./clock { Minute, Span }
import ./cost { Cost, Policy, Prices }
import ./cutting
import ./prayer { PrayerTime }
import ./remainder { Remainder, kept_by, lengths_left, lengths_of }

// A break that can move is made of pieces, which are usually taken together.
data Piece { minutes: Int, ends_break: Bool }

// The cheapest known way through the start of a shift. Two paths that resume work at the same time
// with the same `progress` have the same choices ahead, so only the cheaper one is kept.
data Path { progress: Progress = Progress {}, cost: Cost = Cost {}, last: Step? = none }

data Progress { pieces_taken: Size = 0, prayers_settled: Size = 0 }

// A break, and the path that led to it.
data Step { rest: Span, from: PathId }

// Where to find a path among a search's paths.
data PathId { resumed: Minute, index: Size }

type Search {
  shift: Span,
  fixed: [Span],
  pieces: List<Piece>,
  earliest: Int,
  prayers: List<PrayerTime>,
  policy: Policy,
  prices: read Prices,
  grid: Int,
  paths: List<List<Path>>,  // by the minute of the shift at which they resume work
}
  claim @grid > 0

  // Each path leads back to an earlier minute.
  claim every at, rivals in @paths {
    every path in rivals {
      if path.last is some(step) { step.from.resumed < @shift.start + at }
    }
  }

// Whether any new day could be made for the member, with breaks at any minutes.
pub spec fn has_day(member: Member, max_stretch: Int) -> Bool {
  any card: Card { is_day_for(card, member, max_stretch) }
}

pub spec fn is_day_for(card: Card, member: Member, max_stretch: Int) -> Bool {
  card.agent == member.agent
    and card.max_stretch == max_stretch
    and card.held == member.held
    and keeps_notice(card)
    and remainder.minutes_left(member, kept_by(member)) >= 0
    and keeps_lengths(
      card.breaks,
      member.agent.pinned + kept_by(member),
      lengths_left(member, kept_by(member)),
    )
}

pub spec fn keeps_notice(card: Card) -> Bool {
  card.held is not some(held)
    or is_alike_until(held.now + held.notice, held.breaks, card.agent.pinned, card.breaks)
}

// Whether the breaks that aren't fixed have these lengths in this order, though one may be cut at
// multiples of 15 minutes into pieces of at least 15.
pub spec fn keeps_lengths(breaks: [Span], fixed: [Span], lengths: [Int]) -> Bool {
  rest = breaks.first() else return lengths.is_empty()
  if fixed.has(rest) { return keeps_lengths(breaks[1..], fixed, lengths) }
  minutes = rest.end - rest.start
  can_take(lengths, minutes) and keeps_lengths(breaks[1..], fixed, left_after(lengths, minutes))
}

pub spec fn can_take(lengths: [Int], minutes: Int) -> Bool {
  lengths.first() is some(length)
    and (minutes == length or (minutes % 15 == 0 and length - minutes >= 15))
}

pub spec fn left_after(lengths: [Int], minutes: Int) -> [Int] {
  length = lengths.first() else return []
  if minutes == length { lengths[1..] } else { [length - minutes] + lengths[1..] }
}

// Returns the breaks of the cheapest day, or none if there's no legal day.
// Those that aren't fixed start at a multiple of `grid` minutes.
pub fn best_day(
  member: Member,
  left: Remainder,
  policy: Policy,
  prices: Prices,
  grid: Int,
) -> List<Span>? {
  require grid > 0
  claim if grid == 1 and left.is_of(member) and has_day(member, policy.max_stretch) {
    result is not none
  }

  agent = member.agent
  var search = Search {
    shift: agent.shift,
    fixed: left.fixed,
    pieces: pieces_of(left.lengths),
    earliest: left.earliest,
    prayers: agent.prayers.filter(
      time => prayer.needs_break(agent.shift, time, policy.prayer_wait)
    ),
    policy,
    prices,
    grid,
    paths: List.filled(agent.shift.minutes() + 1, List<Path>()),
  }

  search.paths[0].push(Path {})

  spec fresh = search
  spec is_possible = grid == 1 and left.is_of(member) and has_day(member, policy.max_stretch)
  proof a_day_can_be_finished(member, left, search.task())

  var best: (Cost, PathId)? = none
  for resumed in agent.shift.start..agent.shift.end + 1 {
    invariant if is_possible and best is none { has_hope(search.task(), search.paths, resumed) }

    spec here = search.paths[resumed - agent.shift.start]
    for index in 0..search.paths[resumed - agent.shift.start].size {
      invariant search.has_task_of(fresh) and search.paths[resumed - agent.shift.start] == here
      invariant if is_possible and best is none { search.has_hope_from(resumed, here, index) }

      id = PathId { resumed, index }
      search.try_next_breaks(id)
      cost = search.cost_to_finish(id) else continue
      if best is not some((lowest, _)) or cost < lowest { best = (cost, id) }
    }
  }

  (_, id) = try best
  search.breaks_before(id)
}

fn pieces_of(lengths: [Int]) -> List<Piece> {
  require lengths.all(length => length > 0)
  claim result == cut_up(lengths)

  var pieces = List<Piece>()
  for at, length in lengths {
    invariant pieces + cut_up(lengths[at..]) == cut_up(lengths)

    var left = length
    while cutting.first_piece(left) < left {
      invariant left > 0
      invariant pieces + cut_up([left] + lengths[at + 1..]) == cut_up(lengths)

      minutes = cutting.first_piece(left)
      pieces.push(Piece { minutes, ends_break: false })
      left -= minutes
    }

    pieces.push(Piece { minutes: left, ends_break: true })
  }

  pieces
}

fn Search.path_at(self, id: PathId) -> Path { @paths[id.resumed - @shift.start][id.index] }

fn Search.next_fixed(self, resumed: Minute) -> Span? {
  @fixed.first_where(rest => rest.start >= resumed)
}

// Extends a path by each break that could come next: the next fixed one, or some pieces before it.
fn Search.try_next_breaks(edit self, from: PathId) {
  claim @only_grew_after(old self, from.resumed)
  claim if @grid == 1 and can_go_on(@task(), from.resumed, @path_at(from).progress.pieces_taken) {
    has_hope(@task(), @paths, from.resumed + 1)
  }

  latest_start = from.resumed + @policy.max_stretch
  before = @path_at(from)
  taken = before.progress.pieces_taken
  var latest_end = @shift.end
  if @next_fixed(from.resumed) is some(fixed) {
    latest_end = fixed.start
    if fixed.start <= latest_start { @extend(from, before, fixed, pieces_taken: taken, splits: 0) }
  }

  var minutes = 0
  for i in taken..@pieces.size {
    invariant @only_grew_after(old self, from.resumed)
    invariant i > @pieces.size or minutes == @pieces[taken..i].sum(piece => piece.minutes)

    // The pieces so far are one break.
    invariant every earlier in taken..i { not @pieces[earlier].ends_break }

    // Every shorter break has been tried at every start.
    invariant @has_tried(from.resumed, taken, i, from.resumed)

    piece = @pieces[i]
    minutes += piece.minutes
    splits = if piece.ends_break { 0 } else { 1 }
    var start = max(from.resumed, @earliest).round_up(@grid)
    while start <= latest_start and start + minutes <= latest_end {
      invariant @has_tried(from.resumed, taken, i, start)

      @extend(from, before, Span { start, end: start + minutes }, pieces_taken: i + 1, splits)
      start += @grid
    }

    if piece.ends_break { break }
  }
}

// `before` is the path at `from`. Looking it up here, for each break, makes the search slower.
fn Search.extend(
  edit self,
  from: PathId,
  before: Path,
  rest: Span,
  pieces_taken: Size,
  splits: Int,
) {
  proved require from.resumed <= rest.start
  claim @only_grew_after(old self, from.resumed)
  claim if can_finish(@task(), rest.end, pieces_taken) {
    has_hope(@task(), @paths, from.resumed + 1)
  }

  var cost = before.cost, prayers_settled = before.progress.prayers_settled
  cost.splits += splits
  cost.crowding += @policy.crowding(rest.start - from.resumed)
  @prices.charge(edit cost, from.resumed, rest)

  // A prayer is settled once a break honors it, or once no later break could.
  while @prayers.get(prayers_settled) is some(time) {
    if not prayer.is_honored_by(rest, time, @policy.prayer_wait) {
      if time + @policy.prayer_wait >= rest.end { break }
      cost.missed_prayers += 1
    }

    prayers_settled += 1
  }

  progress = Progress { pieces_taken, prayers_settled }
  path = Path { progress, cost, last: Step { rest, from } }
  edit rivals = @paths[rest.end - @shift.start]
  match rivals.find_where(rival => rival.progress == progress) {
    some(at) => if cost < rivals[at].cost { rivals[at] = path }
    none => rivals.push(path)
  }
}

// The whole day's cost if the agent works from here to the end, or none if that's not allowed.
fn Search.cost_to_finish(self, from: PathId) -> Cost? {
  claim (result is not none) == is_done(@task(), from.resumed, @path_at(from).progress.pieces_taken)

  path = @path_at(from)
  worked = @shift.end - from.resumed
  has_breaks_left =
    path.progress.pieces_taken < @pieces.size or @next_fixed(from.resumed) is not none
  if has_breaks_left or worked > @policy.max_stretch { return none }

  var cost = path.cost
  cost.missed_prayers += @prayers.size - path.progress.prayers_settled
  cost.crowding += @policy.crowding(worked)
  @prices.charge_last_stretch(edit cost, from.resumed)
  cost
}

fn Search.breaks_before(self, end: PathId) -> List<Span> {
  var breaks = List<Span>(), id = end
  while @path_at(id).last is some(step) {
    decreases id.resumed

    breaks.push(step.rest)
    id = step.from
  }

  breaks.reversed()
}
