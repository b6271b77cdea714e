// Why the search finds a day whenever there is one. Each card is a way to finish from the start of
// the shift, and the search always holds a path that can still be finished, until it finishes one.
part of search

// The part of a search that decides which days are allowed.
spec data Task {
  shift: Span,
  fixed: List<Span>,
  pieces: List<Piece>,
  earliest: Int,
  max_stretch: Int,
}

spec fn Search.task(self) -> Task {
  Task {
    shift: @shift,
    fixed: @fixed,
    pieces: @pieces,
    earliest: @earliest,
    max_stretch: @policy.max_stretch,
  }
}

spec fn fixed_after(task: Task, resumed: Int) -> Span? {
  task.fixed.first_where(fixed => fixed.start >= resumed)
}

// Whether an agent who resumes work, with this many pieces taken, can get to the end of the shift.
spec fn can_finish(task: Task, resumed: Int, taken: Int) -> Bool {
  opaque

  decreases (max(task.shift.end - resumed, 0), 2)

  resumed <= task.shift.end and (is_done(task, resumed, taken) or can_go_on(task, resumed, taken))
}

spec fn is_done(task: Task, resumed: Int, taken: Int) -> Bool {
  taken >= task.pieces.size
    and fixed_after(task, resumed) is none
    and task.shift.end - resumed <= task.max_stretch
}

spec fn can_go_on(task: Task, resumed: Int, taken: Int) -> Bool {
  decreases (max(task.shift.end - resumed, 0), 1)

  fixed_works(task, resumed, taken) or any upto in taken + 1..=task.pieces.size {
    any start in resumed..=resumed + task.max_stretch {
      break_works(task, resumed, taken, upto, start)
    }
  }
}

spec fn fixed_works(task: Task, resumed: Int, taken: Int) -> Bool {
  decreases (max(task.shift.end - resumed, 0), 0)

  fixed_after(task, resumed) is some(fixed)
    and resumed < fixed.end <= task.shift.end
    and fixed.start <= resumed + task.max_stretch
    and can_finish(task, fixed.end, taken)
}

// Whether the day can be finished by next taking the pieces before `upto` as one break, at `start`.
spec fn break_works(task: Task, resumed: Int, taken: Int, upto: Int, start: Int) -> Bool {
  decreases (max(task.shift.end - resumed, 0), 0)

  if not is_one_break(task.pieces, taken, upto) { return false }
  end = start + task.pieces[taken..upto].sum(piece => piece.minutes)
  resumed < end <= task.shift.end
    and task.earliest <= start <= resumed + task.max_stretch
    and (fixed_after(task, resumed) is not some(fixed) or end <= fixed.start)
    and can_finish(task, end, upto)
}

spec fn is_one_break(pieces: [Piece], taken: Int, upto: Int) -> Bool {
  0 <= taken < upto <= pieces.size and every i in taken..upto - 1 { not pieces[i].ends_break }
}

// Whether some path that resumes work at `from` or later can be finished.
spec fn has_hope(task: Task, paths: [List<Path>], from: Int) -> Bool {
  any at in 0..paths.size {
    task.shift.start + at >= from and any path in paths[at] {
      can_finish(task, task.shift.start + at, path.progress.pieces_taken)
    }
  }
}

// The same, while only the paths of `here` from `index` on are left of those that end at `resumed`.
spec fn Search.has_hope_from(self, resumed: Int, here: [Path], index: Int) -> Bool {
  has_hope(@task(), @paths, resumed + 1) or any at, path in here {
    at >= index and can_finish(@task(), resumed, path.progress.pieces_taken)
  }
}

// Whether there's hope, or else nothing works that comes before ending a break with piece `i` and
// starting it at `start`.
spec fn Search.has_tried(self, resumed: Int, taken: Int, i: Int, start: Int) -> Bool {
  task = @task()
  if @grid != 1 or has_hope(task, @paths, resumed + 1) { return true }
  not fixed_works(task, resumed, taken)
    and every upto in taken + 1..=i {
      every other in resumed..=resumed + task.max_stretch {
        not break_works(task, resumed, taken, upto, other)
      }
    }
    and every other in resumed..start { not break_works(task, resumed, taken, i + 1, other) }
}

spec fn Search.has_task_of(self, other: Search) -> Bool {
  @task() == other.task() and @grid == other.grid and @paths.size == other.paths.size
}

// The paths that end at `resumed` are as they were, and no hope among the later ones was lost.
spec fn Search.only_grew_after(self, before: Search, resumed: Int) -> Bool {
  @has_task_of(before)
    and @paths.get(resumed - @shift.start) == before.paths.get(resumed - @shift.start)
    and (has_hope(@task(), @paths, resumed + 1) or not has_hope(@task(), before.paths, resumed + 1))
}

// The pieces of breaks that have these lengths.
spec fn cut_up(lengths: [Int]) -> [Piece] {
  decreases (lengths.size, max(lengths.first() else 0, 0))

  length = lengths.first() else return []
  if length >= 30 {
    [Piece { minutes: 15, ends_break: false }] + cut_up([length - 15] + lengths[1..])
  } else {
    [Piece { minutes: max(length, 0), ends_break: true }] + cut_up(lengths[1..])
  }
}

spec fn pieces_in(minutes: Int) -> Int { max(minutes / 15, 1) }

// A break that keeps the lengths is a run of whole pieces.
proof fn a_break_is_pieces(pieces: [Piece], taken: Int, lengths: [Int], minutes: Int) {
  require 0 <= taken <= pieces.size and pieces[taken..] == cut_up(lengths)
  require minutes > 0 and can_take(lengths, minutes)
  decreases minutes
  claim is_one_break(pieces, taken, taken + pieces_in(minutes))
    and pieces[taken..taken + pieces_in(minutes)].sum(piece => piece.minutes) == minutes
    and pieces[taken + pieces_in(minutes)..] == cut_up(left_after(lengths, minutes))

  if minutes >= 30 {
    spec shorter = [lengths[0] - 15] + lengths[1..]
    a_break_is_pieces(pieces, taken + 1, shorter, minutes - 15)
  }
}

spec fn resumes(card: Card, next: Int) -> Int {
  if 0 < next <= card.breaks.size { card.breaks[next - 1].end } else { card.agent.shift.start }
}

proof fn in_order(spans: [Span]) {
  require every i in 1..spans.size { spans[i - 1].end <= spans[i].start }
  claim every j in 0..spans.size {
    every i in 0..j { spans[i].end <= spans[j].start }
  }
}

// The task's fixed breaks are some of the card's breaks, in order, and none of the others is too
// early.
spec fn is_task_of(task: Task, card: Card) -> Bool {
  task.shift == card.agent.shift
    and task.max_stretch == card.max_stretch
    and every i in 1..task.fixed.size { task.fixed[i - 1].start <= task.fixed[i].start }
    and every fixed in task.fixed { card.breaks.has(fixed) }
    and every rest in card.breaks { rest.start >= task.earliest or task.fixed.has(rest) }
}

// The card's breaks from `next` on are a way to finish.
proof fn a_card_finishes(card: Card, task: Task, next: Int, taken: Int, lengths: [Int]) {
  require is_task_of(task, card)
  require 0 <= next <= card.breaks.size and keeps_lengths(card.breaks[next..], task.fixed, lengths)
  require 0 <= taken <= task.pieces.size and task.pieces[taken..] == cut_up(lengths)
  decreases card.breaks.size - next
  claim can_finish(task, resumes(card, next), taken)

  spec resumed = resumes(card, next)
  the_next_fixed(card, task, next)
  if next < card.breaks.size {
    spec rest = card.breaks[next]
    spec minutes = rest.end - rest.start
    if task.fixed.has(rest) {
      a_card_finishes(card, task, next + 1, taken, lengths)
    } else {
      a_break_is_pieces(task.pieces, taken, lengths, minutes)
      a_card_finishes(
        card,
        task,
        next + 1,
        taken + pieces_in(minutes),
        left_after(lengths, minutes),
      )
      prove break_works(task, resumed, taken, taken + pieces_in(minutes), rest.start)
    }
  }
}

// The next fixed break is the card's next break, or else comes after it.
proof fn the_next_fixed(card: Card, task: Task, next: Int) {
  require is_task_of(task, card) and 0 <= next <= card.breaks.size
  claim if next == card.breaks.size {
    fixed_after(task, resumes(card, next)) is none
  } else if task.fixed.has(card.breaks[next]) {
    fixed_after(task, resumes(card, next)) == card.breaks[next]
  } else {
    fixed_after(task, resumes(card, next)) is not some(fixed)
      or card.breaks[next].end <= fixed.start
  }
}

proof fn a_day_can_be_finished(member: Member, left: Remainder, task: Task) {
  require task.shift == member.agent.shift and task.fixed == left.fixed
  require task.pieces == cut_up(left.lengths) and task.earliest == left.earliest
  claim if left.is_of(member) and has_day(member, task.max_stretch) {
    can_finish(task, task.shift.start, 0)
  }

  prove every card: Card {
    if left.is_of(member) and is_day_for(card, member, task.max_stretch) {
      can_finish(task, task.shift.start, 0)
    }
  } by {
    any_order_of_fixed(card.breaks, member.agent.pinned + kept_by(member), left.fixed, left.lengths)
    a_card_finishes(card, task, 0, 0, left.lengths)
  }
}

proof fn any_order_of_fixed(breaks: [Span], fixed: [Span], reordered: [Span], lengths: [Int]) {
  require every rest: Span { fixed.has(rest) == reordered.has(rest) }
  claim keeps_lengths(breaks, fixed, lengths) == keeps_lengths(breaks, reordered, lengths)

  if breaks.first() is some(rest) {
    any_order_of_fixed(breaks[1..], fixed, reordered, lengths)
    any_order_of_fixed(breaks[1..], fixed, reordered, left_after(lengths, rest.end - rest.start))
  }
}

// A card has both the pinned and the kept breaks, so they can't overlap.
pub proof fn a_day_has_no_clash(member: Member, max_stretch: Int) {
  claim if has_day(member, max_stretch) { not remainder.has_clash(member, kept_by(member)) }

  prove every card: Card {
    if is_day_for(card, member, max_stretch) { not remainder.has_clash(member, kept_by(member)) }
  } by {
    in_order(card.breaks)
  }
}

// In particular, an agent whose old breaks keep the rules has a day, and so is never left out
// of a first plan.
pub proof fn a_legal_old_day_will_do(member: Member, card: Card) {
  require card.agent == member.agent and card.breaks == member.old_breaks
  require member.held is none and card.held is none
  claim has_day(member, card.max_stretch)

  breaks_keep_their_lengths(card.breaks, member.agent.pinned)
}

proof fn breaks_keep_their_lengths(breaks: [Span], pinned: [Span]) {
  claim keeps_lengths(breaks, pinned, lengths_of(breaks.filter(rest => not pinned.has(rest))))

  if not breaks.is_empty() { breaks_keep_their_lengths(breaks[1..], pinned) }
}
