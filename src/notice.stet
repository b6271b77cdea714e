// How much a day upsets a notice that has to give way.
import ./clock { Minute, Span }

// These compare in order, so losing one break is worse than adding any number. They're narrow so
// that both fit in one word of a Cost, since a larger Cost slows every search.
pub data Upset {
  lost: i32 = 0,    // the breaks to keep that the day doesn't have
  others: i32 = 0,  // the day's other breaks that start before the notice ends
}

pub Upset is Ordered

pub type Notice {
  shift_start: Minute,
  end: Int,
  kept: List<Span>,

  // By minute of the shift, how many of `kept` start before it. This is a table because `charge` is
  // in the search's innermost loop, where a loop of its own makes fine grids up to 40% slower.
  kept_before: List<Size>,
}

// `kept` are the breaks to keep, in order. They start during the notice.
pub fn Notice.new(shift: Span, end: Int, kept: [Span]) -> Notice {
  kept_before = List.filled_by(
    shift.minutes() + 1,
    at => Size(kept.partition_point(rest => rest.start < shift.start + at)),
  )
  Notice { shift_start: shift.start, end, kept, kept_before }
}

// Charges for working from `resumed`, and then taking `rest`.
pub fn Notice.charge(self, edit upset: Upset, resumed: Minute, rest: Span) {
  if resumed >= @end { return }

  // Of the breaks to keep that start in that time, only the last could be `rest` itself.
  (first, next) = (@count_before(resumed), @count_before(rest.end))
  is_kept = first < next and @kept[next - 1] == rest
  if first < next {
    upset.lost += i32(next - first) - if is_kept { 1 } else { 0 }
  }

  if not is_kept and rest.start < @end { upset.others += 1 }
}

// Charges for working from `resumed` to the end of the shift.
pub fn Notice.charge_last_stretch(self, edit upset: Upset, resumed: Minute) {
  upset.lost += i32(@kept.size - @count_before(resumed))
}

fn Notice.count_before(self, minute: Minute) -> Int { @kept_before[minute - @shift_start] }
