part of shortage

// The harm: however many languages they speak, a group of queues never has more places filled than
// there are agents at work who speak one of them.
pub proof fn nobody_is_counted_twice(
  center: Center,
  breaks: [List<Span>],
  time: Int,
  short: [Int],
  group: [Queue],
) {
  require is_shortage_at(center, breaks, time, short)
  require every at, queue in group { queue < short.size and not group[..at].has(queue) }
  claim group.sum(queue => center.needs[time / 15][queue] - short[queue])
    <= workers(center, breaks, time)
      .count(i => center.members[i].queues.any(queue => group.has(queue)))

  spec working = workers(center, breaks, time)
  spec needs = center.needs[time / 15]
  prove every seats: List<Queue> {
    if is_left_by(center, working, seats, needs, short) {
      group.sum(queue => needs[queue] - short[queue])
        <= working.count(i => center.members[i].queues.any(queue => group.has(queue)))
    }
  } by {
    seats_add_up(seats, group)
    prove group.sum(queue => needs[queue] - short[queue])
      <= group.sum(queue => seats.count(seat => seat == queue))
    prove every n in 0..=seats.size {
      seats[..n].count(seat => group.has(seat))
        <= working[..n].count(i => center.members[i].queues.any(queue => group.has(queue)))
    }
  }
}

proof fn seats_add_up(seats: [Queue], group: [Queue]) {
  require every at, queue in group { not group[..at].has(queue) }
  claim group.sum(queue => seats.count(seat => seat == queue))
    == seats.count(seat => group.has(seat))
}
