import random
import ./model
import ./samples { center_of, small_center, span, steady }

test "a bilingual agent covers one queue, and none on a break" {
  center = center_of(
    ["Mona,Arabic;English,9:00,10:00,,"],
    steady("Arabic", 9, 10, 1) + steady("English", 9, 10, 1),
  )
  short = Shortages(center, [[span(560, 5)]])
  expect short.agent_minutes(0) + short.agent_minutes(1) == 60 + 5
  expect short.worst_in_quarter(0, 540) + short.worst_in_quarter(1, 540) == 1
  expect short.worst_in_quarter(0, 555) + short.worst_in_quarter(1, 555) == 2
}

test "a bilingual agent takes the queue that nobody else can" {
  center = center_of(
    ["Mona,Arabic;English,9:00,10:00,,", "Omar,Arabic,9:00,10:00,,"],
    steady("Arabic", 9, 10, 1) + steady("English", 9, 10, 1),
  )
  expect Shortages(center, [[], []]).agent_minutes(each(0, 1)) == 0
}

test "spare agents don't make up for a language that they don't speak" {
  center =
    center_of(["Mona,Arabic,9:00,10:00,,", "Omar,Arabic,9:00,10:00,,"], steady("French", 9, 10, 1))
  expect Shortages(center, [[], []]).agent_minutes(0) == 60
}

test "a night shift covers the early morning" {
  center = center_of(["Omar,English,22:00,06:00,,"], steady("English", 0, 24, 1))
  short = Shortages(center, [[span(1430, 30)]])
  expect short.agent_minutes(0) == 16 * 60 + 30
  expect [0, 15, 30, 345, 360].map(start => short.worst_in_quarter(0, start)) == [1, 1, 0, 0, 1]
}

test "each language's share of each minute is that of a fairest seating" (seed: u64) {
  var rng = random.new(seed)
  center = small_center(edit rng, size: 1 + rng.below(6))
  days = center.members.map(member => member.old_breaks)
  counted = Shortages(center, days)
  for minute in 1375..1565 {
    time = minute % 1440
    least = model.least_strain(center, days, time)
    seatings = model.every_seating(center.needs[time / 15], model.at_work(center, days, time))
    fairest = seatings.filter(gaps => model.strain(gaps) == least)
    expect fairest.map(gaps => gaps.map(gap => max(gap, 0))).has(counted.by_minute[time])
  }
}
