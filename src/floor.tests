import ./model { Strain, strain }

const skills: List<List<Queue>> = [[0], [1], [2], [3], [0, 1], [1, 2], [2, 3], [0, 2], [0, 1, 3]]

type Skill = Int where 0 <= it < 9
type Need = Int where 0 <= it <= 3

// Each skill's team has the same number as the skill.
fn empty_floor(needs: [Int]) -> Floor {
  var teams = Teams.new(4)
  for queues in skills { _ = teams.enroll(queues) }
  Floor.new(Frozen.of(teams), needs)
}

test "two bilingual agents move along to cover a third queue, and move back" {
  var floor = empty_floor([1, 1, 1, 0])
  for skill in [4, 5, 0] { floor.add(skill) }
  expect floor.gaps == [0, 0, 0, 0]
  expect floor.into_seats([4, 5, 0]) == [1, 2, 0]

  floor.add(2)
  floor.remove(0)
  expect floor.gaps == [0, 0, 0, 0]
}

test "as agents come and go, no seating is better" (needs: [Need; 4], steps: [(Skill, Bool); 14]) {
  wanted = needs.map(need => Int(need))
  var floor = empty_floor(wanted), present = List<Team>()
  for (skill, leaves) in steps {
    if leaves and not present.is_empty() {
      floor.remove(present.remove(skill % present.size))
    } else {
      gap = floor.gap_for(skill)
      before = strain(floor.gaps)
      floor.add(skill)
      present.push(skill)
      expect before.less(strain(floor.gaps))
        == Strain { shortage: if gap > 0 { 1 } else { 0 }, unevenness: 2 * gap - 1 }
    }

    seatings = model.every_seating(wanted, present.map(team => skills[team]))
    expect seatings.has(floor.gaps)
    found = strain(floor.gaps)
    expect seatings.all(gaps => found.shortage <= strain(gaps).shortage)
    expect seatings.all(gaps => found.unevenness <= strain(gaps).unevenness)
  }
}
