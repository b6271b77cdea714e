// Shares out the agents who are on the phones at one moment among the language queues.
//
// A queue's gap is the agents it needs less the agents it has. The floor is kept balanced: no chain
// of moves by bilingual agents could take someone from one queue to another whose gap is larger by
// two or more. That minimizes both the total shortage and the sum of the squared gaps.

// A position in the list of languages.
pub type Queue = Size

// Agents who speak the same languages are interchangeable here, and make up one team.
pub type Team = Size

pub type Teams {
  queues_of: List<List<Queue>> = [],  // by team
  teams_of: List<List<Team>>,         // by queue
}

pub fn Teams.new(queue_count: Size) -> Teams {
  Teams { teams_of: List.filled(queue_count, List<Team>()) }
}

// Returns the team that serves these queues, adding it if it's new.
pub fn Teams.enroll(edit self, queues: [Queue]) -> Team {
  require not queues.is_empty()

  if @queues_of.find_where(known => known == queues) is some(at) { return at }
  team = @queues_of.size
  @queues_of.push(queues)
  for queue in queues { @teams_of[queue].push(team) }
  team
}

pub type Floor {
  teams: Frozen<Teams>,
  gaps: List<Int>,          // by queue
  seated: List<List<Int>>,  // by team, and then by queue
}

pub fn Floor.new(teams: Frozen<Teams>, needs: [Int]) -> Floor {
  Floor {
    teams,
    gaps: needs,
    seated: List.filled(teams.queues_of.size, List.filled(needs.size, 0)),
  }
}

// The largest gap that one more member of the team could narrow.
pub fn Floor.gap_for(self, team: Team) -> Int {
  @gaps[@neediest(@links_from(@teams.queues_of[team], :outward)).queue]
}

pub fn Floor.shortage(self) -> Int { @gaps.sum(gap => max(gap, 0)) }

// The sum of the squared gaps. A need may take 32 bits, so its square may not fit in an Int.
pub fn Floor.unevenness(self) -> i128 { @gaps.sum(gap => i128(gap) * gap) }

pub fn Floor.add(edit self, team: Team) {
  links = @links_from(@teams.queues_of[team], :outward)
  first = @move_along(links, @neediest(links), :outward)
  @seat(team, first, 1)
}

pub fn Floor.remove(edit self, team: Team) {
  vacated = @seat_of(team)
  @seat(team, vacated, -1)

  links = @links_from([vacated], :inward)
  donor = links.min_by(link => @gaps[link.queue]) else panic("a search includes its start")
  if @gaps[donor.queue] + 2 <= @gaps[vacated] { _ = @move_along(links, donor, :inward) }
}

// Returns one queue for each agent, given the teams of exactly those who are on the floor.
pub fn Floor.into_seats(take self, present: [Team]) -> List<Queue> {
  var floor = self, seats = List<Queue>()
  for team in present {
    queue = floor.seat_of(team)
    floor.seat(team, queue, -1)
    seats.push(queue)
  }

  seats
}

fn Floor.seat_of(self, team: Team) -> Queue {
  @seated[team].find_where(count => count > 0) else panic("the team has someone on the floor")
}

fn Floor.seat(edit self, team: Team, queue: Queue, count: Int) {
  @seated[team][queue] += count
  @gaps[queue] -= count
}

// Whether agents would move away from the queues where a search starts, or toward them.
type Direction = outward | inward

// A queue that a search reached. Unless it started there, `via` has the position of the link before
// this one, and a team with a member who can move between the two.
data Link { queue: Queue, via: (Size, Team)? }

// Each link leads back to an earlier one, so no chain goes round in a circle.
spec fn lead_back(links: [Link]) -> Bool {
  every at, link in links {
    if link.via is some((previous, _)) { previous < at }
  }
}

// Searches breadth first for the queues that are joined to `starts` by a chain of moves.
fn Floor.links_from(self, starts: [Queue], direction: Direction) -> List<Link> {
  claim lead_back(result)

  var links = starts.map(queue => Link { queue, via: none }), at: Size = 0
  while at < links.size and links.size < @gaps.size {
    near = links[at].queue
    for team in @teams.teams_of[near] {
      for far in @teams.queues_of[team] {
        source = if direction is :outward { near } else { far }
        if @seated[team][source] > 0 and not links.any(link => link.queue == far) {
          links.push(Link { queue: far, via: (at, team) })
        }
      }
    }

    at += 1
  }

  links
}

fn Floor.neediest(self, links: [Link]) -> Link {
  links.min_by(link => -@gaps[link.queue]) else panic("a search includes its start")
}

// Makes each move of the chain that ends at `last`, and returns the queue where the chain starts.
fn Floor.move_along(edit self, links: [Link], last: Link, direction: Direction) -> Queue {
  proved require lead_back(links)

  outflow = if direction is :outward { 1 } else { -1 }
  var link = last
  while link.via is some((previous, team)) {
    decreases if link.via is some((before, _)) { before + 1 } else { 0 }

    @seat(team, link.queue, outflow)
    link = links[previous]
    @seat(team, link.queue, -outflow)
  }

  link.queue
}
