// The roster and the forecast joined by language, with each agent's breaks from the old module.
import unicode
import ./card { Card, Held }
import ./clock { Minute, Span, minutes_per_quarter, quarters_per_day }
import ./floor { Floor, Queue, Team, Teams }
import ./forecast { Need }
import ./handout { Handout }
import ./old_module { OldModule }
import ./roster { Agent }

pub data Member {
  agent: Agent,
  queues: List<Queue>,
  team: Team,
  old_breaks: List<Span>,
  held: Held? = none,
}

pub fn Member.taken(self) -> List<Span> {
  held = @held else return []
  held.breaks.filter(rest => rest.start < held.now)
}

// The rules on order and cuts aren't part of this. They're for new days, and the search keeps them.
pub fn Member.is_legal(self, breaks: [Span], max_stretch: Int) -> Bool {
  Card.checked(@agent, @old_breaks, breaks, max_stretch, @held) is not none
}

pub fn Member.notice_end(self) -> Int { @held?.notice_end() else 0 }

pub fn Member.without_notice(self) -> Member {
  Member { ..self, held: @held.map(held => Held { ..held, notice: 0 }) }
}

// The breaks on the card that are taken, or that start during the notice.
pub fn Member.kept(self) -> List<Span> {
  held = @held else return []
  held.breaks.filter(rest => rest.start < held.notice_end())
}

// A card in hand only has to keep the rules of every card. Its order and lengths don't matter.
pub spec fn holds_legal_card(member: Member, max_stretch: Int) -> Bool {
  member.held is some(held)
    and card.keeps_rules(member.agent, member.old_breaks, held.breaks, max_stretch)
}

pub data Center {
  forecast: List<Need>,
  languages: List<Text>,   // by queue
  needs: List<List<Int>>,  // by quarter hour, and then by queue
  members: List<Member>,
  teams: Frozen<Teams>,
}

pub data NoOldBreaks { agent: Text, reason: Text }

pub fn Center.new(agents: [Agent], forecast: [Need], handout: Handout? = none) -> Center {
  // Everyone on the roster is a member once, with their own shift and the old module's breaks for
  // it.
  claim if succeeds { result.members.map(member => member.agent) == agents }
  claim if succeeds {
    every member in result.members {
      any OldModule.fixed_breaks(shift, pinned) returned breaks {
        shift == member.agent.shift
          and pinned == member.agent.pinned
          and breaks == member.old_breaks
      }
    }
  }

  // In a replan, each holds their own card.
  claim if succeeds {
    every member in result.members {
      member.held == handout.map(given => given.held_by(member.agent))
    }
  }

  var old_days = List<(Agent, List<Span>, Held?)>()
  for agent in agents {
    old_days.push((agent, old_breaks(agent), handout.map(given => given.held_by(agent))))
  }

  assemble(old_days, forecast)
}

// Returns the center of a roster that has only these members' rows. The order of the queues and the
// teams decides ties, so they're numbered afresh.
pub fn Center.with_only(self, members: [Member]) -> Center {
  assemble(members.map(member => (member.agent, member.old_breaks, member.held)), @forecast)
}

fn assemble(old_days: [(Agent, List<Span>, Held?)], forecast: [Need]) -> Center {
  claim result.members.size == old_days.size and every i, member in result.members {
    member.agent == old_days[i].0
      and member.old_breaks == old_days[i].1
      and member.held == old_days[i].2
  }

  var languages = Languages {}
  for need in forecast { languages.add(need.language) }
  for (agent, _, _) in old_days {
    for language in agent.languages { languages.add(language) }
  }

  var needs = List.filled(quarters_per_day, List.filled(languages.names.size, 0))
  for need in forecast {
    needs[need.quarter][languages.queue(need.language)] = need.agents
  }

  var teams = Teams.new(languages.names.size), members = List<Member>()
  for (agent, breaks, held) in old_days {
    var queues = agent.languages.map(language => languages.queue(language)).sorted()
    queues.dedup()
    members.push(Member { agent, queues, team: teams.enroll(queues), old_breaks: breaks, held })
  }

  Center { forecast, languages: languages.names, needs, members, teams: Frozen.of(teams) }
}

pub fn Center.needs_at(self, minute: Minute) -> [Int] {
  @needs[clock.time_of_day(minute) / minutes_per_quarter]
}

pub fn Center.empty_floor(self, minute: Minute) -> Floor { Floor.new(@teams, @needs_at(minute)) }

// Nothing is known about what Python returns, so it's checked before anything relies on it.
fn old_breaks(agent: Agent) -> List<Span> {
  breaks = OldModule.fixed_breaks(agent.shift, agent.pinned) catch e {
    fail NoOldBreaks { agent: agent.name, reason: e.message }
  }

  if not card.fits(agent, breaks) {
    reason = "its breaks overlap, leave the shift or leave out a pinned one"
    fail NoOldBreaks { agent: agent.name, reason }
  }

  breaks
}

// Gives each language a queue, whatever its case, and keeps its first spelling.
type Languages { names: List<Text> = [], queues: Map<Text, Queue> = Map() }

fn Languages.add(edit self, name: Str) {
  if @queues.get_or_insert(unicode.name_key(name), @names.size) == @names.size { @names.push(name) }
}

fn Languages.queue(self, name: Str) -> Queue {
  @queues.get(unicode.name_key(name)) else panic("every language was added")
}
