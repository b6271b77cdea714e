// The roster and the forecast joined by language, with each agent's breaks from the old module.
import unicode
import ./card
import ./clock { Minute, Span, minutes_per_quarter, quarters_per_day }
import ./floor { Floor, Queue, Team, Teams }
import ./forecast { Need }
import ./old_module { OldModule }
import ./roster { Agent }

pub data Member { agent: Agent, queues: List<Queue>, team: Team, old_breaks: List<Span> }

pub data Center {
  languages: List<Text>,   // by queue
  needs: List<List<Int>>,  // by quarter hour, and then by queue
  members: List<Member>,
  teams: Frozen<Teams>,
}

pub data NoOldBreaks { agent: Text, reason: Text }

pub fn Center.new(agents: [Agent], forecast: [Need]) -> Center {
  // Everyone on the roster is a member once, with their own shift and the old module's breaks for
  // it.
  claim if succeeds { result.members.map(member => member.agent) == agents }
  claim if succeeds {
    every member in result.members {
      any OldModule.fixed_breaks(shift, pinned) returned breaks {
        shift == member.agent.shift
          and pinned == member.agent.pinned
          and breaks == member.old_breaks
      }
    }
  }

  var languages = Languages {}
  for need in forecast { languages.add(need.language) }
  for agent in agents {
    for language in agent.languages { languages.add(language) }
  }

  var needs = List.filled(quarters_per_day, List.filled(languages.names.size, 0))
  for need in forecast {
    needs[need.quarter][languages.queue(need.language)] = need.agents
  }

  var teams = Teams.new(languages.names.size), members = List<Member>()
  for agent in agents {
    var queues = agent.languages.map(language => languages.queue(language)).sorted()
    queues.dedup()
    members.push(Member {
      agent,
      queues,
      team: teams.enroll(queues),
      old_breaks: old_breaks(agent),
    })
  }

  Center { languages: languages.names, needs, members, teams: Frozen.of(teams) }
}

pub fn Center.needs_at(self, minute: Minute) -> [Int] {
  @needs[clock.time_of_day(minute) / minutes_per_quarter]
}

pub fn Center.empty_floor(self, minute: Minute) -> Floor { Floor.new(@teams, @needs_at(minute)) }

// Nothing is known about what Python returns, so it's checked before anything relies on it.
fn old_breaks(agent: Agent) -> List<Span> {
  breaks = OldModule.fixed_breaks(agent.shift, agent.pinned) catch e {
    fail NoOldBreaks { agent: agent.name, reason: e.message }
  }

  if not card.fits(agent, breaks) {
    reason = "its breaks overlap, leave the shift or leave out a pinned one"
    fail NoOldBreaks { agent: agent.name, reason }
  }

  breaks
}

// Gives each language a queue, whatever its case, and keeps its first spelling.
type Languages { names: List<Text> = [], queues: Map<Text, Queue> = Map() }

fn Languages.add(edit self, name: Str) {
  if @queues.get_or_insert(unicode.name_key(name), @names.size) == @names.size { @names.push(name) }
}

fn Languages.queue(self, name: Str) -> Queue {
  @queues.get(unicode.name_key(name)) else panic("every language was added")
}
