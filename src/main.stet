// breaks [OPTIONS] ROSTER FORECAST
//
// Moves breaks into the dips in demand, and prints the cards and both plans' shortages.
import cli
import io
import system
import ./center { Center }
import ./clock { Minute, TypedNow }
import ./cost { Policy }
import ./forecast { Need }
import ./handout { Handout }
import ./planner { Plan }
import ./report
import ./roster { Agent }
import ./sheet { Mistake }
import ./slip
import ./warnings

// Moves a contact center's breaks into the dips in demand.
data Options {
  roster: cli.File,           // a CSV of agent, languages, start, end, pinned, prayers
  forecast: cli.File,         // a CSV of time, language, calls, handle_seconds
  max_stretch: Minute = 180,  // the longest that anyone may work without a break
  min_stretch: Minute = 60,   // the least work between breaks, which is only a preference
  prayer_wait: Minute = 30,   // how long after its time a prayer may start
  save: cli.File?,            // also write the cards to this CSV
  cards: cli.File?,           // replan from these cards, a CSV of agent, breaks
  now: TypedNow?,             // the time of the replan, where 26:00 is two the next morning
  notice: Minute?,            // how long from --now breaks are left alone, or 0 if it's not given
}
  where notice is none or cards is not none, "--notice can only be given with --cards",
    (cards is none) == (now is none), "--cards and --now have to be given together"

Options is cli.Cli {
  roster as "ROSTER",
  forecast as "FORECAST",
  max_stretch as "--max-stretch MINUTES",
  min_stretch as "--min-stretch MINUTES",
  prayer_wait as "--prayer-wait MINUTES",
  save as "--save FILE",
  cards as "--cards FILE",
  now as "--now TIME",
  notice as "--notice MINUTES"
}

fn Options.policy(self) -> Policy {
  Policy { max_stretch: @max_stretch, min_stretch: @min_stretch, prayer_wait: @prayer_wait }
}

type Failure = left_out(Text) | bad_input(Text) | lost_output(Text) | not_saved(Text)

// The three files, as they were read. `handed_out` is none in a first plan.
data Inputs { agents: List<Agent>, needs: List<Need>, handed_out: Handout? }

fn run(options: Options) {
  // The limits are the ones that were asked for, and what's printed is the report of that plan.
  claim before planner.make_plan(_, limits) {
    limits.max_stretch == options.max_stretch
      and limits.min_stretch == options.min_stretch
      and limits.prayer_wait == options.prayer_wait
  }

  claim before planner.make_plan(everyone, _) {
    any roster.parse(_) returned listed { everyone.members.map(member => member.agent) == listed }
  }

  claim before report.render(shown, limits, _) {
    any planner.make_plan(_, used) returned planned { planned == shown and used == limits }
  }

  // A replan is planned and reported from the cards that were read, with the time and the notice
  // that were given.
  claim before Center.new(_, _, given) {
    (given is none) == (options.cards is none)
      and if given is some(cards) {
        options.now?.minute == cards.now
          and cards.notice == (options.notice else 0)
          and any handout.parse(_, _) returned entries { entries == cards.entries }
      }
  }

  // A day isn't replanned as if it hadn't begun, when the time could be that of someone's shift.
  claim before Center.new(listed, _, _) {
    if options.now is some(now) and every agent in listed { now.minute < agent.shift.start } {
      every agent in listed {
        not agent.shift.has(now.minute + 1440)
          and not (now.is_bare and agent.shift.has(now.minute + 720))
      }
    }
  }

  claim before report.render(_, _, shown) {
    any Center.new(_, _, given) returned _ { given == shown }
  }

  claim if succeeds or fails Failure.left_out(_) or fails Failure.not_saved(_) {
    any report.render(_, _, _) returned text { io.printed() == text.bytes }
  }

  // A run only succeeds if everyone has a card, and a mistake in the input prints and saves
  // nothing.
  claim if succeeds {
    every planner.make_plan(_, _) returned planned { planned.left_out.is_empty() }
  }

  claim if fails Failure.bad_input(_) { io.printed() == "".bytes and io.save never called }

  refuse_saving_over_input(options)
  inputs = read_inputs(options)
  policy = options.policy()
  plan = planner.make_plan(center_from(inputs), policy)
  print_report(report.render(plan, policy, inputs.handed_out))
  print_warnings(inputs, plan, policy)
  left_out = about_left_out(plan, options)

  // This comes after the report, so that the file never has cards that nobody was shown.
  if options.save is some(file) {
    io.save(file.path(), handout.file_for(inputs.agents, plan.cards, inputs.handed_out)) catch e {
      if left_out is some(message) { Log.line("breaks: {system.unquoted_line(message)}") }
      fail Failure.not_saved("the cards weren't saved: {e.unquoted()}")
    }
  }

  if left_out is some(message) { fail Failure.left_out(message) }
}

fn refuse_saving_over_input(options: Options) {
  file = options.save else return
  if would_replace(file, options.roster) or would_replace(file, options.forecast) {
    fail Failure.bad_input("{file}: --save can't replace the roster or the forecast")
  }
}

// If the file can't be looked at, saving it will fail too, and that's reported in its turn.
fn would_replace(save: cli.File, input: cli.File) -> Bool {
  io.is_same_file(save.path(), input.path()) catch _ { false }
}

fn read_inputs(options: Options) -> Inputs {
  agents = read(options.roster, roster.parse)
  if options.now is some(now)
      and slip.about_now(now, agents.map(agent => agent.shift)) is some(message) {
    fail Failure.bad_input(message)
  }

  needs = read(options.forecast, forecast.parse)
  handed_out: Handout? = if options.cards is some(file) and options.now is some(now) {
    entries = read(file, text => handout.parse(text, agents))
    Handout { entries, now: now.minute, notice: options.notice else 0 }
  } else {
    none
  }

  Inputs { agents, needs, handed_out }
}

fn read<T: Owned>(file: cli.File, parse: fn(Str) -> T fails Mistake) -> T {
  text = io.read_text(file.path()) catch e { fail Failure.bad_input(e.unquoted()) }
  parse(text) catch e { fail Failure.bad_input("{file}: line {e.line}: {e.message}") }
}

fn center_from(inputs: Inputs) -> Center {
  Center(inputs.agents, inputs.needs, inputs.handed_out) catch e {
    fail Failure.bad_input("the old module couldn't place the breaks of {e.agent}: {e.reason}")
  }
}

fn print_report(text: Str) {
  io.with_stdout(printer => printer(text)) catch e {
    fail Failure.lost_output("the output is incomplete: {e.text()}")
  }
}

fn print_warnings(inputs: Inputs, plan: Plan, policy: Policy) {
  for warning in warnings.about_shifts(inputs.agents)
      + warnings.about_forecast(plan.cards.map(card => card.agent), inputs.needs)
      + warnings.about_prayers(plan.cards, policy.prayer_wait)
      + warnings.about_notice(plan.cards) {
    Log.line("breaks: warning: {system.unquoted_line(warning)}")
  }
}

fn about_left_out(plan: Plan, options: Options) -> Text? {
  if plan.left_out.is_empty() { return none }
  names = plan.left_out.map(member => member.agent.name).join(", ")
  if options.now is some(now) { return "no legal day is left at {now} for {names}" }
  "the breaks can't keep every stretch within {options.max_stretch} minutes for {names}"
}

fn main() -> u8 {
  options = cli.read<Options>("breaks") catch e { return cli.report(e) }
  run(options) catch failure {
    (exit_code, message): (u8, Str) = match failure {
      :left_out(message) => (1, message)
      :bad_input(message) => (2, message)
      :lost_output(message) | :not_saved(message) => (3, message)
    }

    return io.report(exit_code, "breaks: {system.unquoted_line(message)}")
  }

  0
}
