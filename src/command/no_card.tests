// A first plan in which someone has no legal day.
import random
import server/scenarios { run_command, start_command }
import /src/clock
import /src/main {
  expect_whole_report, section, stuck_mona, with_tool, write_day, write_forecast, write_roster,
}
import /src/model
import /src/samples { center_of, span }

test "only the agent whose stretch can't be kept goes without a card" with scenarios {
  with_tool(() => {
    result = run_command("roster forecast --max-stretch 100")
    expect result.exit_code == 1
    expect result.stderr.lines().last()
      == "breaks: the breaks can't keep every stretch within 100 minutes for Omar"
    expect result.stdout.count("NO CARD") == 1 and result.stdout.count("  shift\n") == 2
  })
}

test "an agent who has no legal day gets a NO CARD block, and the others get their cards"
    with scenarios {
  with_tool(() => {
    write_day([stuck_mona, "Omar,Arabic,09:00,12:00,,"], [1, 1, 1, 1, 1, 1, 0, 1, 1, 1, 1, 1])
    result = run_command("roster forecast")
    expect result.stderr
      == "breaks: the breaks can't keep every stretch within 180 minutes for Mona\n"
    expect section(result, "NO CARD for Mona").has("Break minutes: 60 pinned, 0 free to move.")
    expect section(result, "Omar").has("10:30-10:45  15-minute break")
    expect_whole_report(result, "one_left_out", exit_code: 1)
  })
}

test "NO CARD blocks are in roster order, and give the stretch that was asked for" with scenarios {
  with_tool(() => {
    write_day([
      "Zeinab,Arabic,09:00,17:00,,", "Omar,Arabic,09:00,10:00,,", "Adel,Arabic,09:00,11:00,,",
    ])
    result = run_command("--max-stretch 80 roster forecast")
    expect result.stderr
      == "breaks: the breaks can't keep every stretch within 80 minutes for Zeinab, Adel\n"
    expect result.stdout.starts_with("NO CARD for Zeinab")
    expect section(result, "NO CARD for Adel")
      .has("No day was found that keeps every stretch within 80 minutes.")
    expect_whole_report(result, "two_left_out", exit_code: 1)
  })
}

test "the tables are printed even if nobody gets a card" with scenarios {
  with_tool(() => {
    write_day(["Mona,Arabic,09:00,17:00,09:30-10:15,12:02"])
    result = run_command("roster forecast")
    expect result.stderr
      == "breaks: the breaks can't keep every stretch within 180 minutes for Mona\n"
    expect result.stdout.contains("BREAK CARDS\n\nAGENTS SHORT")
    expect_whole_report(result, "all_left_out", exit_code: 1)
  })
}

// Many of these need a stretch of over 120 minutes. Their languages overlap, so queues tie.
fn random_row(edit rng: random.Rng, name: Int) -> Text {
  choices = ["Arabic", "English", "French", "Urdu", "URDU", "Thai"]
  languages = List.filled_by(1 + rng.below(3), _ => choices[rng.below(choices.size)])
  start = 540 + 15 * rng.below(4)
  minutes = 360 + 30 * rng.below(5)
  pinned = if rng.below(3) > 0 { "{span(start + rng.below(240), 15 + rng.below(31))}" } else { "" }
  shift = "{clock.format(start)},{clock.format(start + minutes)}"
  "{name},{languages.join(";")},{shift},{pinned},{clock.format(start + rng.below(minutes))}"
}

test "everyone gets a card if they have a legal day, as if those who don't weren't listed" (
  seed: u64,
) with scenarios {
  var rng = random.new(seed), forecast = List<Text>()
  for language in ["Arabic", "English", "French"] {
    for time in 540..1020 by 15 {
      forecast.push("{clock.format(time)},{language},{rng.below(4)},180")
    }
  }

  rows = List.filled_by(2 + rng.below(12), name => random_row(edit rng, name))
  var others = List<Text>(), stuck = List<Text>(), headings = List<Text>(), cards = List<Text>()
  for i, member in center_of(rows.map(row => row[..]), []).members {
    agent = member.agent
    if model.tightest_stretch(member) > 120 {
      stuck.push(agent.name)
      headings.push("NO CARD for {agent.name}, who is left out of the tables")
    } else {
      others.push(rows[i])
      cards.push("{agent.name} ({agent.languages.join(", ")})")
    }
  }

  with_tool(() => {
    write_forecast(forecast)
    write_roster(others)
    without = run_command("--max-stretch 120 roster forecast")
    expect without.exit_code == 0

    write_roster(rows)
    result = run_command("--max-stretch 120 roster forecast")
    firsts = result.stdout.split_text("\n\n").map(section => section.cut('\n').0)
    expect firsts.first_items(rows.size + 1).join("\n")
      == (headings + ["BREAK CARDS"] + cards).join("\n")
    expect result.stdout.split_text("\n\n").list()[stuck.size..].join("\n\n") == without.stdout

    if stuck.is_empty() {
      expect result == without
    } else {
      named = "the breaks can't keep every stretch within 120 minutes for {stuck.join(", ")}"
      expect result.exit_code == 1 and result.stderr == "{without.stderr}breaks: {named}\n"
    }
  })
}

test "an agent who has no card doesn't decide a tie between the others' queues" with scenarios {
  others: List<Text> = [
    "Ali,Arabic;English,9:00,10:00,,", "Nour,Arabic;French,9:00,10:00,,",
    "Omar,Arabic,9:00,10:00,,",
  ]
  with_tool(() => {
    write_forecast(["9:00,Arabic,2,180", "9:00,English,0.5,180", "9:00,French,0.5,180"])
    write_roster(others)
    without = run_command("roster forecast")
    expect without.exit_code == 0

    write_roster(["Mona,Arabic;French,9:00,17:00,12:30-13:30,"] + others)
    expect run_command("roster forecast").stdout.ends_with(without.stdout)
  })
}

test "the warnings are about those who get cards" with scenarios {
  with_tool(() => {
    write_day([
      "Mona,Arabic;Frnch;Thai,09:00,17:00,12:30-13:30,10:00",
      "Omar,Arabic;Frnch,09:00,10:00,,09:10",
    ])
    expect run_command("roster forecast").stderr.lines() == [
      "breaks: warning: Omar speaks Frnch, which isn't in the forecast",
      "breaks: warning: Omar has no break for the 09:10 prayer",
      "breaks: the breaks can't keep every stretch within 180 minutes for Mona",
    ]
  })
}

test "a reader that goes away ends the tool with 141, even if someone has no card" with scenarios {
  max_stretch = each(180, 100)
  with_tool(() => {
    process = start_command("roster forecast --max-stretch {max_stretch}")
    process.close_output()
    expect process.wait_for_exit(1m) == 141
  })
}
