// A first plan's cards, tables and warnings.
import random
import server/scenarios { run_command, write_file }
import /src/clock
import /src/main {
  expect_whole_report, forecast_rows, roster_text, section, with_tool, write_day, write_forecast,
  write_roster,
}

test "the cards are followed by both plans' shortages" with scenarios {
  with_tool(() => {
    result = run_command("roster forecast")
    expect result.exit_code == 0
    expect result.stdout.lines().map(line => line.trim_end()).join("\n") == """
      BREAK CARDS

      Mona (Arabic, English)
        11:00-14:00  shift
        12:00-12:15  15-minute break, for the 12:02 prayer

      Omar (Arabic)
        11:00-14:00  shift
        12:45-13:00  15-minute break, pinned

      Nour (Arabic)
        11:00-14:00  shift
        12:00-12:15  15-minute break

      AGENTS SHORT, at the worst minute of each quarter hour

             Arabic            English
       time    need  old  new     need  old  new  old, in all  new, in all
      12:45       1    .    .        0    .    .
      13:00       2    1    .        1    1    .  ##

      THE WHOLE DAY                    old  new
      Agent-minutes short in Arabic     15    0
      Agent-minutes short in English    15    0
      Agent-minutes short in all        30    0
      Prayer times missed                1    0
      Agents over the allowed stretch    0    0
      """
  })
}

test "a bilingual agent's break goes where only one of their queues has calls" with scenarios {
  with_tool(() => {
    write_roster(["Mona,Arabic;English,09:00,12:00,,", "Omar,Arabic,09:00,12:00,,"])
    write_forecast(
      forecast_rows("Arabic", [6, 0, 0, 0, 1, 1, 1, 0, 1, 0, 0, 0])
        + forecast_rows("English", [1, 0, 0, 0, 1, 0, 1, 1, 1, 0, 0, 0])
    )
    result = run_command("roster forecast")
    expect section(result, "Mona").has("10:15-10:30  15-minute break")
    expect section(result, "Omar").has("10:45-11:00  15-minute break")
    expect_whole_report(result, "two_languages")
  })
}

test "a tight --max-stretch puts a break on a five-minute mark, or else at any minute"
    with scenarios {
  with_tool(() => {
    write_day(["Mona,Arabic,09:00,12:01,,", "Omar,Arabic,09:02,12:02,,"], calls: [
      0, 0, 0, 0, 0, 0, 1, 0, 1, 0, 0, 0, 0,
    ])
    result = run_command("--max-stretch 83 roster forecast")
    expect section(result, "Mona").has("10:23-10:38  15-minute break")
    expect section(result, "Omar").has("10:25-10:40  15-minute break")
    expect_whole_report(result, "finer_grids")
  })
}

test "a short --min-stretch lets a break into a dip near the start of a shift" with scenarios {
  with_tool(() => {
    write_day(["Mona,Arabic,09:00,12:00,,"], calls: [0, 0, 1, 1, 1, 1, 1, 1, 1, 1, 1, 1])
    result = run_command("--min-stretch 15 roster forecast")
    expect section(result, "Mona").has("09:15-09:30  15-minute break")
    expect_whole_report(result, "short_min_stretch")
  })
}

test "lunch is split for a third prayer, and a misspelled language is only a warning"
    with scenarios {
  with_tool(() => {
    write_day(
      ["Mona,Arabic;Frnch,09:00,15:00,,10:00;12:00;14:00"],
      calls: List.filled(12, 0) + [1, 0, 0, 0, 1, 1, 0, 0, 0, 0, 0, 0],
    )
    result = run_command("--prayer-wait 5 roster forecast")
    expect section(result, "Mona").count(line => line.contains("15-minute break, for the")) == 3
    expect result.stderr.contains("Frnch")
    expect_whole_report(result, "split_for_prayers")
  })
}

test "a prayer that can't be honored is on the card, and in a warning" with scenarios {
  with_tool(() => {
    write_file("roster", roster_text + "\nAli,Arabic,11:00,14:00,12:45-13:00,12:02")
    result = run_command("roster forecast")
    expect result.exit_code == 0
    expect result.stdout.contains("pinned\n  NO BREAK could be fitted for the 12:02 prayer.\n")
    expect result.stderr.lines().last() == "breaks: warning: Ali has no break for the 12:02 prayer"
  })
}

test "a prayer that can't be finished before the shift starts gets a break" with scenarios {
  with_tool(() => {
    write_file("roster", roster_text + "\nAli,Arabic,12:00,20:00,,11:58")
    result = run_command("roster forecast")
    expect result.stdout.contains("break, for the 11:58 prayer\n")
    expect not result.stdout.contains("To pray outside the shift")
  })
}

test "a hole in the forecast is a warning, even if only bilingual agents serve that queue"
    with scenarios {
  with_tool(() => {
    write_roster(["Mona,Arabic;English,12:45,13:15,,"])
    result = run_command("roster forecast")
    expect result.exit_code == 0
    expect result.stderr
      == "breaks: warning: English has agents on shift but no forecast in 1 quarter hour, the first at 12:45\n"
  })
}

test "a shift of 9:00 to 5:00 is planned as it's typed, with a warning" with scenarios {
  with_tool(() => {
    write_day(["Mona,Arabic,9:00,5:00,,"])
    result = run_command("--max-stretch 600 roster forecast")
    expect section(result, "Mona")[0] == "09:00-05:00  shift"
    expect result.stderr.lines().has(
      "breaks: warning: Mona's shift, 09:00-05:00, is over 12 hours; times are on the 24-hour clock"
    )
    expect_whole_report(result, "twenty_hours")
  })
}

test "each shift of over 12 hours gets a warning, card or no card, and no other does" (seed: u64)
    with scenarios {
  var rng = random.new(seed), rows = List<Text>(), expected = List<Text>()
  for name, minutes in [1, 719, 720, 721, 1439, 1 + rng.below(1439), 1 + rng.below(1439)] {
    start = rng.below(1440)
    (from, to) = (clock.format(start), clock.format(start + minutes))
    rows.push("{name},Arabic,{from},{to},,")
    if minutes > 720 {
      expected.push(
        "breaks: warning: {name}'s shift, {from}-{to}, is over 12 hours; times are on the 24-hour clock"
      )
    }
  }

  with_tool(() => {
    write_day(rows)
    for (max_stretch, exit_code) in [(60, 1), (1440, 0)] {
      result = run_command("--max-stretch {max_stretch} roster forecast")
      expect result.exit_code == exit_code
      expect result.stderr.lines().filter(line => line.contains("'s shift")).join("\n")
        == expected.join("\n")
    }
  })
}
