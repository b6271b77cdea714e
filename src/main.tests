// These tests run the real main, and the real Python, on a simulated machine.
import server/scenarios { CommandResult, run_command, start_command, write_file }

const roster_text = """
  agent,languages,start,end,pinned,prayers
  Mona,Arabic;English,11:00,14:00,,12:02
  Omar,Arabic,11:00,14:00,12:45-13:00,
  Nour,Arabic,11:00,14:00,,
  """

const forecast_text = """
  time,language,calls,handle_seconds
  12:45,Arabic,0.5,180
  13:00,Arabic,2,180
  13:00,English,0.5,180
  """

fn with_tool(scene: fn()) {
  files: [(Str, [u8])] = [("roster", roster_text), ("forecast", forecast_text)]
  scenarios.run(main, autostart: false, files: files, scene)
}

test "the cards are followed by both plans' shortages" with scenarios {
  with_tool(() => {
    result = run_command("roster forecast")
    expect result.exit_code == 0
    expect result.stdout.lines().map(line => line.trim_end()).join("\n") == """
      BREAK CARDS

      Mona (Arabic, English)
        11:00-14:00  shift
        12:00-12:15  15-minute break, for the 12:02 prayer

      Omar (Arabic)
        11:00-14:00  shift
        12:45-13:00  15-minute break, pinned

      Nour (Arabic)
        11:00-14:00  shift
        12:00-12:15  15-minute break

      AGENTS SHORT, at the worst minute of each quarter hour

             Arabic            English
       time    need  old  new     need  old  new  old, in all  new, in all
      12:45       1    .    .        0    .    .
      13:00       2    1    .        1    1    .  ##

      THE WHOLE DAY                    old  new
      Agent-minutes short in Arabic     15    0
      Agent-minutes short in English    15    0
      Agent-minutes short in all        30    0
      Prayer times missed                1    0
      Agents over the allowed stretch    0    0
      """
  })
}

test "a prayer that can't be honored is on the card, and in a warning" with scenarios {
  with_tool(() => {
    write_file("roster", roster_text + "\nAli,Arabic,11:00,14:00,12:45-13:00,12:02")
    result = run_command("roster forecast")
    expect result.exit_code == 0
    expect result.stdout.contains("pinned\n  NO BREAK could be fitted for the 12:02 prayer.\n")
    expect result.stderr.lines().last() == "breaks: warning: Ali has no break for the 12:02 prayer"
  })
}

test "a prayer that can't be finished before the shift starts gets a break" with scenarios {
  with_tool(() => {
    write_file("roster", roster_text + "\nAli,Arabic,12:00,20:00,,11:58")
    result = run_command("roster forecast")
    expect result.stdout.contains("break, for the 11:58 prayer\n")
    expect not result.stdout.contains("To pray outside the shift")
  })
}

test "a hole in the forecast is a warning, even if only bilingual agents serve that queue"
    with scenarios {
  with_tool(() => {
    write_file(
      "roster",
      "agent,languages,start,end,pinned,prayers\nMona,Arabic;English,12:45,13:15,,",
    )
    result = run_command("roster forecast")
    expect result.exit_code == 0
    expect result.stderr
      == "breaks: warning: English has agents on shift but no forecast in 1 quarter hour, the first at 12:45\n"
  })
}

test "no card is printed if someone's stretch can't be kept" with scenarios {
  stderr = "breaks: the breaks can't keep every stretch within 100 minutes for Omar\n"
  with_tool(() => {
    expect run_command("roster forecast --max-stretch 100")
      == CommandResult { exit_code: 1, stderr }
  })
}

fn refusal(message: Str) -> CommandResult {
  CommandResult { exit_code: 2, stderr: "breaks: {message}\n" }
}

test "a mistake in the input is named" with scenarios {
  with_tool(() => {
    expect run_command("x forecast") == refusal("x: no such file or folder")
    expect run_command("forecast roster")
      == refusal("forecast: line 1: there's no column named agent")
    expect run_command("roster forecast --max-stretch -1").exit_code == 2

    write_file("roster", roster_text + "\nAli,Arabic,11:00,14:00,12:00-12:30,")
    expect run_command("roster forecast") == refusal(
      "the old module couldn't place the breaks of Ali: "
        + "ValueError: the pinned breaks are longer than the shift's 15 break minutes"
    )
  })
}

test "a damaged file is planned or refused, with no crash" (
  in_roster: Bool,
  position: u16,
  new_byte: u8?,
) with scenarios {
  var input = copy (if in_roster { roster_text } else { forecast_text }).bytes
  index = Int(position) % input.size
  if new_byte is some(byte) { input[index] = byte } else { input.truncate(index) }
  with_tool(() => {
    write_file(if in_roster { "roster" } else { "forecast" }, input)
    result = run_command("roster forecast")
    expect result.exit_code <= 2 and result.stdout.is_empty() == (result.exit_code != 0)
  })
}

test "a reader that goes away ends the tool with 141" with scenarios {
  with_tool(() => {
    process = start_command("roster forecast")
    process.close_output()
    expect process.wait_for_exit(1m) == 141
  })
}
