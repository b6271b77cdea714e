// Mistakes in the roster and the forecast, and what isn't one.
import server/scenarios { CommandResult, run_command, write_file }
import /src/main {
  forecast_text, refusal, report_named, roster_text, stuck_mona, with_tool, write_day,
}
import /src/samples { roster_header }

test "a mistake in the input is named" with scenarios {
  with_tool(() => {
    expect run_command("x forecast") == refusal("x: no such file or folder")
    expect run_command("forecast roster")
      == refusal("forecast: line 1: there's no column named agent")
    expect run_command("roster forecast --max-stretch -1").exit_code == 2

    write_file("roster", roster_text + "\nAli,Arabic,11:00,14:00,12:00-12:30,")
    expect run_command("roster forecast") == refusal(
      "the old module couldn't place the breaks of Ali: "
        + "ValueError: the pinned breaks are longer than the shift's 15 break minutes"
    )
  })
}

test "a mistake in the input prints nothing, even after an agent who has no day" with scenarios {
  with_tool(() => {
    write_day([stuck_mona, "Omar,Arabic,09:00,12:00,10:00-10:30,"])
    expect run_command("roster forecast") == refusal(
      "the old module couldn't place the breaks of Omar: "
        + "ValueError: the pinned breaks are longer than the shift's 15 break minutes"
    )
  })
}

test "a cell under a blank heading is a mistake, in either file" with scenarios {
  with_tool(() => {
    write_day(["Omar,Arabic,09:00,10:00,,"])
    write_file(
      "forecast",
      "time,language,calls,handle_seconds,\n09:00,Arabic,1,180,\n09:15,Arabic,1,5,240\n",
    )
    expect run_command("roster forecast")
      == refusal(`forecast: line 3: "240" is in a column that has no heading`)

    write_day([])
    write_file("roster", "{roster_header},,\nMona,Arabic,09:00,17:00,,12:02,14:53,\n")
    expect run_command("roster forecast")
      == refusal(`roster: line 2: "14:53" is in a column that has no heading`)
  })
}

test "empty cells under blank headings are fine, and so are other columns" with scenarios {
  blanks = each(",,", ", , ")
  with_tool(() => {
    write_day([])
    write_file(
      "roster",
      "agent,team,languages,start,end,pinned,prayers{blanks}\nOmar,Blue,Arabic,09:00,10:00,,, ,\n",
    )
    expect run_command("roster forecast") == CommandResult { stdout: report_named("no_breaks") }
  })
}

test "a damaged file is planned or refused, with no crash" (
  in_roster: Bool,
  position: u16,
  new_byte: u8?,
) with scenarios {
  var input = copy (if in_roster { roster_text } else { forecast_text }).bytes
  index = Int(position) % input.size
  if new_byte is some(byte) { input[index] = byte } else { input.truncate(index) }
  with_tool(() => {
    write_file(if in_roster { "roster" } else { "forecast" }, input)
    result = run_command("roster forecast")
    expect result.exit_code <= 2 and result.stdout.is_empty() == (result.exit_code == 2)
    expect result.stdout.starts_with("NO CARD for ") == (result.exit_code == 1)
  })
}
