// What --save writes, and when it leaves the file as it was.
import server/scenarios {
  CommandResult, check_all_or_nothing, read_file, run_command, start_command, write_file,
}
import /src/main {
  forecast_text, refusal, roster_text, stuck_mona, with_tool, write_cards, write_day,
}

test "--save writes the cards in roster order, and leaves the report as it is" with scenarios {
  with_tool(() => {
    write_day([
      `"Zeinab ""Z"", Jr",Arabic,22:00,04:00,23:50-00:05;02:00-02:30,`,
      stuck_mona,
      "Omar,Arabic,09:00,10:00,,",
    ])
    expect run_command("--save cards roster forecast") == run_command("roster forecast")
    expect read_file("cards")
      == "agent,breaks\n" + `"Zeinab ""Z"", Jr",23:50-00:05;02:00-02:30` + "\nOmar,\n"
  })
}

test "whoever has no card keeps their row, and whoever has left loses theirs" with scenarios {
  with_tool(() => {
    write_day([
      "Nour,Arabic,09:00,15:00,09:30-09:45,", "Omar,Arabic,09:00,10:00,,",
      "Sara,Arabic,06:00,12:00,,", "Hala,Arabic,09:00,10:00,,",
    ])
    write_cards([
      "Zeinab\x1b,", "OMAR,14:00-14:15;09:50-10:05", "Adel,10:00-10:15",
      "Nour,16:00-16:15;09:30-09:45;10:00-10:31",
    ])
    result = run_command("--cards cards --now 11:20 --save cards roster forecast")
    expect result.exit_code == 1
    expect result.stderr == "breaks: no legal day is left at 11:20 for Nour, Sara\n"
    expect result.stdout.cut_text("BREAK CARDS").0 == """
      NO CARD for Nour, who is left out of the tables
        No legal day is left at 11:20.
        Break minutes: 46 taken, 45 allowed.

      NO CARD for Sara, who is left out of the tables
        No legal day is left at 11:20.
        Break minutes: 0 taken, 45 allowed.

      CHANGES, as of 11:20
        Omar: was 14:00-14:15, 09:50-10:05; now none
        Zeinab\u{fffd}: no longer on the roster
        Adel: no longer on the roster


      """
    expect read_file("cards")
      == "agent,breaks\nNour,16:00-16:15;09:30-09:45;10:00-10:31\nOmar,\nHala,\n"
  })
}

test "any name that's on the roster finds its saved card again" (drawn: Text) with scenarios {
  name = "\"{drawn.replace("\"", "\"\"")}x\""
  with_tool(() => {
    write_day(["{name},Arabic,09:00,12:00,,"])
    expect run_command("--save cards roster forecast").exit_code == 0
    expect run_command("--cards cards --now 9:00 roster forecast").stdout
      .starts_with("CHANGES, as of 09:00\n  None.\n\n")
  })
}

test "a save that fails exits with 3 after the report, even if someone has no card" with scenarios {
  max_stretch = each(180, 100)
  with_tool(() => {
    unsaved = run_command("--max-stretch {max_stretch} roster forecast")
    failure = "breaks: the cards weren't saved: missing/cards: no such file or folder\n"
    expect run_command("--max-stretch {max_stretch} --save missing/cards roster forecast")
      == CommandResult { exit_code: 3, stdout: unsaved.stdout, stderr: unsaved.stderr + failure }
  })
}

test "a save replaces the earlier file whole or not at all, whatever fails" with scenarios {
  with_tool(() => {
    write_file("cards", "agent,breaks\nMona,13:00-13:15\n")
    check_all_or_nothing("--save cards roster forecast")
  })
}

test "nothing is saved after a mistake in the input, or if the report is lost" with scenarios {
  with_tool(() => {
    expect run_command("--save cards forecast roster").exit_code == 2
    process = start_command("--save cards roster forecast")
    process.close_output()
    expect process.wait_for_exit(1m) == 141
    expect read_file("cards") is none
  })
}

test "--save doesn't replace the roster or the forecast" with scenarios {
  name = each("roster", "./forecast")
  with_tool(() => {
    expect run_command("--save {name} roster forecast")
      == refusal("{name}: --save can't replace the roster or the forecast")
    expect read_file("roster") == roster_text and read_file("forecast") == forecast_text
  })
}

test "the roster is left as it was if --save names it, even with no breaks to plan" with scenarios {
  with_tool(() => {
    write_day(["Mona,Arabic,09:00,10:00,,"])
    before = read_file("roster")
    expect run_command("--save roster roster forecast")
      == refusal("roster: --save can't replace the roster or the forecast")
    expect read_file("roster") == before
  })
}
