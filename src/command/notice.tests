// Replanning with --notice.
import server/scenarios { run_command }
import /src/main { expect_whole_report, section, with_tool, write_cards, write_day }

// Both breaks are in a rush, and the only dip is at 12:30.
fn write_breaks_in_a_rush() {
  write_day(
    ["Mona,Arabic,10:00,14:00,,", "Omar,Arabic,10:00,14:00,,"],
    calls: [2, 2, 2, 2, 2, 2, 0, 2],
    from_hour: 11,
  )
  write_cards(["Mona,11:30-11:45", "Omar,11:45-12:00"])
}

test "a break that starts in the notice's last minute stays, though moving it would help"
    with scenarios {
  with_tool(() => {
    write_breaks_in_a_rush()
    result = run_command("--cards cards --now 11:20 --notice 11 roster forecast")
    expect section(result, "CHANGES") == ["Omar: was 11:45-12:00; now 12:30-12:45"]
    expect_whole_report(result, "notice_last_minute")
  })
}

test "a break that starts just as the notice ends may move" with scenarios {
  with_tool(() => {
    write_breaks_in_a_rush()
    result = run_command("--cards cards --now 11:20 --notice 10 roster forecast")
    expect section(result, "CHANGES").has("Mona: was 11:30-11:45; now 12:30-12:45")
    expect_whole_report(result, "notice_just_ended")
  })
}

test "a new break waits for the end of the notice, and passes up a dip in it" with scenarios {
  with_tool(() => {
    write_day(
      ["Sara,Arabic,10:00,14:00,,"],
      calls: [2, 2, 0, 1, 2, 2, 2, 2, 2, 2, 2, 2],
      from_hour: 11,
    )
    write_cards([])
    result = run_command("--cards cards --now 11:15 --notice 30 roster forecast")
    expect section(result, "CHANGES") == ["Sara: was none; now 11:45-12:00"]
    expect_whole_report(result, "notice_passes_up_dip")
  })
}

test "a prayer that only a break in the notice could honor is missed, and the card says so"
    with scenarios {
  with_tool(() => {
    write_day(
      ["Mona,Arabic,10:00,15:00,,11:45", "Omar,Arabic,10:00,15:00,,12:00"],
      calls: [1, 1, 1, 1, 1, 1, 1, 1],
      from_hour: 12,
    )
    write_cards(["Mona,13:00-13:15", "Omar,12:45-13:00"])
    result = run_command("--cards cards --now 11:50 --notice 40 roster forecast")
    expect section(result, "Mona").has("NO BREAK could be fitted for the 11:45 prayer.")
    expect result.stderr.contains("Mona has no break for the 11:45 prayer")
    expect_whole_report(result, "notice_misses_prayer")
  })
}

test "the minutes of a break in the notice come off the front of what's left" with scenarios {
  with_tool(() => {
    write_day(
      ["Mona,Arabic,09:00,15:00,,"],
      calls: [2, 2, 2, 2, 1, 0, 2, 2, 2, 2, 2, 2],
      from_hour: 12,
    )
    write_cards(["Mona,10:45-11:05;13:30-14:00"])
    result = run_command("--cards cards --now 10:40 --notice 15 roster forecast")
    expect section(result, "CHANGES") == ["Mona: was 13:30-14:00; now 13:15-13:40"]
    expect_whole_report(result, "notice_off_the_front")
  })
}

test "a notice runs past midnight, and changes neither what's dropped nor a NO CARD block"
    with scenarios {
  with_tool(() => {
    write_day(
      ["Hala,Arabic,22:00,02:00,,", "Nour,Arabic,21:00,01:00,,", "Sara,Arabic,20:00,00:10,,"],
      calls: [2, 2, 1, 0, 1, 1, 1, 1],
      from_hour: 0,
    )
    write_cards([
      "Hala,00:00-00:15", "Nour,22:00-22:30;00:05-00:20", "Sara,22:00-22:15;00:00-00:15",
    ])
    result = run_command("--cards cards --now 23:50 --notice 20 roster forecast")
    expect section(result, "CHANGES") == ["Sara: was 00:00-00:15; now none"]
    expect section(result, "NO CARD for Nour").has("Break minutes: 30 taken, 15 allowed.")
    expect result.stderr.contains("no legal day is left at 23:50 for Nour")
    expect_whole_report(result, "notice_past_midnight", exit_code: 1)
  })
}

test "a notice of 0 protects nothing, and isn't in the heading" with scenarios {
  with_tool(() => {
    write_day(["Mona,Arabic,10:00,14:00,,"], calls: [1, 1, 1, 1, 1, 1, 0, 1], from_hour: 11)
    write_cards(["Mona,11:30-11:45"])
    result = run_command("--cards cards --now 11:30 --notice 0 roster forecast")
    expect result.stdout.starts_with("CHANGES, as of 11:30\n  Mona: was 11:30-11:45;")
    expect_whole_report(result, "notice_of_zero")
  })
}

test "--notice needs --cards, and a whole number from 0 to 2880" with scenarios {
  options = each(
    "--notice 10",
    "--notice 0",
    "--now 10:00 --notice 10",
    "--cards cards --now 10:00 --notice -1",
    "--cards cards --now 10:00 --notice 2881",
    "--cards cards --now 10:00 --notice 1.5",
  )
  with_tool(() => {
    write_cards([])
    result = run_command("{options} roster forecast")
    expect result.exit_code == 2
      and result.stdout.is_empty()
      and result.stderr.lines()[0].contains("--notice")
  })
}

test "the longest notice may start at the latest time" with scenarios {
  with_tool(() => {
    write_day(["Mona,Arabic,09:00,12:00,,"])
    write_cards(["Mona,10:00-10:15"])
    expect run_command("--cards cards --now 47:59 --notice 2880 roster forecast").stdout
      .starts_with("CHANGES, as of 47:59 (2880-minute notice)\n  None.\n\n")
  })
}

test "a break that has to start in the notice is as late as it can be, even in a rush"
    with scenarios {
  with_tool(() => {
    write_day(["Mona,Arabic,09:00,13:00,,"], calls: List.filled(11, 0) + [1, 1, 0, 0, 0])
    write_cards(["Mona,"])
    result = run_command("--cards cards --now 11:20 --notice 45 roster forecast")
    expect section(result, "CHANGES") == ["Mona: was none; now 12:00-12:15"]
    expect result.stderr.contains("have to change during the notice")
    expect_whole_report(result, "notice_gives_way")
  })
}

test "the notice gives way to the stretch, a pin and the minutes, with a warning for each"
    with scenarios {
  with_tool(() => {
    write_day(
      [
        "Mona,Arabic,09:00,13:00,,", "Omar,Arabic,09:00,13:00,11:45-12:00,",
        "Nour,Arabic,10:00,14:00,12:30-12:45,", "Sara,Arabic,10:00,14:00,,",
        "Hala,Arabic,10:00,12:00,,", "Adel,Arabic,10:00,14:00,11:00-11:15,",
      ],
      calls: List.filled(20, 0),
    )
    write_cards(["Nour,11:45-12:00", "Sara,11:45-12:00", "Hala,11:50-12:05"])
    command = "--cards cards --now 11:20 --notice 45 --save cards roster forecast"
    result = run_command(command)
    expect result.exit_code == 0
    expect result.stdout.cut_text("\n\nBREAK CARDS").0 == """
      CHANGES, as of 11:20 (45-minute notice)
        Mona: was none; now 12:00-12:15
        Omar: was none; now 11:45-12:00
        Nour: was 11:45-12:00; now 12:30-12:45
        Hala: was 11:50-12:05; now none
        Adel: was none; now 11:00-11:15
      """
    expect result.stderr
      == ["Mona", "Omar", "Nour"]
        .map(name => "breaks: warning: {name}'s breaks have to change during the notice\n")
        .join("")

    again = run_command(command)
    expect again.stdout.starts_with("CHANGES, as of 11:20 (45-minute notice)\n  None.\n")
      and again.stderr.is_empty()
  })
}

test "a break in the notice stays, though the day is only legal with a later one too"
    with scenarios {
  with_tool(() => {
    write_day(
      ["Mona,Arabic,10:00,19:00,12:00-12:30,"],
      calls: [0, 0, 0, 1, 0, 1, 1, 1],
      from_hour: 15,
    )
    write_cards(["Mona,11:00-11:15;12:15-12:40;13:45-13:50;15:45-16:00"])
    result = run_command("--cards cards --now 10:55 --notice 180 roster forecast")
    expect section(result, "Mona").has("11:00-11:15  15-minute break")
    expect section(result, "Mona").has("13:45-13:50  5-minute break")
    expect result.stderr.contains("have to change during the notice")
    expect_whole_report(result, "notice_keeps_both")
  })
}

test "a break in the notice stays, though the day is only legal with it in the old order"
    with scenarios {
  with_tool(() => {
    write_day(
      ["Mona,Arabic,09:00,17:00,10:10-10:15,"],
      calls: List.filled(10, 0) + [1, 0, 0, 0, 1] + List.filled(17, 0),
    )
    write_cards(["Mona,10:10-10:15;12:37-12:52"])
    result = run_command("--max-stretch 75 --cards cards --now 10:20 --notice 150 roster forecast")
    expect section(result, "Mona").has("12:37-12:52  15-minute break")
    expect result.stderr.contains("have to change during the notice")
    expect_whole_report(result, "notice_keeps_in_turn")
  })
}
