// Replanning from the cards that were handed out, with no notice.
import server/scenarios { read_file, run_command, write_file }
import /src/main {
  expect_whole_report, refusal, section, with_tool, write_cards, write_day, write_forecast,
  write_roster,
}

test "the cards are saved, replanned when Omar goes home, and again when Sara comes in"
    with scenarios {
  with_tool(() => {
    write_day(
      ["Mona,Arabic,09:00,15:00,,", "Omar,Arabic,09:00,15:00,,", "Nour,Arabic,09:00,15:00,,"],
      calls: [2, 2, 2, 2, 2, 2, 2, 2, 0, 2, 2, 2, 2, 2, 2, 2, 0, 0, 2, 2, 2, 2, 2, 2],
    )
    expect_whole_report(run_command("--save cards roster forecast"), "morning")

    write_day(["Mona,Arabic,09:00,15:00,,", "Nour,Arabic,09:00,15:00,,"], calls: [
      2, 2, 2, 2, 2, 2, 2, 2, 0, 2, 2, 2, 2, 2, 2, 2, 2, 2, 0, 0, 2, 2, 2, 2,
    ])
    without_omar = run_command("--cards cards --now 11:05 --save cards roster forecast")
    expect section(without_omar, "CHANGES") == [
      "Mona: was 13:00-13:30; now 13:30-14:00",
      "Nour: was 13:00-13:30; now 13:30-14:00",
      "Omar: no longer on the roster",
    ]
    expect_whole_report(without_omar, "omar_goes_home")

    write_day(
      ["Mona,Arabic,09:00,15:00,,", "Nour,Arabic,09:00,15:00,,", "Sara,Arabic,12:00,15:00,,"],
      calls: [2, 2, 2, 2, 2, 2, 2, 2, 0, 2, 2, 2, 2, 6, 2, 6, 2, 6, 1, 1, 6, 6, 6, 6],
    )
    with_sara = run_command("--cards cards --now 12:00 --save cards roster forecast")
    expect section(with_sara, "CHANGES") == ["Sara: was none; now 13:00-13:15"]
    expect_whole_report(with_sara, "sara_comes_in")
  })
}

test "a replan that changes nothing says so, even if it can't be saved" with scenarios {
  with_tool(() => {
    write_day(["Mona,Arabic,09:00,12:00,,", "Omar,Arabic,09:00,12:00,,"], calls: [
      1, 1, 1, 1, 1, 1, 0, 1, 1, 1, 1, 1,
    ])
    write_cards(["Mona,09:30-09:45", "Omar,11:00-11:15"])
    result = run_command("--cards cards --now 09:10 --save missing/cards roster forecast")
    expect section(result, "CHANGES") == ["None."]
    expect_whole_report(result, "no_changes", exit_code: 3)
  })
}

test "a break that ran long, a new prayer and a rush each change a card" with scenarios {
  with_tool(() => {
    write_day(
      ["Mona,Arabic,09:00,15:00,,", "Omar,Arabic,09:00,15:00,,12:10", "Nour,Arabic,11:00,14:00,,"],
      calls: [6, 6, 1, 2, 1, 0, 6, 6],
      from_hour: 12,
    )
    write_cards([
      "Mona,10:04-10:24;13:00-13:30", "Omar,10:30-10:45;13:00-13:30", "Nour,12:00-12:15",
    ])
    result = run_command("--cards cards --now 12:00 roster forecast")
    expect section(result, "CHANGES") == [
      "Mona: was 13:00-13:30; now 13:00-13:25",
      "Omar: was 13:00-13:30; now 12:30-13:00",
      "Nour: was 12:00-12:15; now 12:30-12:45",
    ]
    expect_whole_report(result, "three_reasons")
  })
}

test "a missing break is added, and those outside a new shift are dropped" with scenarios {
  with_tool(() => {
    write_day(
      ["Mona,Arabic,09:00,17:00,,", "Omar,Arabic,11:00,17:00,14:00-14:30,"],
      calls: [2, 2, 2, 2, 0, 2, 1, 1, 2, 2, 2, 2, 1, 1, 2, 2, 1, 2, 2, 2, 2, 2, 2, 2],
      from_hour: 11,
    )
    write_cards(["Mona,10:00-10:15;12:30-13:00", "Omar,10:15-10:30;13:00-13:30;15:30-15:45"])
    result = run_command("--cards cards --now 11:00 roster forecast")
    expect section(result, "CHANGES") == [
      "Mona: was none; now 15:00-15:15",
      "Omar: was 10:15-10:30, 13:00-13:30, 15:30-15:45; now 12:00-12:15, 14:00-14:30",
    ]
    expect_whole_report(result, "added_and_dropped")
  })
}

test "a pinned break that wasn't on the card is added, even in the past" with scenarios {
  with_tool(() => {
    write_day(["Mona,Arabic,09:00,12:00,10:00-10:15,"])
    write_cards([])
    expect run_command("--cards cards --now 24:00 roster forecast").stdout
      .starts_with("CHANGES, as of 24:00\n  Mona: was none; now 10:00-10:15\n\nBREAK CARDS\n")
  })
}

test "after midnight, too many minutes or too long a stretch leaves no legal day" with scenarios {
  with_tool(() => {
    write_day(
      [
        "Hala,Arabic,22:00,06:00,,", "Mona,Arabic,09:00,15:00,,", "Nour,Arabic,22:00,03:00,,",
        "Sara,Arabic,22:00,04:00,,",
      ],
      calls: [1, 1, 1, 1, 1, 0, 1, 1, 1, 1, 1, 1],
      from_hour: 3,
    )
    write_cards([
      "Hala,23:45-00:00;01:50-02:20;04:45-05:00", "Mona,11:00-11:15;13:00-13:30",
      "Nour,23:00-23:15;01:00-01:30;04:00-04:15",
    ])
    result = run_command("--cards cards --now 26:00 roster forecast")
    expect section(result, "NO CARD for Nour").has("Break minutes: 45 taken, 15 allowed.")
    expect section(result, "NO CARD for Sara").has("Break minutes: 0 taken, 45 allowed.")
    expect_whole_report(result, "after_midnight", exit_code: 1)
  })
}

test "a card that was made with a notice stays, though its breaks are in another order"
    with scenarios {
  with_tool(() => {
    write_roster(["Mona,Arabic,10:00,18:00,13:45-14:00;17:15-17:35,"])
    write_forecast(["11:30,Arabic,1,180", "15:00,Arabic,1,180"])
    write_cards(["Mona,11:30-11:45;13:45-14:00;15:00-15:10;17:15-17:35"])
    result = run_command("--cards cards --now 11:30 roster forecast")
    expect section(result, "CHANGES") == ["None."]
    expect_whole_report(result, "another_order")
  })
}

test "a card that's corrected to other lengths stays, if it has the right minutes" with scenarios {
  with_tool(() => {
    write_day(
      ["Mona,Arabic,09:00,17:00,,", "Omar,Arabic,11:30,17:30,,12:30"],
      calls: [0, 0, 0, 2, 1, 0, 0, 2, 2, 2, 0, 0, 2, 0, 2, 2, 2],
      from_hour: 12,
    )
    write_cards(["Mona,11:00-11:14;13:00-13:31;15:15-15:30", "Omar,14:00-14:30;16:00-16:15"])
    result = run_command("--cards cards --now 11:20 roster forecast")
    expect section(result, "CHANGES")
      == ["Omar: was 14:00-14:30, 16:00-16:15; now 12:30-12:45, 14:30-15:00"]
    expect_whole_report(result, "other_lengths")
  })
}

test "a corrected card stays in a rush, if every new day would have an extra break" with scenarios {
  with_tool(() => {
    write_day(
      ["Mona,Arabic,09:00,17:00,,"],
      calls: List.filled(16, 0) + [1, 1] + List.filled(14, 0),
    )
    write_cards(["Mona,11:00-11:14;13:00-13:31;15:15-15:30"])
    result = run_command("--cards cards --now 11:20 roster forecast")
    expect section(result, "CHANGES") == ["None."]
    expect_whole_report(result, "stays_in_rush")
  })
}

test "overlapping breaks in the cards are a mistake" with scenarios {
  with_tool(() => {
    write_day(["Mona,Arabic,09:00,12:00,,", "Omar,Arabic,09:00,12:00,,"], calls: [
      1, 1, 1, 1, 1, 1, 1, 1, 1, 1, 1, 1,
    ])
    write_cards(["Mona,10:00-10:15", "Omar,10:30-10:45;10:40-10:55"])
    expect run_command("--cards cards --now 10:00 roster forecast")
      == refusal("cards: line 3: the breaks 10:30-10:45 and 10:40-10:55 overlap")
  })
}

test "--cards and --now come together, and a mistake leaves the file as it was" with scenarios {
  (options, message) = each(
    ("--cards cards", "--cards and --now have to be given together"),
    ("--now 10:00", "--cards and --now have to be given together"),
    ("--cards cards --now 48:00", "must be a time from 0:00 to 47:59"),
    ("--cards missing --now 10:00", "missing: no such file or folder"),
    ("--cards roster --now 10:00", "roster: line 1: there's no column named breaks"),
  )
  with_tool(() => {
    write_cards(["Mona,12:00-12:15"])
    result = run_command("{options} --save cards roster forecast")
    expect result.exit_code == 2 and result.stdout.is_empty() and result.stderr.contains(message)
    expect read_file("cards") == "agent,breaks\nMona,12:00-12:15"
  })
}

test "a damaged file of cards is replanned or refused, with no crash" (position: u16, new_byte: u8?)
    with scenarios {
  var input = copy "agent,breaks\nMona,12:00-12:15\nOmar,12:45-13:00\nNour,11:10-11:25\n".bytes
  index = Int(position) % input.size
  if new_byte is some(byte) { input[index] = byte } else { input.truncate(index) }
  with_tool(() => {
    write_file("cards", input)
    result = run_command("--cards cards --now 12:05 roster forecast")
    expect result.exit_code <= 2 and result.stdout.is_empty() == (result.exit_code == 2)
  })
}
