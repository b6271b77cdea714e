// These tests run the real main, and the real Python, on a simulated machine.
import random
import server/scenarios {
  CommandResult, check_all_or_nothing, read_file, run_command, start_command, write_file,
}
import ./clock { Span }
import ./samples { center_of, roster_row, span, typed }

pub const roster_text = """
  agent,languages,start,end,pinned,prayers
  Mona,Arabic;English,11:00,14:00,,12:02
  Omar,Arabic,11:00,14:00,12:45-13:00,
  Nour,Arabic,11:00,14:00,,
  """

pub const forecast_text = """
  time,language,calls,handle_seconds
  12:45,Arabic,0.5,180
  13:00,Arabic,2,180
  13:00,English,0.5,180
  """

pub fn with_tool(scene: fn()) {
  files: [(Str, [u8])] = [("roster", roster_text), ("forecast", forecast_text)]
  scenarios.run(main, autostart: false, files: files, scene)
}

pub fn write_roster(rows: [Text]) {
  write_file("roster", "agent,languages,start,end,pinned,prayers\n" + rows.join("\n"))
}

// Writes a roster that has these rows, and a forecast of Arabic calls, usually from 9:00 on.
pub fn write_day(rows: [Text], calls: [Int] = [1, 1, 1, 1], from_hour: Int = 9) {
  write_roster(rows)
  var forecast = "time,language,calls,handle_seconds\n"
  for i, count in calls {
    forecast += "{clock.format(60 * from_hour + 15 * i)},Arabic,{count},180\n"
  }

  write_file("forecast", forecast)
}

pub fn write_cards(rows: [Text]) { write_file("cards", "agent,breaks\n" + rows.join("\n")) }

pub const stuck_mona = "Mona,Arabic,09:00,17:00,12:30-13:30,"

pub fn refusal(message: Str) -> CommandResult {
  CommandResult { exit_code: 2, stderr: "breaks: {message}\n" }
}

// Replans over the saved cards, and expects a refusal that leaves them as they were.
pub fn expect_refused(options: Str, message: Str) {
  saved = read_file("cards")
  expect run_command("--cards cards {options} --save cards roster forecast") == refusal(message)
  expect read_file("cards") == saved
}

// The lines of the report's section that begins with `heading`, less that one and their indents.
pub fn section(result: CommandResult, heading: Str) -> List<Text> {
  found = result.stdout.split_text("\n\n").first_where(text => text.starts_with(heading))
    else panic("the report has no such section")
  found.lines()[1..].map(line => "{line.trim()}")
}

const reports = embed "command/reports/"

// The whole report that's expected, from a file in command/reports/.
pub fn report_named(name: Str) -> Text {
  (_, bytes) =
    reports.first_where(((file, _)) => file == "{name}.txt") else panic("there's no such report")
  bytes.utf8_lossy()
}

pub fn expect_whole_report(result: CommandResult, name: Str, exit_code: Int = 0) {
  expect result.stdout == report_named(name) and result.exit_code == exit_code
}

fn expect_report(command: Str, exit_code: Int, stdout: Str, error: Str = "") {
  result = run_command(command)
  expect result.stdout == stdout and result.exit_code == exit_code
  expect result.stderr.contains(error)
}

test "a break that starts in the notice's last minute stays, though moving it would help"
    with scenarios {
  with_tool(() => {
    write_day(
      ["Mona,Arabic,10:00,14:00,,", "Omar,Arabic,10:00,14:00,,"],
      calls: [2, 2, 2, 2, 2, 2, 0, 2],
      from_hour: 11,
    )
    write_cards(["Mona,11:30-11:45", "Omar,11:45-12:00"])
    expect_report("--cards cards --now 11:20 --notice 11 roster forecast", 0, """
      CHANGES, as of 11:20 (11-minute notice)
        Omar: was 11:45-12:00; now 12:30-12:45

      BREAK CARDS

      Mona (Arabic)
        10:00-14:00  shift
        11:30-11:45  15-minute break

      Omar (Arabic)
        10:00-14:00  shift
        12:30-12:45  15-minute break

      AGENTS SHORT, at the worst minute of each quarter hour

             Arabic
       time    need  old  new  old, in all  new, in all
      11:00       2    .    .
      11:15       2    .    .
      11:30       2    1    1  #            #
      11:45       2    1    .  #
      12:00       2    .    .
      12:15       2    .    .
      12:45       2    .    .

      THE WHOLE DAY                    old  new
      Agent-minutes short in Arabic     30   15
      Agent-minutes short in all        30   15
      Prayer times missed                0    0
      Agents over the allowed stretch    0    0

      """)
  })
}

test "a break that starts just as the notice ends may move" with scenarios {
  with_tool(() => {
    write_day(
      ["Mona,Arabic,10:00,14:00,,", "Omar,Arabic,10:00,14:00,,"],
      calls: [2, 2, 2, 2, 2, 2, 0, 2],
      from_hour: 11,
    )
    write_cards(["Mona,11:30-11:45", "Omar,11:45-12:00"])
    expect_report("--cards cards --now 11:20 --notice 10 roster forecast", 0, """
      CHANGES, as of 11:20 (10-minute notice)
        Mona: was 11:30-11:45; now 12:30-12:45
        Omar: was 11:45-12:00; now 12:30-12:45

      BREAK CARDS

      Mona (Arabic)
        10:00-14:00  shift
        12:30-12:45  15-minute break

      Omar (Arabic)
        10:00-14:00  shift
        12:30-12:45  15-minute break

      AGENTS SHORT, at the worst minute of each quarter hour

             Arabic
       time    need  old  new  old, in all  new, in all
      11:00       2    .    .
      11:15       2    .    .
      11:30       2    1    .  #
      11:45       2    1    .  #
      12:00       2    .    .
      12:15       2    .    .
      12:45       2    .    .

      THE WHOLE DAY                    old  new
      Agent-minutes short in Arabic     30    0
      Agent-minutes short in all        30    0
      Prayer times missed                0    0
      Agents over the allowed stretch    0    0

      """)
  })
}

test "a new break waits for the end of the notice, and passes up a dip in it" with scenarios {
  with_tool(() => {
    write_day(
      ["Sara,Arabic,10:00,14:00,,"],
      calls: [2, 2, 0, 1, 2, 2, 2, 2, 2, 2, 2, 2],
      from_hour: 11,
    )
    write_cards([])
    expect_report("--cards cards --now 11:15 --notice 30 roster forecast", 0, """
      CHANGES, as of 11:15 (30-minute notice)
        Sara: was none; now 11:45-12:00

      BREAK CARDS

      Sara (Arabic)
        10:00-14:00  shift
        11:45-12:00  15-minute break

      AGENTS SHORT, at the worst minute of each quarter hour

             Arabic
       time    need  old  new  old, in all  new, in all
      11:00       2    1    1  #            #
      11:15       2    1    1  #            #
      11:45       1    .    1               #
      12:00       2    1    1  #            #
      12:15       2    1    1  #            #
      12:30       2    1    1  #            #
      12:45       2    1    1  #            #
      13:00       2    1    1  #            #
      13:15       2    1    1  #            #
      13:30       2    1    1  #            #
      13:45       2    1    1  #            #

      THE WHOLE DAY                    old  new
      Agent-minutes short in Arabic    150  165
      Agent-minutes short in all       150  165
      Prayer times missed                0    0
      Agents over the allowed stretch    1    0

      """)
  })
}

test "a prayer that only a break in the notice could honor is missed, and the card says so"
    with scenarios {
  with_tool(() => {
    write_day(
      ["Mona,Arabic,10:00,15:00,,11:45", "Omar,Arabic,10:00,15:00,,12:00"],
      calls: [1, 1, 1, 1, 1, 1, 1, 1],
      from_hour: 12,
    )
    write_cards(["Mona,13:00-13:15", "Omar,12:45-13:00"])
    expect_report(
      "--cards cards --now 11:50 --notice 40 roster forecast",
      0,
      """
        CHANGES, as of 11:50 (40-minute notice)
          Omar: was 12:45-13:00; now 12:30-12:45

        BREAK CARDS

        Mona (Arabic)
          10:00-15:00  shift
          13:00-13:15  15-minute break
          NO BREAK could be fitted for the 11:45 prayer.

        Omar (Arabic)
          10:00-15:00  shift
          12:30-12:45  15-minute break, for the 12:00 prayer

        AGENTS SHORT, at the worst minute of each quarter hour

               Arabic
         time    need  old  new  old, in all  new, in all
        12:00       1    .    .
        12:15       1    .    .
        12:30       1    .    .
        12:45       1    .    .
        13:00       1    .    .
        13:15       1    .    .
        13:30       1    .    .
        13:45       1    .    .

        THE WHOLE DAY                    old  new
        Agent-minutes short in Arabic      0    0
        Agent-minutes short in all         0    0
        Prayer times missed                2    1
        Agents over the allowed stretch    0    0

        """,
      error: "Mona has no break for the 11:45 prayer",
    )
  })
}

test "the minutes of a break in the notice come off the front of what's left" with scenarios {
  with_tool(() => {
    write_day(
      ["Mona,Arabic,09:00,15:00,,"],
      calls: [2, 2, 2, 2, 1, 0, 2, 2, 2, 2, 2, 2],
      from_hour: 12,
    )
    write_cards(["Mona,10:45-11:05;13:30-14:00"])
    expect_report("--cards cards --now 10:40 --notice 15 roster forecast", 0, """
      CHANGES, as of 10:40 (15-minute notice)
        Mona: was 13:30-14:00; now 13:15-13:40

      BREAK CARDS

      Mona (Arabic)
        09:00-15:00  shift
        10:45-11:05  20-minute break
        13:15-13:40  25-minute break

      AGENTS SHORT, at the worst minute of each quarter hour

             Arabic
       time    need  old  new  old, in all  new, in all
      12:00       2    1    1  #            #
      12:15       2    1    1  #            #
      12:30       2    1    1  #            #
      12:45       2    1    1  #            #
      13:00       1    .    .
      13:30       2    2    2  ##           ##
      13:45       2    2    1  ##           #
      14:00       2    1    1  #            #
      14:15       2    1    1  #            #
      14:30       2    1    1  #            #
      14:45       2    1    1  #            #

      THE WHOLE DAY                    old  new
      Agent-minutes short in Arabic    180  160
      Agent-minutes short in all       180  160
      Prayer times missed                0    0
      Agents over the allowed stretch    0    0

      """)
  })
}

test "a notice runs past midnight, and changes neither what's dropped nor a NO CARD block"
    with scenarios {
  with_tool(() => {
    write_day(
      ["Hala,Arabic,22:00,02:00,,", "Nour,Arabic,21:00,01:00,,", "Sara,Arabic,20:00,00:10,,"],
      calls: [2, 2, 1, 0, 1, 1, 1, 1],
      from_hour: 0,
    )
    write_cards([
      "Hala,00:00-00:15", "Nour,22:00-22:30;00:05-00:20", "Sara,22:00-22:15;00:00-00:15",
    ])
    expect_report(
      "--cards cards --now 23:50 --notice 20 roster forecast",
      1,
      """
        NO CARD for Nour, who is left out of the tables
          No legal day is left at 23:50.
          Break minutes: 30 taken, 15 allowed.

        CHANGES, as of 23:50 (20-minute notice)
          Sara: was 00:00-00:15; now none

        BREAK CARDS

        Hala (Arabic)
          22:00-02:00  shift
          00:00-00:15  15-minute break

        Sara (Arabic)
          20:00-00:10  shift
          22:00-22:15  15-minute break

        AGENTS SHORT, at the worst minute of each quarter hour

               Arabic
         time    need  old  new  old, in all  new, in all
        00:00       2    2    2  ##           ##
        00:15       2    1    1  #            #
        00:30       1    .    .
        01:00       1    .    .
        01:15       1    .    .
        01:30       1    .    .
        01:45       1    .    .

        THE WHOLE DAY                    old  new
        Agent-minutes short in Arabic     35   35
        Agent-minutes short in all        35   35
        Prayer times missed                0    0
        Agents over the allowed stretch    0    0

        """,
      error: "no legal day is left at 23:50 for Nour",
    )
  })
}

test "a notice of 0 protects nothing, and isn't in the heading" with scenarios {
  with_tool(() => {
    write_day(["Mona,Arabic,10:00,14:00,,"], calls: [1, 1, 1, 1, 1, 1, 0, 1], from_hour: 11)
    write_cards(["Mona,11:30-11:45"])
    expect_report("--cards cards --now 11:30 --notice 0 roster forecast", 0, """
      CHANGES, as of 11:30
        Mona: was 11:30-11:45; now 12:30-12:45

      BREAK CARDS

      Mona (Arabic)
        10:00-14:00  shift
        12:30-12:45  15-minute break

      AGENTS SHORT, at the worst minute of each quarter hour

             Arabic
       time    need  old  new  old, in all  new, in all
      11:00       1    .    .
      11:15       1    .    .
      11:30       1    1    .  #
      11:45       1    .    .
      12:00       1    .    .
      12:15       1    .    .
      12:45       1    .    .

      THE WHOLE DAY                    old  new
      Agent-minutes short in Arabic     15    0
      Agent-minutes short in all        15    0
      Prayer times missed                0    0
      Agents over the allowed stretch    0    0

      """)
  })
}

test "--notice needs --cards, and a whole number from 0 to 2880" with scenarios {
  options = each(
    "--notice 10",
    "--notice 0",
    "--now 10:00 --notice 10",
    "--cards cards --now 10:00 --notice -1",
    "--cards cards --now 10:00 --notice 2881",
    "--cards cards --now 10:00 --notice 1.5",
  )
  with_tool(() => {
    write_cards([])
    result = run_command("{options} roster forecast")
    expect result.exit_code == 2
      and result.stdout.is_empty()
      and result.stderr.lines()[0].contains("--notice")
  })
}

test "the longest notice may start at the latest time" with scenarios {
  with_tool(() => {
    write_day(["Mona,Arabic,09:00,12:00,,"])
    write_cards(["Mona,10:00-10:15"])
    expect run_command("--cards cards --now 47:59 --notice 2880 roster forecast").stdout
      .starts_with("CHANGES, as of 47:59 (2880-minute notice)\n  None.\n\n")
  })
}

test "the notice gives way to the stretch, a pin and the minutes, with a warning for each"
    with scenarios {
  with_tool(() => {
    write_day(
      [
        "Mona,Arabic,09:00,13:00,,", "Omar,Arabic,09:00,13:00,11:45-12:00,",
        "Nour,Arabic,10:00,14:00,12:30-12:45,", "Sara,Arabic,10:00,14:00,,",
        "Hala,Arabic,10:00,12:00,,", "Adel,Arabic,10:00,14:00,11:00-11:15,",
      ],
      calls: List.filled(20, 0),
    )
    write_cards(["Nour,11:45-12:00", "Sara,11:45-12:00", "Hala,11:50-12:05"])
    command = "--cards cards --now 11:20 --notice 45 --save cards roster forecast"
    result = run_command(command)
    expect result.exit_code == 0
    expect result.stdout.cut_text("\n\nBREAK CARDS").0 == """
      CHANGES, as of 11:20 (45-minute notice)
        Mona: was none; now 12:00-12:15
        Omar: was none; now 11:45-12:00
        Nour: was 11:45-12:00; now 12:30-12:45
        Hala: was 11:50-12:05; now none
        Adel: was none; now 11:00-11:15
      """
    expect result.stderr
      == ["Mona", "Omar", "Nour"]
        .map(name => "breaks: warning: {name}'s breaks have to change during the notice\n")
        .join("")

    again = run_command(command)
    expect again.stdout.starts_with("CHANGES, as of 11:20 (45-minute notice)\n  None.\n")
      and again.stderr.is_empty()
  })
}

const mona_by_day = "Mona,Arabic,09:00,17:00,,"
const nour_by_night = "Nour,Arabic,22:00,06:00,,"

test "a --now that's the clock's time after midnight, or in the afternoon, is refused"
    with scenarios {
  with_tool(() => {
    write_day([mona_by_day, nour_by_night])
    write_cards([
      "Mona,11:00-11:15;13:00-13:30;15:15-15:30", "Nour,00:00-00:20;02:00-02:30;04:15-04:30",
    ])
    expect_refused("--now 01:55 --notice 10", "every shift starts after --now; did you mean 25:55?")
    expect_refused("--now 1:55", "every shift starts after --now; did you mean 13:55 or 25:55?")

    write_day([mona_by_day])
    expect_refused(
      "--now 1:55",
      "every shift starts after --now; did you mean 13:55? If not, write 01:55, with a leading zero",
    )
  })
}

test "--now is refused just when no shift has begun, and it could mean a time in one" (seed: u64)
    with scenarios {
  var rng = random.new(seed)
  shifts = List.filled_by(rng.below(4), _ => span(30 * rng.below(48), 60 + 60 * rng.below(16)))
  edges =
    shifts.flat_map(shift => [shift.start, shift.start - 720, shift.end - 720, shift.end - 1440])
  times = (edges + [30, 599, 600, rng.below(720)]).filter(time => time > 0)
  with_tool(() => {
    write_day(List.filled_by(shifts.size, name => roster_row("{name}", shifts[name])))
    for _ in 0..4 {
      now = times[rng.below(times.size)] - rng.below(2)
      check_now(shifts, now, has_zero: rng.below(3) == 0)
    }
  })
}

fn check_now(shifts: [Span], now: Int, has_zero: Bool) {
  is_bare = not has_zero and 60 <= now < 600
  meant = [now + 720, now + 1440].filter(
    later => (is_bare or later == now + 1440)
      and shifts.any(shift => shift.start <= later < shift.end)
  )
  write_cards([])
  result = run_command("--cards cards --now {typed(now, has_zero)} --save cards roster forecast")
  if meant.is_empty() or shifts.any(shift => shift.start <= now) {
    expect result.exit_code <= 1
    return
  }

  expect result.exit_code == 2 and result.stdout.is_empty()
  expect read_file("cards") == "agent,breaks\n"
  for later in [now + 720, now + 1440] {
    expect result.stderr.contains(typed(later, has_zero: true)) == meant.has(later)
  }

  padded = run_command("--cards cards --now {typed(now, has_zero: true)} roster forecast")
  expect result.stderr.contains("leading zero") == (padded.exit_code != 2)
}

test "a prayer that's typed as 2:53 for 14:53 is refused" with scenarios {
  with_tool(() => {
    write_day(["Mona,Arabic,09:00,17:00,,12:02;2:53"])
    expect run_command("roster forecast") == refusal(
      "roster: line 2: the 2:53 prayer is outside the shift; did you mean 14:53? "
        + "If not, write 02:53, with a leading zero"
    )
  })
}

test "a break that's corrected on the 12-hour clock is refused" with scenarios {
  (breaks, message) = each(
    (
      "1:00-1:30;15:15-15:30",
      "1:00-1:30 is outside the shift; did you mean 13:00-13:30? "
        + "If not, write 01:00-01:30, with a leading zero",
    ),
    (
      "12:45-1:15",
      "12:45-1:15 is outside the shift; did you mean 12:45-13:15? "
        + "If not, write 12:45-01:15, with a leading zero",
    ),
    // With a leading zero, it would overlap the next break.
    ("12:45-1:15;15:15-15:30", "12:45-1:15 is outside the shift; did you mean 12:45-13:15?"),
  )
  shift_end = if breaks == "12:45-1:15" { each("15:00", "17:00") } else { "17:00" }
  with_tool(() => {
    write_day(["Mona,Arabic,09:00,{shift_end},,"])
    write_cards(["Mona,11:00-11:15;{breaks}"])
    expect_refused("--now 13:40", "cards: line 2: {message}")
  })
}

test "a leading zero, or a bare time that's no slip, is taken as written" with scenarios {
  with_tool(() => {
    write_day(
      ["Mona,Arabic,09:00,15:00,,02:53;5:20", "Nour,Arabic,22:00,06:00,,4:15"],
      calls: [1],
      from_hour: 10,
    )
    write_cards(["Mona,01:00-01:30;9:30-9:45;12:00-12:30", "Nour,0:00-0:15;2:00-2:30;4:15-4:30"])
    expect_report("--cards cards --now 06:00 roster forecast", 0, """
      CHANGES, as of 06:00
        Mona: was 01:00-01:30; now none

      BREAK CARDS

      Mona (Arabic)
        09:00-15:00  shift
        09:30-09:45  15-minute break
        12:00-12:30  30-minute break
        To pray outside the shift: 02:53, 05:20

      Nour (Arabic)
        22:00-06:00  shift
        00:00-00:15  15-minute break
        02:00-02:30  30-minute break
        04:15-04:30  15-minute break, for the 04:15 prayer

      AGENTS SHORT, at the worst minute of each quarter hour

             Arabic
       time    need  old  new  old, in all  new, in all
      10:00       1    .    .

      THE WHOLE DAY                    old  new
      Agent-minutes short in Arabic      0    0
      Agent-minutes short in all         0    0
      Prayer times missed                0    0
      Agents over the allowed stretch    0    0

      """)
  })
}

// A time on a card: how it's typed, what that says, and what it says if it's bare and 12 hours out.
data TypedTime { text: Text, written: Int, later: Int }

fn type_time(edit rng: random.Rng, minute: Int) -> TypedTime {
  written = minute.floor_mod(if rng.below(3) == 0 { 1440 } else { 720 })
  has_zero = rng.below(6) == 0
  is_bare = not has_zero and 60 <= written < 600
  TypedTime {
    text: typed(written, has_zero),
    written,
    later: written + if is_bare { 720 } else { 0 },
  }
}

fn is_inside(shift: Span, from: Int, to: Int) -> Bool {
  (from - shift.start).floor_mod(1440) + (to - from).floor_mod(1440) <= shift.minutes()
}

test "a break is refused if it's only in the shift 12 hours later, and else is taken as written" (
  seed: u64,
) with scenarios {
  var rng = random.new(seed), breaks = List<(TypedTime, TypedTime)>()
  shift = span(15 * rng.below(96), 180 + 60 * rng.below(12))
  for _ in 0..1 + rng.below(3) {
    start = shift.start - 30 + 15 * rng.below(shift.minutes() / 15 + 3)
    breaks.push((type_time(edit rng, start), type_time(edit rng, start + 29 + rng.below(3))))
  }

  slip = breaks.first_where(
    ((from, to)) => is_inside(shift, from.later, to.later)
      and not is_inside(shift, from.written, to.written)
  )
  as_typed = breaks.map(((from, to)) => "{from.text}-{to.text}")
  padded = breaks.map(((from, to)) => "{clock.format(from.written)}-{clock.format(to.written)}")
  command = "--cards cards --now 23:59 --save cards roster forecast"
  with_tool(() => {
    // Omar has left, so there's no shift to compare his card with.
    write_day([roster_row("Mona", shift)])
    write_cards(["Omar,1:00-1:30", "MONA,{padded.join(";")}"])
    with_zeros = run_command(command)

    write_cards(["Omar,1:00-1:30", "MONA,{as_typed.join(";")}"])
    saved = read_file("cards")
    result = run_command(command)
    if slip is some((from, to)) {
      expect result.exit_code == 2 and result.stdout.is_empty() and read_file("cards") == saved
      expect result.stderr.starts_with("breaks: cards: line 3: ")
      expect result.stderr.contains("{clock.format(from.later)}-{clock.format(to.later)}")
      expect result.stderr.contains("leading zero") == (with_zeros.exit_code != 2)
    } else {
      expect result == with_zeros
    }
  })
}

test "a break in the notice stays, though the day is only legal with a later one too"
    with scenarios {
  with_tool(() => {
    write_day(
      ["Mona,Arabic,10:00,19:00,12:00-12:30,"],
      calls: [0, 0, 0, 1, 0, 1, 1, 1],
      from_hour: 15,
    )
    write_cards(["Mona,11:00-11:15;12:15-12:40;13:45-13:50;15:45-16:00"])
    expect_report(
      "--cards cards --now 10:55 --notice 180 roster forecast",
      0,
      """
        CHANGES, as of 10:55 (180-minute notice)
          Mona: was 12:15-12:40, 15:45-16:00; now 12:00-12:30, 16:00-16:10

        BREAK CARDS

        Mona (Arabic)
          10:00-19:00  shift
          11:00-11:15  15-minute break
          12:00-12:30  30-minute break, pinned
          13:45-13:50  5-minute break
          16:00-16:10  10-minute break

        AGENTS SHORT, at the worst minute of each quarter hour

               Arabic
         time    need  old  new  old, in all  new, in all
        15:45       1    1    .  #
        16:15       1    .    .
        16:30       1    .    .
        16:45       1    .    .

        THE WHOLE DAY                    old  new
        Agent-minutes short in Arabic     15    0
        Agent-minutes short in all        15    0
        Prayer times missed                0    0
        Agents over the allowed stretch    0    0

        """,
      error: "have to change during the notice",
    )
  })
}
