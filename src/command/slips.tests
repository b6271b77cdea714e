// Slips of the clock: in --now, in a prayer time and in the cards file.
import random
import server/scenarios { read_file, run_command }
import /src/clock { Span }
import /src/main { expect_whole_report, refusal, section, with_tool, write_cards, write_day }
import /src/samples { roster_row, span, typed }

const mona_by_day = "Mona,Arabic,09:00,17:00,,"
const nour_by_night = "Nour,Arabic,22:00,06:00,,"

// Replans over the saved cards, and expects a refusal that leaves them as they were.
fn expect_refused(options: Str, message: Str) {
  saved = read_file("cards")
  expect run_command("--cards cards {options} --save cards roster forecast") == refusal(message)
  expect read_file("cards") == saved
}

test "a --now that's the clock's time after midnight, or in the afternoon, is refused"
    with scenarios {
  with_tool(() => {
    write_day([mona_by_day, nour_by_night])
    write_cards([
      "Mona,11:00-11:15;13:00-13:30;15:15-15:30", "Nour,00:00-00:20;02:00-02:30;04:15-04:30",
    ])
    expect_refused("--now 01:55 --notice 10", "every shift starts after --now; did you mean 25:55?")
    expect_refused("--now 1:55", "every shift starts after --now; did you mean 13:55 or 25:55?")

    write_day([mona_by_day])
    expect_refused(
      "--now 1:55",
      "every shift starts after --now; did you mean 13:55? If not, write 01:55, with a leading zero",
    )
  })
}

test "--now is refused just when no shift has begun, and it could mean a time in one" (seed: u64)
    with scenarios {
  var rng = random.new(seed)
  shifts = List.filled_by(rng.below(4), _ => span(30 * rng.below(48), 60 + 60 * rng.below(16)))
  edges =
    shifts.flat_map(shift => [shift.start, shift.start - 720, shift.end - 720, shift.end - 1440])
  times = (edges + [30, 599, 600, rng.below(720)]).filter(time => time > 0)
  with_tool(() => {
    write_day(List.filled_by(shifts.size, name => roster_row("{name}", shifts[name])))
    for _ in 0..4 {
      now = times[rng.below(times.size)] - rng.below(2)
      check_now(shifts, now, has_zero: rng.below(3) == 0)
    }
  })
}

fn check_now(shifts: [Span], now: Int, has_zero: Bool) {
  is_bare = not has_zero and 60 <= now < 600
  meant = [now + 720, now + 1440].filter(
    later => (is_bare or later == now + 1440)
      and shifts.any(shift => shift.start <= later < shift.end)
  )
  write_cards([])
  result = run_command("--cards cards --now {typed(now, has_zero)} --save cards roster forecast")
  if meant.is_empty() or shifts.any(shift => shift.start <= now) {
    expect result.exit_code <= 1
    return
  }

  expect result.exit_code == 2 and result.stdout.is_empty()
  expect read_file("cards") == "agent,breaks\n"
  for later in [now + 720, now + 1440] {
    expect result.stderr.contains(typed(later, has_zero: true)) == meant.has(later)
  }

  padded = run_command("--cards cards --now {typed(now, has_zero: true)} roster forecast")
  expect result.stderr.contains("leading zero") == (padded.exit_code != 2)
}

test "a prayer that's typed as 2:53 for 14:53 is refused" with scenarios {
  with_tool(() => {
    write_day(["Mona,Arabic,09:00,17:00,,12:02;2:53"])
    expect run_command("roster forecast") == refusal(
      "roster: line 2: the 2:53 prayer is outside the shift; did you mean 14:53? "
        + "If not, write 02:53, with a leading zero"
    )
  })
}

test "a break that's corrected on the 12-hour clock is refused" with scenarios {
  (breaks, message) = each(
    (
      "1:00-1:30;15:15-15:30",
      "1:00-1:30 is outside the shift; did you mean 13:00-13:30? "
        + "If not, write 01:00-01:30, with a leading zero",
    ),
    (
      "12:45-1:15",
      "12:45-1:15 is outside the shift; did you mean 12:45-13:15? "
        + "If not, write 12:45-01:15, with a leading zero",
    ),
    // With a leading zero, it would overlap the next break.
    ("12:45-1:15;15:15-15:30", "12:45-1:15 is outside the shift; did you mean 12:45-13:15?"),
  )
  shift_end = if breaks == "12:45-1:15" { each("15:00", "17:00") } else { "17:00" }
  with_tool(() => {
    write_day(["Mona,Arabic,09:00,{shift_end},,"])
    write_cards(["Mona,11:00-11:15;{breaks}"])
    expect_refused("--now 13:40", "cards: line 2: {message}")
  })
}

test "a leading zero, or a bare time that's no slip, is taken as written" with scenarios {
  with_tool(() => {
    write_day(
      ["Mona,Arabic,09:00,15:00,,02:53;5:20", "Nour,Arabic,22:00,06:00,,4:15"],
      calls: [1],
      from_hour: 10,
    )
    write_cards(["Mona,01:00-01:30;9:30-9:45;12:00-12:30", "Nour,0:00-0:15;2:00-2:30;4:15-4:30"])
    result = run_command("--cards cards --now 06:00 roster forecast")
    expect section(result, "CHANGES") == ["Mona: was 01:00-01:30; now none"]
    expect section(result, "Mona").has("To pray outside the shift: 02:53, 05:20")
    expect section(result, "Nour").has("04:15-04:30  15-minute break, for the 04:15 prayer")
    expect_whole_report(result, "no_slips")
  })
}

// A time on a card: how it's typed, what that says, and what it says if it's bare and 12 hours out.
data TypedTime { text: Text, written: Int, later: Int }

fn type_time(edit rng: random.Rng, minute: Int) -> TypedTime {
  written = minute.floor_mod(if rng.below(3) == 0 { 1440 } else { 720 })
  has_zero = rng.below(6) == 0
  is_bare = not has_zero and 60 <= written < 600
  TypedTime {
    text: typed(written, has_zero),
    written,
    later: written + if is_bare { 720 } else { 0 },
  }
}

fn is_inside(shift: Span, from: Int, to: Int) -> Bool {
  (from - shift.start).floor_mod(1440) + (to - from).floor_mod(1440) <= shift.minutes()
}

test "a break is refused if it's only in the shift 12 hours later, and else is taken as written" (
  seed: u64,
) with scenarios {
  var rng = random.new(seed), breaks = List<(TypedTime, TypedTime)>()
  shift = span(15 * rng.below(96), 180 + 60 * rng.below(12))
  for _ in 0..1 + rng.below(3) {
    start = shift.start - 30 + 15 * rng.below(shift.minutes() / 15 + 3)
    breaks.push((type_time(edit rng, start), type_time(edit rng, start + 29 + rng.below(3))))
  }

  slip = breaks.first_where(
    ((from, to)) => is_inside(shift, from.later, to.later)
      and not is_inside(shift, from.written, to.written)
  )
  as_typed = breaks.map(((from, to)) => "{from.text}-{to.text}")
  padded = breaks.map(((from, to)) => "{clock.format(from.written)}-{clock.format(to.written)}")
  command = "--cards cards --now 23:59 --save cards roster forecast"
  with_tool(() => {
    // Omar has left, so there's no shift to compare his card with.
    write_day([roster_row("Mona", shift)])
    write_cards(["Omar,1:00-1:30", "MONA,{padded.join(";")}"])
    with_zeros = run_command(command)

    write_cards(["Omar,1:00-1:30", "MONA,{as_typed.join(";")}"])
    saved = read_file("cards")
    result = run_command(command)
    if slip is some((from, to)) {
      expect result.exit_code == 2 and result.stdout.is_empty() and read_file("cards") == saved
      expect result.stderr.starts_with("breaks: cards: line 3: ")
      expect result.stderr.contains("{clock.format(from.later)}-{clock.format(to.later)}")
      expect result.stderr.contains("leading zero") == (with_zeros.exit_code != 2)
    } else {
      expect result == with_zeros
    }
  })
}
