// What the tests in command/ share. They run the real main, and the real Python, on a simulated
// machine. There's a file of them for each topic.
import server/scenarios { CommandResult, write_file }
import ./clock
import ./samples { roster_header }

pub const roster_text = """
  {roster_header}
  Mona,Arabic;English,11:00,14:00,,12:02
  Omar,Arabic,11:00,14:00,12:45-13:00,
  Nour,Arabic,11:00,14:00,,
  """

pub const forecast_text = """
  time,language,calls,handle_seconds
  12:45,Arabic,0.5,180
  13:00,Arabic,2,180
  13:00,English,0.5,180
  """

// Runs the scene on a machine that has those two files, as roster and forecast.
pub fn with_tool(scene: fn()) {
  files: [(Str, [u8])] = [("roster", roster_text), ("forecast", forecast_text)]
  scenarios.run(main, autostart: false, files: files, scene)
}

pub fn write_roster(rows: [Text]) { write_file("roster", "{roster_header}\n{rows.join("\n")}") }

pub fn write_forecast(rows: [Text]) {
  write_file("forecast", "time,language,calls,handle_seconds\n" + rows.join("\n") + "\n")
}

// A row for each quarter hour, usually from 9:00 on.
pub fn forecast_rows(language: Str, calls: [Int], from_hour: Int = 9) -> List<Text> {
  List.filled_by(
    calls.size,
    i => "{clock.format(60 * from_hour + 15 * i)},{language},{calls[i]},180",
  )
}

// Writes a roster that has these rows, and a forecast of Arabic calls.
pub fn write_day(rows: [Text], calls: [Int] = [1, 1, 1, 1], from_hour: Int = 9) {
  write_roster(rows)
  write_forecast(forecast_rows("Arabic", calls, from_hour))
}

pub fn write_cards(rows: [Text]) { write_file("cards", "agent,breaks\n" + rows.join("\n")) }

// Her pin takes all of her minutes, and leaves too long a stretch before it.
pub const stuck_mona = "Mona,Arabic,09:00,17:00,12:30-13:30,"

pub fn refusal(message: Str) -> CommandResult {
  CommandResult { exit_code: 2, stderr: "breaks: {message}\n" }
}

// The lines of the report's section that begins with `heading`, less that one and their indents.
pub fn section(result: CommandResult, heading: Str) -> List<Text> {
  found = result.stdout.split_text("\n\n").first_where(text => text.starts_with(heading))
    else panic("the report has no such section")
  found.lines()[1..].map(line => "{line.trim()}")
}

const reports = embed "command/reports/"

// The whole report that's expected, from a file in command/reports/.
pub fn report_named(name: Str) -> Text {
  (_, bytes) =
    reports.first_where(((file, _)) => file == "{name}.txt") else panic("there's no such report")
  bytes.utf8_lossy()
}

pub fn expect_whole_report(result: CommandResult, name: Str, exit_code: Int = 0) {
  expect result.stdout == report_named(name) and result.exit_code == exit_code
}
