// Reads the CSV files that team leaders save from their spreadsheets.
import csv
import unicode
import ./clock { Minute, Span, TimeOfDay, minutes_per_day }

// A mistake in an input file.
pub data Mistake { line: Int, message: Text }

pub type Row { pub readonly line: Int, cells: Map<Text, Text> }

// Returns the rows that aren't blank. The header has to name every one of `columns`, so that a
// misspelled heading can't silently drop everyone's pinned breaks. Other columns are ignored, but
// one that has no heading has to be empty, since its cells may have slipped out of another.
pub fn rows(text: Str, columns: [Str]) -> List<Row> {
  read_rows(text, columns) catch csv.ParseError(e) {
    fail Mistake { line: e.line, message: "{e.kind.message()}" }
  }
}

fn read_rows(text: Str, columns: [Str]) -> List<Row> {
  var reader = csv.reader(text, ',')
  headings = read_headings(edit reader)
  for column in columns {
    if not headings.has(column) {
      fail Mistake { line: 1, message: "there's no column named {column}" }
    }
  }

  var found = List<Row>()
  while reader.next() {
    if reader.row.size != headings.size {
      fail csv.ParseError { line: reader.line, kind: :wrong_cell_count }
    }

    var cells = Map<Text, Text>()
    for at, heading in headings {
      cell = as_seen(reader.row[at])
      if heading.is_empty() and not cell.is_empty() {
        fail Mistake { line: reader.line, message: "\"{cell}\" is in a column that has no heading" }
      }

      if columns.has(heading) { cells[heading] = cell }
    }

    if cells.any((_, cell) => not cell.is_empty()) { found.push(Row { line: reader.line, cells }) }
  }

  found
}

// Any number of headings may be blank. csv.named_reader would refuse two that are each a space.
fn read_headings(edit reader: csv.Reader) -> List<Text> {
  if not reader.next() { return [] }
  headings = reader.row.map(cell => as_seen(cell).lower_ascii())
  named = headings.filter(heading => not heading.is_empty())
  if Set.of(named).size < named.size {
    fail csv.ParseError { line: reader.line, kind: :duplicate_column }
  }

  headings
}

// Leaves out what a spreadsheet doesn't show, such as the direction marks in pasted Arabic, and
// puts one space between words. Joiners stay, since they change the shape of the letters beside
// them.
fn as_seen(cell: Str) -> Text {
  var visible = ""
  for c in cell.chars {
    is_joiner = c is '\u{200c}' | '\u{200d}'
    if is_joiner or not unicode.is_default_ignorable(c) { visible.push_char(c) }
  }

  unicode.words(visible).join(" ")
}

pub fn Row.mistake(self, message: Str) -> Mistake { Mistake { line: @line, message } }

pub fn Row.cell(self, column: Str) -> Str {
  @cells.get(column) else panic("only the columns that were asked for are read")
}

// Returns the items of a cell that has semicolons or commas between them.
pub fn Row.items(self, column: Str) -> List<Str> {
  separators = ascii_set(";,")
  items = @cell(column).split_in(separators).map(item => unicode.trim(item))
  items.filter(item => not item.is_empty())
}

pub fn Row.parse_time(self, text: Str) -> TimeOfDay {
  clock.parse(text) else fail @mistake("expected a time such as 13:30, but got \"{text}\"")
}

// Reads the first span with these times that starts at `earliest` or later.
pub fn Row.parse_times(self, from: Str, to: Str, earliest: TimeOfDay) -> Span {
  start = clock.next_at(@parse_time(from), earliest)
  minutes = (@parse_time(to) - start).floor_mod(minutes_per_day)
  if minutes == 0 {
    fail @mistake("{from}-{to} starts and ends at the same time")
  }

  end = Minute.of(start + minutes) else fail @mistake("{from}-{to} is outside the shift")
  Span { start, end }
}

// An item such as 13:00-13:30: all that was typed, each of its times, and how it's read.
pub data TypedSpan { text: Str, from: Str, to: Str, span: Span }

// `noun` is what a mistake calls the item, such as "a break".
pub fn Row.parse_span(self, text: Str, noun: Str, earliest: TimeOfDay) -> TypedSpan {
  (before, some(after)) =
    text.cut('-') else fail @mistake("expected {noun} such as 13:00-13:30, but got \"{text}\"")
  (from, to) = (before.trim(), after.trim())
  TypedSpan { text, from, to, span: @parse_times(from, to, earliest) }
}
