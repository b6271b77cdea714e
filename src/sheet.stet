// Reads the CSV files that team leaders save from their spreadsheets.
import csv
import unicode
import ./clock { TimeOfDay }

// A mistake in an input file.
pub data Mistake { line: Int, message: Text }

pub type Row { pub readonly line: Int, cells: Map<Text, Text> }

// Returns the rows that aren't blank. The header has to name every one of `columns`, so that a
// misspelled heading can't silently drop everyone's pinned breaks. Other columns are ignored.
pub fn rows(text: Str, columns: [Str]) -> List<Row> {
  read_rows(text, columns) catch csv.ParseError(e) {
    fail Mistake { line: e.line, message: "{e.kind.message()}" }
  }
}

fn read_rows(text: Str, columns: [Str]) -> List<Row> {
  var reader = csv.named_reader(text, ',')
  reader.rename_columns(name => as_seen(name).lower_ascii())
  for column in columns {
    if not reader.names.has(column) {
      fail Mistake { line: 1, message: "there's no column named {column}" }
    }
  }

  var found = List<Row>()
  while reader.next() {
    var cells = Map<Text, Text>()
    for column in columns {
      cells[column] = as_seen(reader.get(column) else panic("the header has this column"))
    }

    if cells.any((_, cell) => not cell.is_empty()) { found.push(Row { line: reader.line, cells }) }
  }

  found
}

// Leaves out what a spreadsheet doesn't show, such as the direction marks in pasted Arabic, and
// puts one space between words. Joiners stay, since they change the shape of the letters beside
// them.
fn as_seen(cell: Str) -> Text {
  var visible = ""
  for c in cell.chars {
    is_joiner = c is '\u{200c}' | '\u{200d}'
    if is_joiner or not unicode.is_default_ignorable(c) { visible.push_char(c) }
  }

  unicode.words(visible).join(" ")
}

pub fn Row.mistake(self, message: Str) -> Mistake { Mistake { line: @line, message } }

pub fn Row.cell(self, column: Str) -> Str {
  @cells.get(column) else panic("only the columns that were asked for are read")
}

// Returns the items of a cell that has semicolons or commas between them.
pub fn Row.items(self, column: Str) -> List<Str> {
  separators = ascii_set(";,")
  items = @cell(column).split_in(separators).map(item => unicode.trim(item))
  items.filter(item => not item.is_empty())
}

pub fn Row.parse_time(self, text: Str) -> TimeOfDay {
  clock.parse(text) else fail @mistake("expected a time such as 13:30, but got \"{text}\"")
}
