import random

// Direction marks, embeddings and isolates, a zero-width space, a word joiner, a byte-order mark
// and a soft hyphen.
const unseen: List<Text> = [
  "\u{200e}",
  "\u{200f}",
  "\u{61c}",
  "\u{202a}",
  "\u{202b}",
  "\u{202c}",
  "\u{2067}",
  "\u{2069}",
  "\u{200b}",
  "\u{2060}",
  "\u{feff}",
  "\u{ad}",
]

const spaces: List<Text> = [" ", "  ", "\u{a0}", " \u{202f}", "\t"]

// Returns a cell that a person couldn't tell from this one in a spreadsheet.
fn lookalike(edit rng: random.Rng, cell: Str) -> Text {
  var text = ""
  for c in " {cell} ".chars {
    if rng.below(3) == 0 { text.add(unseen[rng.below(unseen.size)]) }
    if c == ' ' { text.add(spaces[rng.below(spaces.size)]) } else { text.push_char(c) }
  }

  text
}

test "headings and cells that look the same are read the same" (seed: u64) {
  var rng = random.new(seed)
  lines: List<List<Text>> = [
    ["agent", "languages", "pinned"],
    ["منى عادل", "العربية; English", "13:00 - 13:30"],
    ["", "", ""],
    ["Omar Farouk", "French", ""],
  ]
  text = lines.map(line => line.map(cell => lookalike(edit rng, cell)).join(",")).join("\n")
  columns = lines[0].map(name => name[..])
  read = rows(text, columns).map(row => columns.map(column => "{row.cell(column)}"))
  expect read == [lines[1], lines[3]]
}

test "a joiner stays in a name, since it changes how the letters look" {
  name = each("علي\u{200c}رضا", "ه\u{200d}. سمير")
  expect rows("agent\n{name}", ["agent"])[0].cell("agent") == name
}

test "what's typed in a cell is read or refused, unless it's under some other heading" (seed: u64) {
  var rng = random.new(seed), headings: List<Text> = ["agent", "prayers", "team"]
  headings += List.filled(1 + rng.below(3), "")
  rng.shuffle(edit headings)

  // Blank headings may all be alike, as a spreadsheet would save them.
  blanks = ["", " ", lookalike(edit rng, "")]
  header = headings.map(name => if name.is_empty() { blanks[rng.below(3)] } else { name }).join(",")
  for at, heading in headings {
    name = if rng.below(2) == 0 { "Mona" } else { "" }
    var cells = headings.map(each => lookalike(edit rng, if each == "agent" { name } else { "" }))
    empty_rows = "\n{headings.map(_ => blanks[rng.below(3)]).join(",")}".repeat(at)
    cells[at] = lookalike(edit rng, "14:53")
    text = "{header}{empty_rows}\n{cells.join(",")}"

    if heading.is_empty() {
      message = `"14:53" is in a column that has no heading`
      expect rows(text, ["agent", "prayers"]) fails Mistake { line: 2 + at, message }
    } else if heading == "team" {
      read = rows(text, ["agent", "prayers"]).map(row => "{row.cell("agent")}{row.cell("prayers")}")
      expect read.join("") == name
    } else {
      expect rows(text, ["agent", "prayers"]).map(row => "{row.cell(heading)}") == ["14:53"]
    }
  }
}

test "a repeated heading, or a row of the wrong length, is a mistake" {
  (text, line, message) = each(
    ("agent,team,Team ", 1, "two columns have the same name"),
    ("\nagent,agent", 2, "two columns have the same name"),
    ("agent,\nMona", 2, "a row has a different number of cells than the header"),
    ("agent,\n\n\"Mona\nAdel\",,", 3, "a row has a different number of cells than the header"),
    ("", 1, "there's no column named agent"),
  )
  expect rows(text, ["agent"]) fails Mistake { line, message }
}
