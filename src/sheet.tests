import random

// Direction marks, embeddings and isolates, a zero-width space, a word joiner, a byte-order mark
// and a soft hyphen.
const unseen: List<Text> = [
  "\u{200e}",
  "\u{200f}",
  "\u{61c}",
  "\u{202a}",
  "\u{202b}",
  "\u{202c}",
  "\u{2067}",
  "\u{2069}",
  "\u{200b}",
  "\u{2060}",
  "\u{feff}",
  "\u{ad}",
]

const spaces: List<Text> = [" ", "  ", "\u{a0}", " \u{202f}", "\t"]

// Returns a cell that a person couldn't tell from this one in a spreadsheet.
fn lookalike(edit rng: random.Rng, cell: Str) -> Text {
  var text = ""
  for c in " {cell} ".chars {
    if rng.below(3) == 0 { text.add(unseen[rng.below(unseen.size)]) }
    if c == ' ' { text.add(spaces[rng.below(spaces.size)]) } else { text.push_char(c) }
  }

  text
}

test "headings and cells that look the same are read the same" (seed: u64) {
  var rng = random.new(seed)
  lines: List<List<Text>> = [
    ["agent", "languages", "pinned"],
    ["منى عادل", "العربية; English", "13:00 - 13:30"],
    ["", "", ""],
    ["Omar Farouk", "French", ""],
  ]
  text = lines.map(line => line.map(cell => lookalike(edit rng, cell)).join(",")).join("\n")
  columns = lines[0].map(name => name[..])
  read = rows(text, columns).map(row => columns.map(column => "{row.cell(column)}"))
  expect read == [lines[1], lines[3]]
}

test "a joiner stays in a name, since it changes how the letters look" {
  name = each("علي\u{200c}رضا", "ه\u{200d}. سمير")
  expect rows("agent\n{name}", ["agent"])[0].cell("agent") == name
}
