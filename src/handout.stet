// The file of the cards that were handed out, which --save writes.
import csv
import ./card { Card }

// Returns the file that has a row for each card.
pub fn file_for(cards: [Card]) -> Text {
  var writer = csv.Writer.for_programs(',', line_ending: :lf)
  writer.write_row(["agent", "breaks"])
  for card in cards {
    writer.write_row([card.agent.name, card.breaks.map(rest => "{rest}").join(";")])
  }

  writer.take_text()
}
