// The text that the sheet amends, with the place of each word.
import ./entry { Number, Place, Position }
import ./lines { Problem }
import ./shorthand

pub type Bill {
  pub readonly lines: List<(Number, Number)>,  // each one's page and number, even if it's empty
  pub readonly words: List<Text>,
  pub readonly places: List<Place>,  // one for each word
}

// Fails at the first bad line.
pub fn Bill.read(text: Str) -> Bill {
  var bill = Bill { lines: [], words: [], places: [] }
  lines.each_line(text, written => {
    (page, line, words) = shorthand.read_bill_line(written)
    bill.add_line(page, line, words)
  })

  bill
}

fn Bill.add_line(edit self, page: Number, line: Number, words: [Text]) {
  if @lines.last() is some(last) and (page, line) <= last {
    fail Problem { message: "expected a place after p{last.0} l{last.1}" }
  }

  @lines.push((page, line))
  @words.extend(words)
  @places += List.filled_by(words.size, at => Place { page, line, word: at + 1 })
}

// How many of the bill's words stand before this position.
pub fn Bill.count_before(self, position: Position) -> Size {
  @places.partition_point(place => place.position() < position)
}

// The index of the word at this position, if the bill has one there.
pub fn Bill.find(self, position: Position) -> Size? {
  at = @count_before(position)
  if at < @places.size and @places[at].position() == position { at } else { none }
}
