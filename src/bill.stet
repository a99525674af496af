// The text that the sheet amends, with the place of each word.
import ./entry { Number, Place, Position }
import ./lines { Problem }
import ./shorthand

pub type Bill {
  pub readonly lines: List<(Number, Number)>,  // each one's page and number, even if it's empty
  pub readonly words: List<Text>,
  pub readonly places: List<Place>,  // one for each word
}
  claim @places.size == @words.size

  // Places rise, so no two words or lines have the same one.
  claim every later, place in @places {
    every earlier in 0..later { @places[earlier].position() < place.position() }
  }

  claim every later, line in @lines {
    every earlier in 0..later { @lines[earlier] < line }
  }

  // The words of a line are numbered without gaps.
  claim every a, one in @places {
    every b, other in @places {
      if one.shares_line(other) { one.word - other.word == a - b }
    }
  }

  // Every word is on one of the lines.
  claim every place in @places { @lines.has((place.page, place.line)) }

// Fails at the first bad line.
pub fn Bill.read(text: Str) -> Bill {
  var bill = Bill { lines: [], words: [], places: [] }
  lines.each_line(text, written => {
    (page, line, words) = shorthand.read_bill_line(written)
    bill.add_line(page, line, words)
  })

  bill
}

fn Bill.add_line(edit self, page: Number, line: Number, words: [Text]) {
  if @lines.last() is some(last) and (page, line) <= last {
    fail Problem { message: "expected a place after p{last.0} l{last.1}" }
  }

  @lines.push((page, line))
  @words.extend(words)
  @places += List.filled_by(words.size, at => Place { page, line, word: at + 1 })
}

// How many of the bill's words stand before this position.
pub fn Bill.count_before(self, position: Position) -> Size {
  claim result <= @places.size
  claim every at, place in @places { (at < result) == (place.position() < position) }

  @places.partition_point(place => place.position() < position)
}

// The index of the word at this position, if the bill has one there.
pub fn Bill.find(self, position: Position) -> Size? {
  claim if result is some(at) { at < @places.size }
  claim every at, place in @places { (result == at) == (place.position() == position) }

  at = @count_before(position)
  if at < @places.size and @places[at].position() == position { at } else { none }
}
