// Catches slips in a sheet by comparing what its entries quote. A wrong word number or parent would
// otherwise make the wrong amendments fall.
import ./entry { Entry }
import ./lines { Problem }

// An amendment to an amendment has to affect words that its parent inserts.
pub fn check_against_parent(entry: Entry, parent: Entry) {
  start = entry.start
  end = entry.thru else start
  (page, line) = (parent.start.page, parent.start.line)
  if [start, end].any(place => place.page != page or place.line != line) {
    fail Problem { message: "{entry.id} amends {parent.id}, so it has to be at p{page} l{line}" }
  }

  inserted = parent.inserted.words().list()
  if end.word > inserted.size {
    fail Problem { message: "{entry.id} names word {end.word}, but {parent.id} doesn't insert one" }
  }

  if entry.thru is none and not begins_with(inserted[start.word - 1..], entry.affected) {
    fail Problem { message: "{entry.id} misquotes what {parent.id} inserts at word {start.word}" }
  }
}

fn begins_with(words: [Str], quote: Str) -> Bool {
  quoted = quote.words().list()
  words.first_items(quoted.size) == quoted
}

// Amendments to the bill can't disagree about which word stands at a place. The quote of a passage
// with `thru` may be shortened, so it says nothing.
pub fn check_against_each_other(entries: [Entry]) {
  var seen = Map<(Int, Int, Int), (Text, Text)>()
  for entry in entries {
    if entry.parent is not none or entry.thru is not none { continue }
    for offset, word in entry.affected.words().list() {
      place = (entry.start.page, entry.start.line, entry.start.word + offset)
      (first_id, first_word) = seen.get_or_insert(place, (entry.id, word))
      if first_word != word {
        location = "p{place.0} l{place.1} w{place.2}"
        fail Problem { message: "{first_id} and {entry.id} quote different words at {location}" }
      }
    }
  }
}
