// Catches slips in a sheet by comparing what its entries quote. A wrong word number or parent would
// otherwise make the wrong amendments fall.
import ./entry { Entry, Place, Position }
import ./lines { Problem }

const ways_to_write_dots: List<Text> = ["...", "…", ". . ."]

// Without `thru`, an entry's end is found by counting the words that it quotes.
pub fn check_for_dots(entries: [Entry]) {
  claim succeeds == every entry in entries { not hides_its_end(entry) }

  for entry in entries {
    if entry.parent is not none or entry.thru is not none { continue }
    if not ways_to_write_dots.any(dots => entry.affected.contains(dots)) { continue }
    fail Problem {
      message: match entry.action {
        :strike => "{entry.id} has dots in the words that it strikes, so it needs `thru`"
        :after =>
          "{entry.id} has dots in its `after`: quote only the words just before the insertion"
      },
    }
  }
}

// Dots leave out words of the bill, and without `thru` nothing says how many.
pub spec fn hides_its_end(entry: Entry) -> Bool {
  quote = entry.affected
  entry.parent is none
    and entry.thru is none
    and (quote.contains("...") or quote.contains("…") or quote.contains(". . ."))
}

// An amendment to an amendment has to affect words that its parent inserts.
pub fn check_against_parent(entry: Entry, parent: Entry) {
  claim succeeds == quotes_parent(entry, parent)

  start = entry.start
  end = entry.thru else start
  (page, line) = (parent.start.page, parent.start.line)
  if [start, end].any(place => place.page != page or place.line != line) {
    fail Problem { message: "{entry.id} amends {parent.id}, so it has to be at p{page} l{line}" }
  }

  inserted = parent.inserted.words().list()
  if end.word > inserted.size {
    fail Problem { message: "{entry.id} names word {end.word}, but {parent.id} doesn't insert one" }
  }

  (_, _, last) = entry.end()
  is_right = start.word <= end.word
    and last <= inserted.size
    and is_quote_of(entry, inserted[start.word - 1..last])
  if not is_right {
    fail Problem { message: "{entry.id} misquotes what {parent.id} inserts at word {start.word}" }
  }
}

// The quote starts at the word that the entry names. With `thru` it stays inside the passage, and
// may stop short or have dots.
pub spec fn quotes_parent(entry: Entry, parent: Entry) -> Bool {
  (quote, inserted) = (entry.affected.word_list(), parent.inserted.word_list())
  (start, end) = (entry.start, entry.thru else entry.start)
  if start.page != parent.start.page or start.line != parent.start.line { return false }
  if end.page != start.page or end.line != start.line { return false }
  if not start.word <= end.word <= inserted.size { return false }
  if entry.thru is none { return quote.is_prefix_of(inserted[start.word - 1..]) }
  passage = inserted[start.word - 1..end.word]
  stands_for(quote, passage)
}

// What a quote may be, if `thru` gives the passage's end.
pub spec fn stands_for(quote: [[u8]], passage: [[u8]]) -> Bool {
  quote.is_prefix_of(passage) or abridges(quote, passage)
}

// Dots stand for any run of words, and every other word for itself.
spec fn abridges(quote: [[u8]], passage: [[u8]]) -> Bool {
  decreases quote.size

  word = quote.last() else return passage.size == 0
  earlier = quote[..quote.size - 1]
  if word == "..." or word == "…" {
    any size in 0..=passage.size { abridges(earlier, passage[..size]) }
  } else {
    passage.size > 0
      and passage[passage.size - 1] == word
      and abridges(earlier, passage[..passage.size - 1])
  }
}

pub fn begins_with(words: [Str], quote: [Str]) -> Bool { words.first_items(quote.size) == quote }

// Whether the entry truly quotes the passage from its start to its end. Only with `thru` do dots
// stand for words left out.
pub fn is_quote_of(entry: Entry, passage: [Str]) -> Bool {
  quote = entry.affected.words().list()
  begins_with(passage, quote) or (entry.thru is not none and is_shortened(quote, passage))
}

fn is_dots(word: Str) -> Bool { word == "..." or word == "…" }

fn is_shortened(quote: [Str], passage: [Str]) -> Bool {
  claim result == abridges(quote, passage)

  // fits[n] is whether the quote so far can stand for the passage's first n words.
  var fits = List.filled_by(passage.size + 1, size => size == 0)
  for at, word in quote {
    invariant every size, fit in fits { fit == abridges(quote[..at], passage[..size]) }

    shortest = fits.find(true) else fits.size
    fits = List.filled_by(fits.size, size => {
      if is_dots(word) {
        size >= shortest
      } else {
        size > 0 and fits[size - 1] and passage[size - 1] == word
      }
    })
  }

  fits[passage.size]
}

// Amendments to the bill can't disagree about which word stands at a place.
pub fn check_against_each_other(entries: [Entry]) {
  var seen = Map<Position, (Text, Text)>()
  for entry in entries {
    if entry.parent is not none { continue }

    // A quote that's too long would put words at places outside its passage.
    check_length(entry)
    for (place, word) in placed_words(entry) {
      (first_id, first_word) = seen.get_or_insert(place, (entry.id, word))
      if first_word != word {
        location = "p{place.0} l{place.1} w{place.2}"
        fail Problem { message: "{first_id} and {entry.id} quote different words at {location}" }
      }
    }
  }
}

// A passage on one line of the bill can't have fewer words than are quoted from it.
pub fn check_length(entry: Entry) {
  if entry.parent is not none { return }
  (start, some(end)) = (entry.start, entry.thru) else return
  quoted = entry.affected.words().list().count(word => not is_dots(word))
  if start.shares_line(end) and quoted > end.word - start.word + 1 {
    fail Problem { message: "{entry.id} quotes more words than its passage has" }
  }
}

// The quoted words whose places are known. With dots, those are the words before the first dots,
// and those after the last that are on the passage's last line.
fn placed_words(entry: Entry) -> List<(Position, Text)> {
  (start, quote) = (entry.start, entry.affected.words().list())
  end = entry.thru else return counted_from(start, start.word, quote)
  runs = quote.split_where(word => is_dots(word))
  opening = counted_from(start, start.word, runs[0])
  if runs.size == 1 { return opening }
  closing = runs[runs.size - 1].last_items(end.word)
  opening + counted_from(end, end.word - closing.size + 1, closing)
}

fn counted_from(line: Place, first: Int, words: [Str]) -> List<(Position, Text)> {
  List.filled_by(words.size, at => ((line.page, line.line, first + at), "{words[at]}"))
}
