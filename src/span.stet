// The stretch of text that an amendment affects, and how two of them lie.
import ./entry { Entry, Place, Position }
import ./lines { Problem }

// Word n of a line has slot 2n, and the gap after it has slot 2n + 1. So an insertion is inside a
// struck passage only if the words on both sides of it are.
pub data Point { page: Int, line: Int, slot: Int }

Point is Ordered

pub data Span { first: Point, last: Point } where first <= last

pub type Overlap = apart | same | inside | around | crossing

pub fn Span.of_entry(entry: Entry) -> Span {
  claim fails == is_before(last_named(entry), first_named(entry))
  claim if succeeds { is_span_of(result, entry) }

  // A strike covers the words that the entry names, and no others. An insertion covers none.
  claim if succeeds {
    every word: Place {
      covers(result, Point { page: word.page, line: word.line, slot: 2 * word.word })
        == strikes(entry, word)
    }
  }

  (first, last) = (point(entry.start.position()), point(entry.end()))
  if last < first { fail Problem { message: "{entry.id} ends before it starts" } }

  gap = Point { ..last, slot: last.slot + 1 }
  match entry.action {
    :strike => Span { first, last }
    :after => Span { first: gap, last: gap }
  }
}

// A page, a line and a word's number, which may be counted on past a Place's nine digits.
spec data Word { page: Int, line: Int, number: Int }

spec fn word_at(place: Place) -> Word {
  Word { page: place.page, line: place.line, number: place.word }
}

spec fn is_before(a: Word, b: Word) -> Bool {
  if a.page != b.page { return a.page < b.page }
  if a.line != b.line { a.line < b.line } else { a.number < b.number }
}

spec fn first_named(entry: Entry) -> Word { word_at(entry.start) }

// Without `thru`, the quote is complete, and all on one line.
spec fn last_named(entry: Entry) -> Word {
  if entry.thru is some(end) { return word_at(end) }
  Word { ..first_named(entry), number: entry.start.word + entry.affected.word_list().size - 1 }
}

pub spec fn strikes(entry: Entry, place: Place) -> Bool {
  entry.action == :strike
    and not is_before(word_at(place), first_named(entry))
    and not is_before(last_named(entry), word_at(place))
}

pub spec fn ends_at(entry: Entry, place: Place) -> Bool { last_named(entry) == word_at(place) }

spec fn is_on(at: Point, word: Word) -> Bool {
  at.page == word.page and at.line == word.line and at.slot == 2 * word.number
}

spec fn is_just_after(at: Point, word: Word) -> Bool {
  at.page == word.page and at.line == word.line and at.slot == 2 * word.number + 1
}

pub spec fn is_span_of(span: Span, entry: Entry) -> Bool {
  match entry.action {
    :strike => is_on(span.first, first_named(entry)) and is_on(span.last, last_named(entry))
    :after => span.first == span.last and is_just_after(span.last, last_named(entry))
  }
}

pub spec fn ends_of(entry: Entry) -> (Point, Point) {
  (first, last) = (first_named(entry), last_named(entry))
  gap = Point { page: last.page, line: last.line, slot: 2 * last.number + 1 }
  if entry.action == :after { return (gap, gap) }
  (
    Point { page: first.page, line: first.line, slot: 2 * first.number },
    Point { page: last.page, line: last.line, slot: 2 * last.number },
  )
}

fn point(position: Position) -> Point {
  (page, line, word) = position
  Point { page, line, slot: 2 * word }
}

// As a key, this sorts later points first.
pub fn negated(at: Point) -> Point { Point { page: -at.page, line: -at.line, slot: -at.slot } }

pub fn Span.is_gap(self) -> Bool { @first.slot % 2 == 1 }

// Sitting's claims speak of spans. This says what they mean for the entries on the sheet.
pub proof fn spans_follow_the_sheet(a: Entry, a_span: Span, b: Entry, b_span: Span) {
  require is_span_of(a_span, a), is_span_of(b_span, b)

  claim a_span.is_gap() == (a.action == :after)

  // Two strikes overlap exactly when there's a word that they both strike.
  claim if a.action == :strike and b.action == :strike {
    (a_span.overlap(b_span) != :apart) == any word: Place { strikes(a, word) and strikes(b, word) }
  }

  // Two insertions overlap exactly when they follow the same word.
  claim if a.action == :after and b.action == :after {
    a_span.overlap(b_span) == if last_named(a) == last_named(b) { :same } else { :apart }
  }

  // An insertion is inside a strike that takes the word before it and goes on, or else apart.
  claim if a.action == :after and b.action == :strike {
    is_inside =
      not is_before(last_named(a), first_named(b)) and is_before(last_named(a), last_named(b))
    a_span.overlap(b_span) == if is_inside { :inside } else { :apart }
  }
}

// For a span within one line, the slice of that line's words that it strikes. A gap's is empty.
pub fn Span.word_range(self) -> (Int, Int) { ((@first.slot - 1) / 2, @last.slot / 2) }

pub spec fn covers(span: Span, at: Point) -> Bool { span.first <= at and at <= span.last }

// Says where this span lies, as seen from the other.
pub fn Span.overlap(self, other: Span) -> Overlap {
  // Spans are apart exactly when they have nothing in common.
  claim if result == :apart {
    every at: Point { not (covers(self, at) and covers(other, at)) }
  }

  claim if result != :apart { covers(self, other.first) or covers(other, @first) }

  // Of two nested spans, the outer one has all of the inner one, and more.
  claim (result == :same) == (self == other)
  claim (result == :inside) == (self != other and covers(other, @first) and covers(other, @last))
  claim (result == :around)
    == (self != other and covers(self, other.first) and covers(self, other.last))

  if @last < other.first or other.last < @first { return :apart }
  if self == other { return :same }
  if other.first <= @first and @last <= other.last { return :inside }
  if @first <= other.first and other.last <= @last { return :around }
  :crossing
}
