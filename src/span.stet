// The stretch of text that an amendment affects, and how two of them lie.
import ./entry { Entry, Place }
import ./lines { Problem }

// A page, a line and a slot. Word n has slot 2n, and the gap after it has slot 2n + 1. So an
// insertion is inside a struck passage only if the words on both sides of it are.
pub type Point = (Int, Int, Int)

pub data Span { first: Point, last: Point } where first <= last

pub type Overlap = apart | same | inside | around | crossing

pub fn Span.of_entry(entry: Entry) -> Span {
  start = entry.start
  first = point(start)
  last_quoted = (first.0, first.1, 2 * (start.word + entry.affected.words().count() - 1))
  last = entry.thru.map(place => point(place)) else last_quoted
  if last < first { fail Problem { message: "{entry.id} ends before it starts" } }

  gap = (last.0, last.1, last.2 + 1)
  match entry.action {
    :strike => Span { first, last }
    :after => Span { first: gap, last: gap }
  }
}

fn point(place: Place) -> Point { (place.page, place.line, 2 * place.word) }

pub fn Span.is_gap(self) -> Bool { @first.2 % 2 == 1 }

// For a span within one line, the slice of that line's words that it strikes. A gap's is empty.
pub fn Span.word_range(self) -> (Int, Int) { ((@first.2 - 1) / 2, @last.2 / 2) }

pub spec fn covers(span: Span, at: Point) -> Bool { span.first <= at and at <= span.last }

// Says where this span lies, as seen from the other.
pub fn Span.overlap(self, other: Span) -> Overlap {
  // Spans are apart exactly when they have nothing in common.
  claim if result == :apart {
    every at: Point { not (covers(self, at) and covers(other, at)) }
  }

  claim if result != :apart { covers(self, other.first) or covers(other, @first) }

  // Of two nested spans, the outer one has all of the inner one, and more.
  claim (result == :same) == (self == other)
  claim (result == :inside) == (self != other and covers(other, @first) and covers(other, @last))
  claim (result == :around)
    == (self != other and covers(self, other.first) and covers(self, other.last))

  if @last < other.first or other.last < @first { return :apart }
  if self == other { return :same }
  if other.first <= @first and @last <= other.last { return :inside }
  if @first <= other.first and other.last <= @last { return :around }
  :crossing
}
