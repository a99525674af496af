import random { Rng }
import ./samples { agenda_of }
import ./shorthand

const sample = """
  p1 l1 a b c
  p1 l2
  p1 l4 d e
  p3 l1 f g
  """

fn verdict(entry: Str) -> Text {
  complaints(shorthand.read_sheet("A {entry}"), Bill.read(sample)).first() else "fits"
}

test verdict {
  `p1 l1 w2 strike "b c"`                         => "fits"
  `p1 l1 w2 after "b c" insert "x"`               => "fits"
  `p1 l1 w3 thru p3 l1 w1 strike "c d e f"`       => "fits"
  `p1 l1 w3 thru p3 l1 w1 strike "c d"`           => "fits"
  `p1 l1 w3 thru p3 l1 w1 strike "... d … e f"`   => "fits"
  `to B p9 l9 w9 strike "x"`                      => "fits"
  `p1 l1 w1 strike "A"`                           => `A: the bill has "a" at p1 l1 w1`
  `p1 l1 w2 strike "b c x y"`                     => `A: the bill has "b c" at p1 l1 w2`
  `p1 l1 w3 thru p3 l1 w1 strike "c ... e"`       => `A: the bill has "c d e f" at p1 l1 w3`
  `p1 l1 w3 thru p3 l1 w1 strike "c d e f g"`     => `A: the bill has "c d e f" at p1 l1 w3`
  `p1 l1 w3 thru p3 l1 w1 strike "c . . . f"`     => `A: the bill has "c d e f" at p1 l1 w3`
  `p1 l1 w4 thru p1 l3 w1 strike "x"`             => "A: the bill has no p1 l1 w4"
  `p1 l1 w3 thru p1 l2 w1 strike "c"`             => "A: the bill has no p1 l2 w1"
  `p2 l1 w1 strike "f"`                           => "A: the bill has no p2 l1 w1"
  `p999999999 l999999999 w999999999 strike "f g"` => "A: the bill has no p999999999 l999999999 w999999999"
}

const repetitive = """
  p1 l1 a a a b
  p1 l2 c b c d
  p1 l3
  p1 l5 e
  p3 l1 f d
  """

fn suggestion(entry: Str) -> Text {
  complaints(shorthand.read_sheet("A {entry}"), Bill.read(repetitive))[0].cut(';').1 else ""
}

test suggestion {
  `p1 l1 w1 strike "d"`               => " try p1 l2 w4"
  `p3 l9 w9 strike "d"`               => " try p3 l1 w2"
  `p1 l1 w2 strike "a a a"`           => " try p1 l1 w1"
  `p1 l1 w1 strike "d e f"`           => " try p1 l2 w4 thru p3 l1 w1"
  `p1 l1 w1 after "b c" insert "x"`   => " try p1 l2 w2"
  `p1 l1 w1 strike "b c"`             => ""
  `p1 l1 w1 after "d e" insert "x"`   => ""
  `p1 l2 w1 strike "a a"`             => ""
  `p1 l1 w1 strike "f"`               => ""
  `p2 l1 w1 strike "f"`               => ""
  `p3 l1 w1 strike "e f"`             => ""
  `p3 l1 w1 strike "d x"`             => ""
  `p1 l1 w1 thru p1 l1 w1 strike "d"` => ""
}

// The rest compares random entries with a slow model that's written from README.md's rules.
data Word { page: Int, line: Int, number: Int, text: Text }

fn Word.row(self) -> Text { "p{@page} l{@line}" }
fn Word.place(self) -> Text { "{@row()} w{@number}" }

fn texts(words: [Word]) -> List<Text> { words.map(word => word.text) }

// Some lines are skipped and some are empty. With so few different words, many runs are repeated.
fn random_bill(edit rng: Rng) -> (Bill, List<Word>) {
  var written = "", words = List<Word>()
  for page in 1..=2 {
    for line in 1..=3 {
      if rng.below(5) == 0 { continue }
      own = List.filled_by(rng.below(4), at => Word {
        page,
        line,
        number: at + 1,
        text: random_text(edit rng),
      })

      written += "p{page} l{line} {texts(own).join(" ")}\n"
      words += own
    }
  }

  (Bill.read(written), words)
}

fn random_text(edit rng: Rng) -> Text { ["a", "b", "c"][rng.below(3)] }

// A place, which the bill needn't have.
fn random_spot(edit rng: Rng) -> Word {
  Word { page: 1 + rng.below(2), line: 1 + rng.below(3), number: 1 + rng.below(3), text: "" }
}

data Draft { start: Word, thru: Word?, is_strike: Bool, quote: List<Text> }

fn random_draft(edit rng: Rng) -> Draft {
  spots = [random_spot(edit rng), random_spot(edit rng)].sorted_by(spot => spot.place())
  thru: Word? = if rng.below(3) == 0 { spots[1] } else { none }
  var quote = List.filled_by(1 + rng.below(3), _ => random_text(edit rng))
  if thru is not none and rng.below(2) == 0 { quote.insert(rng.below(quote.size + 1), "...") }
  Draft { start: spots[0], thru, is_strike: thru is not none or rng.below(2) == 0, quote }
}

fn Draft.motion(self) -> Text {
  "{if @is_strike { "strike" } else { "after" }} \"{@quote.join(" ")}\" insert \"x\""
}

fn Draft.written(self) -> Text {
  "{@start.place()} {@thru.map(end => "thru {end.place()}") else ""} {@motion()}"
}

fn is_fair_quote(quote: [Text], passage: [Text]) -> Bool {
  dots = quote.find("...") else return passage.first_items(quote.size) == quote
  passage.size >= quote.size - 1
    and passage.first_items(dots) == quote[..dots]
    and passage.last_items(quote.size - dots - 1) == quote[dots + 1..]
}

// What the bill has instead, if the draft is wrong.
fn Draft.fault(self, words: [Word]) -> Text? {
  first = words.find_where(word => word.place() == @start.place()) else return "no {@start.place()}"
  var passage =
    texts(words[first..].filter(word => word.row() == @start.row()).first_items(@quote.size))
  if @thru is some(end) {
    last = words.find_where(word => word.place() == end.place()) else return "no {end.place()}"
    passage = texts(words[first..=last])
  }

  if is_fair_quote(@quote, passage) { none } else { "\"{passage.join(" ")}\" at {@start.place()}" }
}

fn Draft.places_meant(self, words: [Word]) -> List<Text> {
  var places = List<Text>()
  for first, start in words {
    run = words[first..].first_items(@quote.size)
    if start.page != @start.page or texts(run) != @quote { continue }
    if run.all(word => word.row() == start.row()) {
      places.push(start.place())
    } else if @is_strike {
      places.push("{start.place()} thru {run[run.size - 1].place()}")
    }
  }

  places
}

test "entries are judged as the model says, the advice works, and those that fit agree" (
  seed: u64,
) {
  var rng = random.new(seed), fitting = ""
  (bill, words) = random_bill(edit rng)
  for number in 0..50 {
    draft = random_draft(edit rng)
    found = complaints(shorthand.read_sheet("A {draft.written()}"), bill)
    fault = draft.fault(words) else {
      expect found.is_empty()
      fitting += "A{number} {draft.written()}\n"
      continue
    }

    if draft.thru is none and draft.places_meant(words) is [meant] {
      expect found == ["A: the bill has {fault}; try {meant}"]
      fitting += "A{number} {meant} {draft.motion()}\n"
    } else {
      expect found == ["A: the bill has {fault}"]
    }
  }

  expect complaints(shorthand.read_sheet(fitting), bill).is_empty()
  expect agenda_of(fitting).amendments.size == fitting.lines().size
}
