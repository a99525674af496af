// Whether amendments to the bill quote it truly, and what to tell the clerk if they don't.
import ./bill { Bill }
import ./entry { Entry, Place }
import ./quotes { begins_with, is_quote_of }
import ./span { ends_at }

// The bill has the first and the last place that the entry names, and its words there.
pub spec fn quotes_bill(entry: Entry, bill: Bill) -> Bool {
  first = bill.places.find(entry.start) else return false
  last = bill.places.find_where(place => ends_at(entry, place)) else return false
  if last < first { return false }
  (quote, passage) = (entry.affected.word_list(), bill.words[first..=last])
  if entry.thru is none { quote == passage } else { quotes.stands_for(quote, passage) }
}

pub spec fn is_wrong(entry: Entry, bill: Bill) -> Bool {
  entry.parent is none and not quotes_bill(entry, bill)
}

// A line for each wrong entry, in the order given.
pub fn complaints(entries: [Entry], bill: Bill) -> List<Text> {
  claim result.is_empty() == every entry in entries { not is_wrong(entry, bill) }
  claim result.size == entries.count(entry => is_wrong(entry, bill))
  claim every at, entry in entries.filter(each => is_wrong(each, bill)) {
    result[at].starts_with(entry.id + ": the bill has ")
  }

  wrong = entries.filter(entry => entry.parent is none and locate(entry, bill) is none)
  if wrong.is_empty() { return [] }
  concordance = concordance_of(bill)
  wrong.map(entry => {
    "{entry.id}: the bill has {what_it_has(entry, bill)}{advice(entry, bill, concordance)}"
  })
}

// The indexes of the first and the last word that an entry names, or none if the entry is wrong.
pub fn locate(entry: Entry, bill: Bill) -> (Size, Size)? {
  claim (result is not none) == quotes_bill(entry, bill)
  claim if result is some((first, last)) {
    first <= last < bill.places.size
      and bill.places[first] == entry.start
      and ends_at(entry, bill.places[last])
  }

  first = try bill.find(entry.start.position())
  last = try bill.find(entry.end())
  if last < first { return none }
  if is_quote_of(entry, bill.words[first..=last]) { (first, last) } else { none }
}

fn what_it_has(entry: Entry, bill: Bill) -> Text {
  first = bill.find(entry.start.position()) else return "no {entry.start}"
  if entry.thru is some(end) and bill.find(end.position()) is none { return "no {end}" }
  (page, line, word) = entry.end()
  passage = bill.words[first..bill.count_before((page, line, word + 1))]
  "\"{passage.join(" ")}\" at {entry.start}"
}

// For each different word of the bill, the indexes at which it stands.
type Concordance = Map<Text, List<Size>>

fn concordance_of(bill: Bill) -> Concordance {
  var concordance = Concordance()
  for at, word in bill.words { concordance.get_or_insert(word, []).push(at) }
  concordance
}

// Suggests a place only if there's just one that the clerk can have meant.
fn advice(entry: Entry, bill: Bill, concordance: Concordance) -> Text {
  if entry.thru is not none { return "" }
  (quote, page) = (entry.affected.words().list(), entry.start.page)
  (from, to) = (bill.count_before((page, 1, 1)), bill.count_before((page + 1, 1, 1)))

  // A page may be of any length, so only the places of the quote's rarest word are tried.
  rarest = quote.find_min_by(word => concordance.get(word)?.size else 0) else return ""
  uses = concordance.get(quote[rarest]) else return ""
  var found: (Place, Place)? = none
  for use in uses {
    at = use - rarest
    if not from <= at < to { continue }
    if not begins_with(bill.words[at..].first_items(quote.size), quote) { continue }
    (first, last) = (bill.places[at], bill.places[at + quote.size - 1])
    if entry.action == :after and not first.shares_line(last) { continue }
    if found is not none { return "" }
    found = (first, last)
  }

  (first, last) = found else return ""
  if first.shares_line(last) { "; try {first}" } else { "; try {first} thru {last}" }
}
