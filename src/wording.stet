// What an amendment inserts, once amendments to it have been adopted.
import ./lines { is_tidy, spaced }
import ./span { Span, negated }

pub data Change { span: Span, wording: Text }

// `changes` are in the order of their adoption, and their spans count the words of `original`.
// Insertions at one place keep that order, and a wider change replaces those inside it.
pub fn amended(original: Str, changes: [Change]) -> Text {
  proved require every change in changes { is_tidy(change.wording) }
  claim is_tidy(result)

  words = original.words().list()
  var parts = List<Text>(), next = 0, applied: Span? = none

  // In this order, the changes that a wider one has replaced come straight after it.
  for change in changes.sorted_by(each => (each.span.first, negated(each.span.last))) {
    invariant every part in parts { is_tidy(part) }

    if applied is some(wider) and change.span.overlap(wider) == :inside { continue }
    applied = change.span
    (from, to) = change.span.word_range()
    parts.push(spaced(words[next..from]))
    parts.push(change.wording)
    next = to
  }

  parts.push(spaced(words[next..]))
  spaced(parts)
}
