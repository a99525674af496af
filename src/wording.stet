// What an amendment inserts, once amendments to it have been adopted.
import ./lines { is_tidy, spaced }
import ./span { Span }

pub data Change { span: Span, wording: Text }

// `changes` are in the order of their adoption, and their spans count the words of `original`.
// Insertions at one place keep that order, and a wider change replaces the earlier ones inside it.
pub fn amended(original: Str, changes: [Change]) -> Text {
  proved require every change in changes { is_tidy(change.wording) }
  claim is_tidy(result)

  var in_force = List<Change>()
  for change in changes {
    invariant every each in in_force { is_tidy(each.wording) }

    in_force.retain(earlier => earlier.span.overlap(change.span) != :inside)
    in_force.push(change)
  }

  words = original.words().list()
  var parts = List<Text>(), next = 0
  for change in in_force.sorted_by(each => each.span.first) {
    invariant every part in parts { is_tidy(part) }

    (from, to) = change.span.word_range()
    parts.push(spaced(words[next..from]))
    parts.push(change.wording)
    next = to
  }

  parts.push(spaced(words[next..]))
  spaced(parts)
}
