// How two amendments to the same text bear on each other.
import ./span { Span }

pub table Relation | phrase: Str {
  identical        | "is identical to"
  competing        | "competes with"
  rival_insertion  | "inserts at the same place as"
  nested           | "is nested in"
  wider            | "contains"
}

// Says what `own` is to `other`, or none if they're independent. `is_same_wording` is whether they
// insert the same words.
pub fn Relation.between(own: Span, other: Span, is_same_wording: Bool) -> Relation? {
  match own.overlap(other) {
    :apart => none
    :same if is_same_wording => :identical
    :same if own.is_gap() => :rival_insertion
    :same | :crossing => :competing
    :inside => :nested
    :around => :wider
  }
}
