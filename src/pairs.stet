// Finds pairs: a deletion and the same editor's insertion at either end of it, which is how tracked
// changes record a replacement.
import ../suggestions { Suggestion }

// True if two valid suggestions, in the order of the text, are the halves of a pair.
pub spec fn are_a_pair(first: Suggestion, second: Suggestion) -> Bool {
  first.editor == second.editor
    and first.end == second.start
    and ((first.text == "" and second.start == second.end)
      or (first.start == first.end and second.text == ""))
}

// True if a pair has a half on each side.
pub spec fn are_linked(earlier: [Suggestion], later: [Suggestion]) -> Bool {
  any a in earlier {
    any b in later { are_a_pair(a, b) }
  }
}

pub spec fn have_same_editors(one: [Suggestion], other: [Suggestion]) -> Bool {
  has_editors_of(one, other) and has_editors_of(other, one)
}

spec fn has_editors_of(one: [Suggestion], other: [Suggestion]) -> Bool {
  every b in other {
    any a in one { a.editor == b.editor }
  }
}
