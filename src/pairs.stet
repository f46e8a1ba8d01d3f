// Finds pairs: a deletion and the same editor's insertion at either end of it, which is how tracked
// changes record a replacement.
import ./groups
import ../suggestions { Suggestion }

// True if two valid suggestions, in the order of the text, are the halves of a pair.
pub spec fn are_a_pair(first: Suggestion, second: Suggestion) -> Bool {
  first.editor == second.editor
    and first.end == second.start
    and ((first.text == "" and second.start == second.end)
      or (first.start == first.end and second.text == ""))
}

// True if a pair has a half on each side.
pub spec fn are_linked(earlier: [Suggestion], later: [Suggestion]) -> Bool {
  any a in earlier {
    any b in later { are_a_pair(a, b) }
  }
}

pub spec fn has_other_half(half: Suggestion, among: [Suggestion]) -> Bool {
  any it in among { are_a_pair(half, it) or are_a_pair(it, half) }
}

pub spec fn have_same_editors(one: [Suggestion], other: [Suggestion]) -> Bool {
  has_editors_of(one, other) and has_editors_of(other, one)
}

spec fn has_editors_of(one: [Suggestion], other: [Suggestion]) -> Bool {
  every b in other {
    any a in one { a.editor == b.editor }
  }
}

// True if a pair links the suggestions that end by `at` to those that start there or later.
pub fn meet_at(at: Int, earlier: [Suggestion], later: [Suggestion]) -> Bool {
  proved require every it in earlier { it.end <= at }
  proved require groups.is_in_text_order(later) and every it in later { at <= it.start }

  claim result == are_linked(earlier, later)

  touching = later[..later.find_where(it => it.start > at) else later.size]
  if touching.is_empty() { return false }

  deleters = editors_where(touching, it => it.text == "")
  inserters = editors_where(touching, it => it.end == at)
  earlier.any(it => {
    (it.end == at and it.text == "" and inserters.has(it.editor))
      or (it.start == at and it.end == at and deleters.has(it.editor))
  })
}

pub fn editors_match(one: [Suggestion], other: [Suggestion]) -> Bool {
  claim result == have_same_editors(one, other)

  (ones, others) = (editors_where(one, _ => true), editors_where(other, _ => true))
  one.all(it => others.has(it.editor)) and other.all(it => ones.has(it.editor))
}

fn editors_where(listed: [Suggestion], is_wanted: pure fn(Suggestion) -> Bool) -> Set<Str> {
  Set.of(listed.filter_map(it => if is_wanted(it) { it.editor[..] } else { none }))
}
