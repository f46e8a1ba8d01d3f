// Finds the suggestions that are one fix: different ways of making the same change to the text.
import ./differences
import ../suggestions { Suggestion }

// True if each of the two, applied alone, would change the base into one and the same text.
pub spec fn make_one_change(base: [Char], a: Suggestion, b: Suggestion) -> Bool {
  a.text_alone(base) == b.text_alone(base) and a.text_alone(base) != base
}

// True if the valid suggestions that make this one's change have more than one span among them, and
// no editor has two of those spans. An editor who does means both.
pub spec fn is_in_a_fix(base: [Char], valid: [Suggestion], suggestion: Suggestion) -> Bool {
  has_another_span = any other in valid {
    make_one_change(base, suggestion, other) and other.span() != suggestion.span()
  }

  is_meant_twice = any a in valid {
    any b in valid {
      make_one_change(base, suggestion, a)
        and make_one_change(base, suggestion, b)
        and a.editor == b.editor
        and a.span() != b.span()
    }
  }

  has_another_span and not is_meant_twice
}

pub spec fn are_one_fix(base: [Char], valid: [Suggestion], a: Suggestion, b: Suggestion) -> Bool {
  is_in_a_fix(base, valid, a) and make_one_change(base, a, b)
}

// Returns each suggestion's fix, if it's in one. A fix is known by the index of its last
// suggestion.
pub fn find(base: [Char], valid: [Suggestion]) -> List<Int?> {
  proved require every it in valid { 0 <= it.start <= it.end <= base.size }

  found = valid.map(suggestion => differences.difference(base, suggestion))
  change = last_alike(found)
  editors_change = last_alike(List.filled_by(valid.size, i => (change[i], valid[i].editor[..])))

  var has_two_spans = List.filled(valid.size, false)
  var is_meant_twice = List.filled(valid.size, false)
  for i, suggestion in valid {
    if suggestion.span() != valid[change[i]].span() { has_two_spans[change[i]] = true }
    if suggestion.span() != valid[editors_change[i]].span() { is_meant_twice[change[i]] = true }
  }

  List.filled_by(valid.size, i => {
    is_fix = found[i] is not none and has_two_spans[change[i]] and not is_meant_twice[change[i]]
    if is_fix { some(change[i]) } else { none }
  })
}

// Returns, for each key, the index of the last one that's equal to it.
fn last_alike<K: Key + Copy>(keys: [K]) -> List<Int> {
  var last = Map<K, Int>(), indexes = List.filled(keys.size, 0)
  for i, key in reverse keys { indexes[i] = last.get_or_insert(key, i) }
  indexes
}
