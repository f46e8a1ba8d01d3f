// Finds the suggestions that are one fix: different ways of making the same change to the text.
import ./differences
import ../suggestions { Suggestion }

// True if the valid suggestions that would each, alone, change the base into this text are one fix.
// They have more than one span among them, and no editor has two of those, which would mean both.
pub spec fn is_a_fix(base: [Char], valid: [Suggestion], text: [Char]) -> Bool {
  has_two_spans = any a in valid {
    any b in valid { are_two_ways_to(base, text, a, b) }
  }

  is_meant_twice = any a in valid {
    any b in valid { are_two_ways_to(base, text, a, b) and a.editor == b.editor }
  }

  text != base and has_two_spans and not is_meant_twice
}

spec fn are_two_ways_to(base: [Char], text: [Char], a: Suggestion, b: Suggestion) -> Bool {
  a.text_alone(base) == text and b.text_alone(base) == text and a.span() != b.span()
}

pub spec fn is_in_a_fix(base: [Char], valid: [Suggestion], suggestion: Suggestion) -> Bool {
  is_a_fix(base, valid, suggestion.text_alone(base))
}

pub spec fn are_one_fix(base: [Char], valid: [Suggestion], a: Suggestion, b: Suggestion) -> Bool {
  is_in_a_fix(base, valid, a) and a.text_alone(base) == b.text_alone(base)
}

// Returns each suggestion's fix, if it's in one. A fix is known by the index of its last
// suggestion.
pub fn find(base: [Char], valid: [Suggestion]) -> List<Int?> {
  proved require every it in valid { 0 <= it.start <= it.end <= base.size }

  found = differences.find(base, valid)
  change = last_alike(found)
  editors_change = last_alike(List.filled_by(valid.size, i => (change[i], valid[i].editor[..])))

  var has_two_spans = List.filled(valid.size, false)
  var is_meant_twice = List.filled(valid.size, false)
  for i, suggestion in valid {
    if suggestion.span() != valid[change[i]].span() { has_two_spans[change[i]] = true }
    if suggestion.span() != valid[editors_change[i]].span() { is_meant_twice[change[i]] = true }
  }

  List.filled_by(valid.size, i => {
    is_fix = found[i] is not none and has_two_spans[change[i]] and not is_meant_twice[change[i]]
    if is_fix { some(change[i]) } else { none }
  })
}

// Returns, for each key, the index of the last one that's equal to it.
fn last_alike<K: Key + Copy>(keys: [K]) -> List<Int> {
  var last = Map<K, Int>(), indexes = List.filled(keys.size, 0)
  for i, key in reverse keys { indexes[i] = last.get_or_insert(key, i) }
  indexes
}
