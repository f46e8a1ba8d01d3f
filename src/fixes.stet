// Finds the suggestions that are one fix: different ways of making the same change to the text.
import ./differences
import ../suggestions { Suggestion }

// True if the valid suggestions that would each, alone, change the base into this text are one fix.
// They have more than one span among them, and no editor has two of those, which would mean both.
pub spec fn is_a_fix(base: [Char], valid: [Suggestion], text: [Char]) -> Bool {
  has_two_spans = any a in valid {
    any b in valid { are_two_ways_to(base, text, a, b) }
  }

  is_meant_twice = any a in valid {
    any b in valid { are_two_ways_to(base, text, a, b) and a.editor == b.editor }
  }

  text != base and has_two_spans and not is_meant_twice
}

spec fn are_two_ways_to(base: [Char], text: [Char], a: Suggestion, b: Suggestion) -> Bool {
  a.text_alone(base) == text and b.text_alone(base) == text and a.span() != b.span()
}

pub spec fn is_in_a_fix(base: [Char], valid: [Suggestion], suggestion: Suggestion) -> Bool {
  is_a_fix(base, valid, suggestion.text_alone(base))
}

pub spec fn are_one_fix(base: [Char], valid: [Suggestion], a: Suggestion, b: Suggestion) -> Bool {
  is_in_a_fix(base, valid, a) and a.text_alone(base) == b.text_alone(base)
}

// True if `fix_of` gives each suggestion that's in a fix the index of that fix's last suggestion.
pub spec fn are_fixes_of(base: [Char], valid: [Suggestion], fix_of: [Int?]) -> Bool {
  fix_of.size == valid.size and every i, it in valid {
    match fix_of[i] {
      none => not is_in_a_fix(base, valid, it)
      some(last) => is_in_a_fix(base, valid, it)
        and i <= last < valid.size
        and fix_of[last] == last
        and every j, other in valid {
          (fix_of[j] == last) == (other.text_alone(base) == it.text_alone(base))
        }
    }
  }
}

// Returns each suggestion's fix, if it's in one. A fix is known by the index of its last
// suggestion.
// allow(slow-guard): it goes through the suggestions anyway
pub fn find(base: [Char], valid: [Suggestion]) -> List<Int?> {
  // The `proved require` makes each caller prove this, but it never runs. A thorough test run
  // passes a damaged base, and needs the plain one to tell that from a bug in this function.
  require every it in valid { 0 <= it.start <= it.end <= base.size }
  proved require every it in valid { 0 <= it.start <= it.end <= base.size }

  claim are_fixes_of(base, valid, result)

  // The text after the last suggestion can't tell any of them apart. Leaving it out keeps the work
  // for each ruling within its own passage, however far the text goes on repeating.
  furthest = valid.max_by(it => it.end) else return []
  found = differences.find(base[..furthest.end], valid)
  change = last_alike(found)

  // Differences are equal exactly if their texts are.
  spec head = base[..furthest.end]
  prove every i in 0..valid.size {
    every j in 0..valid.size {
      (change[i] == change[j]) == (valid[i].text_alone(head) == valid[j].text_alone(head))
    }
  }

  prove every it in valid {
    it.text_alone(base) == it.text_alone(head) + base[furthest.end..]
  }

  prove every i, it in valid { (found[i] is none) == (it.text_alone(base) == base) }
  prove every i in 0..valid.size {
    every j in 0..valid.size {
      (change[i] == change[j]) == (valid[i].text_alone(base) == valid[j].text_alone(base))
    }
  }

  editors_change = last_alike(List.filled_by(valid.size, i => (change[i], valid[i].editor[..])))

  has_two_spans = where_spans_differ(valid, change, change)
  is_meant_twice = where_spans_differ(valid, change, editors_change)
  prove every i, it in valid {
    is_in_a_fix(base, valid, it)
      == (found[i] is not none and has_two_spans[change[i]] and not is_meant_twice[change[i]])
  } by {
    spec text = it.text_alone(base)
    prove is_meant_twice[change[i]] == any a in valid {
      any b in valid { are_two_ways_to(base, text, a, b) and a.editor == b.editor }
    }
  }

  List.filled_by(valid.size, i => {
    is_fix = found[i] is not none and has_two_spans[change[i]] and not is_meant_twice[change[i]]
    if is_fix { some(change[i]) } else { none }
  })
}

// Says, for each change, whether one of its suggestions has another span than its `peer` has.
fn where_spans_differ(valid: [Suggestion], change: [Int], peer: [Int]) -> List<Bool> {
  proved require change.size == valid.size and every it in change { 0 <= it < valid.size }
  proved require peer.size == valid.size and every it in peer { 0 <= it < valid.size }

  claim result.size == valid.size and every at, differs in result {
    differs
      == any i in 0..valid.size { change[i] == at and valid[i].span() != valid[peer[i]].span() }
  }

  var marks = List.filled(valid.size, false)
  for next, suggestion in valid {
    if suggestion.span() != valid[peer[next]].span() { marks[change[next]] = true }
  }

  marks
}

// Returns, for each key, the index of the last one that's equal to it.
fn last_alike<K: Key + Copy>(keys: [K]) -> List<Int> {
  claim result.size == keys.size
  claim every i, last in result { i <= last < keys.size and keys[last] == keys[i] }
  claim every i in 0..keys.size {
    every j in 0..keys.size {
      if keys[i] == keys[j] { result[i] == result[j] }
    }
  }

  var last = Map<K, Int>(), indexes = List.filled(keys.size, 0)
  for i, key in reverse keys {
    invariant every j in i..keys.size { last.get(keys[j]) == indexes[j] and j <= indexes[j] }
    invariant every seen, at in last { i <= at < keys.size and keys[at] == seen }

    indexes[i] = last.get_or_insert(key, i)
  }

  indexes
}
