// Proves that editors who each want the same text get it, from nothing but what `merge` claims.
import ../fixes
import ../groups
import ../runs
import ./wordings
import ../../merger { Passage, are_apart, is_gap_kept, merge }
import ../../suggestions { Suggestion, chars_of, with_wording }

// If several editors each make one suggestion, and each alone would give the same text, the merge
// is clean and gives that text.
pub proof fn editors_who_agree_get_their_text(base: Str, listed: [Suggestion], wanted: [Char]) {
  require listed.size > 0
  require every it in listed {
    it.flaw(chars_of(base)) is none and it.text_alone(chars_of(base)) == wanted
  }

  require every j in 0..listed.size {
    every i in 0..j { listed[i].editor != listed[j].editor }
  }

  claim merge(base, listed).is_clean() and chars_of(merge(base, listed).text) == wanted

  spec merged = merge(base, listed)
  spec valid = merged.valid()
  prove merged.invalid.is_empty()
  prove is_permutation(valid, listed)
  prove every it in valid { listed.has(it) }
  prove every a in valid {
    every b in valid { a == b or a.editor != b.editor }
  }

  prove every passage in merged.passages {
    every it in passage.suggestions { valid.has(it) }
  }

  if wanted == chars_of(base) {
    prove every it in valid { it.lets_stand(wanted) }
    prove every passage in merged.passages { passage.verdict == :applied } by {
      runs.refused_run_has_a_pair(wanted, valid, passage.suggestions)
      prove passage.suggestions[0].text != ""
      prove groups.all_let_stand(wanted, passage.suggestions)
      prove not groups.has_a_fix(wanted, valid, passage.suggestions)
    }

    prove every passage in merged.passages {
      is_unchanged(wanted, chars_of(merged.text), passage)
    } by {
      merger.what_is_let_stand_is_kept(wanted, valid, chars_of(merged.text), passage)
    }

    unchanged_so_far(wanted, chars_of(merged.text), merged.passages, merged.passages.size)
  } else {
    one_change_is_one_passage(chars_of(base), valid, merged.passages, wanted)
    prove is_gap_kept(chars_of(base), chars_of(merged.text), merged.passages, 0)
    prove is_gap_kept(chars_of(base), chars_of(merged.text), merged.passages, 1)
    spec only = merged.passages[0]
    spec written = chars_of(merged.text)[only.in_merged.start..only.in_merged.end]
    prove only.suggestions[0].text_alone(chars_of(base))
      == with_wording(chars_of(base), only.in_base, written)
  }
}

spec fn is_unchanged(base: [Char], merged: [Char], passage: Passage) -> Bool {
  original = base.slice(passage.in_base.start, passage.in_base.end) else return false
  written = merged.slice(passage.in_merged.start, passage.in_merged.end) else return false
  written == original
}

proof fn unchanged_so_far(base: [Char], merged: [Char], passages: [Passage], count: Int) {
  require every passage in passages { is_unchanged(base, merged, passage) }
  require every index in 0..=passages.size { is_gap_kept(base, merged, passages, index) }
  require 0 <= count <= passages.size

  claim if passages.get(count - 1) is some(last) {
    merged[..last.in_merged.end] == base[..last.in_base.end]
  }

  if count > 0 { unchanged_so_far(base, merged, passages, count - 1) }
}

proof fn one_change_is_one_passage(
  base: [Char],
  valid: [Suggestion],
  passages: [Passage],
  wanted: [Char],
) {
  require wanted != base and every it in valid { it.text_alone(base) == wanted }
  require every a in valid {
    every b in valid { a == b or a.editor != b.editor }
  }

  require are_apart(base, valid, passages) and passages.size > 0
  require every passage in passages {
    passage.is_judged_fairly(base, valid) and every it in passage.suggestions { valid.has(it) }
  }

  claim passages.size == 1 and passages[0].verdict == :applied
  claim fixes.is_a_fix(base, valid, wanted) or groups.share_one_span(passages[0].suggestions)

  prove fixes.is_a_fix(base, valid, wanted) or groups.share_one_span(valid)

  runs.refused_run_has_a_pair(base, valid, passages[0].suggestions)
  prove not runs.is_refused_run(base, valid, passages[0].suggestions)
  prove if groups.share_one_span(valid) { passages[0].suggestions[0].span() == passages[0].in_base }

  if passages.size > 1 {
    prove passages[0].suggestions[0].span().precedes(passages[1].suggestions[0].span())
    prove not fixes.are_one_fix(base, valid, passages[0].suggestions[0], passages[1].suggestions[0])
  }

  prove every a in valid {
    every b in valid {
      if a.span() == b.span() { a.text == b.text }
    }
  } by {
    if a.text != b.text { wordings.different_characters(a.text, b.text) }
  }
}
