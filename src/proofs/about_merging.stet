// Proves that the order of the suggestions is ignored, and that none is lost, overruled or refused
// as a bystander.

part of merger

// However the editors and their suggestions are listed, the whole result is the same.
pub proof fn listing_order_is_ignored(
  base: Str,
  one: [Suggestion],
  other: [Suggestion],
  rulings: [Ruling],
) {
  require is_permutation(one, other)

  claim every lead: Text? {
    merge(base, one, rulings, lead) == merge(base, other, rulings, lead)
  }

  spec characters = chars_of(base)
  prove identical(valid_in(characters, one), valid_in(characters, other)) by {
    sorting_forgets_order(
      one.filter(it => it.flaw(characters) is none),
      other.filter(it => it.flaw(characters) is none),
    )
  }

  prove identical(flawed_in(characters, one), flawed_in(characters, other)) by {
    sorting_forgets_order(
      one.filter(it => it.flaw(characters) is not none),
      other.filter(it => it.flaw(characters) is not none),
    )
  }
}

proof fn sorting_forgets_order(one: List<Suggestion>, other: List<Suggestion>) {
  require is_permutation(one, other)

  claim identical(in_standard_order(one), in_standard_order(other))
}

// A suggestion that misquotes the base changes nothing, and holds up nothing.
pub proof fn misquotes_have_no_effect(base: Str, listed: [Suggestion], rulings: [Ruling]) {
  spec others = listed.filter(suggestion => not suggestion.misquotes(chars_of(base)))
  claim every lead: Text? {
    merge(base, listed, rulings, lead).text == merge(base, others, rulings, lead).text
      and merge(base, listed, rulings, lead).passages == merge(base, others, rulings, lead).passages
  }

  spec characters = chars_of(base)
  misquotes_are_not_valid(characters, listed)
  prove identical(valid_in(characters, listed), valid_in(characters, others))
}

proof fn misquotes_are_not_valid(base: [Char], listed: [Suggestion]) {
  claim listed.filter(it => it.flaw(base) is none)
    == listed.filter(it => not it.misquotes(base)).filter(it => it.flaw(base) is none)

  if listed.size > 0 { misquotes_are_not_valid(base, listed[..listed.size - 1]) }
}

// A caller who reads `applied`, `settled`, `conflicts` and `invalid` finds each suggestion exactly
// once.
pub proof fn none_goes_missing(base: Str, suggestions: [Suggestion], rulings: [Ruling]) {
  claim every lead: Text? {
    merged = merge(base, suggestions, rulings, lead)
    is_permutation(
      suggestions_in(merged.applied())
        + merged.settled.flat_map(it => it.accepted + it.rejected)
        + suggestions_in(merged.conflicts())
        + merged.invalid.map(entry => entry.suggestion),
      suggestions,
    )
  } by {
    spec merged = merge(base, suggestions, rulings, lead)
    verdicts_share_out(merged.passages)
    settled_keep_their_suggestions(
      merged.settled,
      merged.passages.filter(passage => passage.verdict == :settled),
    )
  }
}

// Without rulings or a lead, a merge is called clean exactly if every suggestion is among the
// applied ones.
pub proof fn clean_means_all_applied(base: Str, suggestions: [Suggestion]) {
  spec merged = merge(base, suggestions)
  claim merged.is_clean() == is_permutation(suggestions_in(merged.applied()), suggestions)

  none_goes_missing(base, suggestions, [])
  if merged.conflicts().size > 0 {
    prove merged.conflicts()[0].suggestions.size > 0
    prove suggestions_in(merged.conflicts()).size > 0
  }
}

proof fn settled_keep_their_suggestions(settled: [Settled], passages: [Passage]) {
  require settled.size == passages.size
  require every i, it in settled {
    is_permutation(it.accepted + it.rejected, passages[i].suggestions)
  }

  claim is_permutation(settled.flat_map(it => it.accepted + it.rejected), suggestions_in(passages))

  if settled.size > 0 {
    settled_keep_their_suggestions(settled[..settled.size - 1], passages[..settled.size - 1])
  }
}

proof fn verdicts_share_out(passages: [Passage]) {
  claim is_permutation(
    suggestions_in(passages.filter(passage => passage.verdict == :applied))
      + suggestions_in(passages.filter(passage => passage.verdict == :settled))
      + suggestions_in(passages.filter(passage => passage.verdict == :conflict)),
    suggestions_in(passages),
  )

  if passages.size > 0 { verdicts_share_out(passages[..passages.size - 1]) }
}

// The next three lemmas require only what `merge` claims, so they hold of each of its results.

// No editor's wording wins over another's: an applied suggestion overlaps no valid one that asks
// for another text, unless both are deletions.
pub proof fn nobody_is_overruled(
  base: [Char],
  valid: [Suggestion],
  passages: [Passage],
  i: Int,
  j: Int,
) {
  require are_apart(base, valid, passages)
  require every passage in passages { passage.is_judged_fairly(base, valid) }
  require 0 <= i < passages.size and 0 <= j < passages.size and passages[i].verdict == :applied

  claim every mine in passages[i].suggestions {
    every theirs in passages[j].suggestions {
      if mine.span().overlaps(theirs.span()) {
        mine.text_alone(base) == theirs.text_alone(base) or (mine.text == "" and theirs.text == "")
      }
    }
  }

  prove every it in passages[i].suggestions {
    if it.lets_stand(base) { it.text_alone(base) == base }
  }
}

// Nobody is held up by edits elsewhere: each suggestion in a conflict overlaps another one in it,
// lies in the passage of a fix, or makes a pair with another one in it.
pub proof fn no_bystander_is_refused(base: [Char], valid: [Suggestion], conflict: Passage, i: Int) {
  require conflict.is_judged_fairly(base, valid) and conflict.verdict == :conflict
  require 0 <= i < conflict.suggestions.size

  spec all = conflict.suggestions
  claim groups.is_entangled(base, valid, all, i) or runs.has_other_half(all[i], all)

  if runs.is_refused_run(base, valid, all) {
    runs.refused_run_has_no_bystander(base, valid, all, i)
  } else {
    groups.joined_are_entangled(base, valid, all, i)
  }
}

// If any editor asks to let a passage stand, the merged text has the base wording there, unless a
// ruling or the lead has decided otherwise.
pub proof fn what_is_let_stand_is_kept(
  base: [Char],
  valid: [Suggestion],
  merged: [Char],
  passage: Passage,
) {
  require passage.is_judged_fairly(base, valid) and passage.is_written(base, valid, merged)
  require passage.verdict != :settled
  require any suggestion in passage.suggestions {
    suggestion.flaw(base) is none and suggestion.lets_stand(base)
  }

  claim merged[passage.in_merged.start..passage.in_merged.end]
    == base[passage.in_base.start..passage.in_base.end]
}

proof fn applied_joins_no_words(
  base: [Char],
  valid: [Suggestion],
  merged: [Char],
  passage: Passage,
) {
  require passage.is_judged_fairly(base, valid) and passage.is_written(base, valid, merged)
  require passage.verdict == :applied

  claim passage.joins_no_words_unasked(base, merged)
}
