// Proves what NOTES.md says of rulings, by comparing one merge with another.

part of merger

// However the rulings are listed, the whole result is the same.
pub proof fn order_of_rulings_is_ignored(
  base: Str,
  listed: [Suggestion],
  one: [Ruling],
  other: [Ruling],
) {
  require is_permutation(one, other)

  claim every lead: Text? {
    merge(base, listed, one, lead) == merge(base, listed, other, lead)
  } by {
    order_is_ignored_with(lead, base, listed, one, other)
  }
}

proof fn order_is_ignored_with(
  lead: Str?,
  base: Str,
  listed: [Suggestion],
  one: [Ruling],
  other: [Ruling],
) {
  require is_permutation(one, other)

  claim merge(base, listed, one, lead) == merge(base, listed, other, lead)

  spec characters = chars_of(base)
  spec valid = valid_in(characters, listed)
  spec gathered = runs.gather(characters, valid)
  prove every members: List<Suggestion> {
    only_ruling_on(members, one) == only_ruling_on(members, other)
  } by {
    settling.only_ruling_ignores_order(members, one, other)
  }

  spec ones = settling.settle(characters, gathered, Docket.new(one))
  spec others = settling.settle(characters, gathered, Docket.new(other))
  prove identical(ones, others)

  prove every members: List<Suggestion> {
    has_marked_ruling_about(members, one) == has_marked_ruling_about(members, other)
  }

  spec ones_led = leads.award(characters, ones, Docket.new(one), lead)
  spec others_led = leads.award(characters, others, Docket.new(other), lead)
  prove every i in 0..ones.size { ones_led[i] == others_led[i] }
  prove identical(ones_led, others_led)

  spec passages = merge(base, listed, one, lead).passages
  prove merge(base, listed, other, lead).passages == passages
  prove merge(base, listed, one, lead).settled == merge(base, listed, other, lead).settled
  settling.refusals_ignore_order(passages, one, other)
  refusals_have_one_order(
    settling.find_refused(passages, one, Docket.new(one)),
    settling.find_refused(passages, other, Docket.new(other)),
  )
}

proof fn refusals_have_one_order(one: List<RefusedRuling>, other: List<RefusedRuling>) {
  require is_permutation(one, other)

  claim identical(in_order_of_span(one), in_order_of_span(other))
}

// Whatever the rulings, the passages are the groups that were gathered before them.
proof fn passages_are_the_groups(base: Str, listed: [Suggestion], rulings: [Ruling]) {
  spec characters = chars_of(base)
  spec merged = merge(base, listed, rulings)
  spec gathered = runs.gather(characters, valid_in(characters, listed))
  claim merged.invalid == find_invalid(characters, flawed_in(characters, listed))
  claim merged.passages.size == gathered.size
  claim every i, passage in merged.passages {
    passage.in_base == gathered[i].span
      and passage.suggestions == gathered[i].members
      and (passage.verdict == :applied) == (gathered[i].outcome is :applied(_))
      and (passage.verdict == :settled
        or passage.shows(characters, chars_of(merged.text), gathered[i]))
  }

  spec parts = merge_valid(characters, valid_in(characters, listed), Docket.new(rulings), none)
  prove merged.text == parts.0 and merged.passages == parts.1
  spec after = settling.settle(characters, gathered, Docket.new(rulings))
  prove every i, passage in merged.passages {
    passage.reports(after[i]) and passage.shows(characters, chars_of(merged.text), after[i])
  }
}

// Valid suggestions that are already sorted merge just as their groups say.
proof fn merge_is_its_groups(base: Str, valid: [Suggestion]) {
  spec characters = chars_of(base)

  require is_in_standard_order(valid) and every it in valid { it.flaw(characters) is none }

  spec gathered = runs.gather(characters, valid)
  claim merge(base, valid).is_clean() == every group in gathered { group.outcome is :applied(_) }
  claim chars_of(merge(base, valid).text)
    == groups.text_up_to(characters, gathered, characters.size)

  filter_none(valid, it => it.flaw(characters) is not none)
  one_standard_order(valid_in(characters, valid), valid)
  spec after = settling.settle(characters, gathered, Docket.new([]))
  prove identical(after, gathered)
  passages_are_the_groups(base, valid, [])
  prove merge(base, valid).passages.size == gathered.size
  prove every i, group in gathered {
    (group.outcome is :applied(_)) == (merge(base, valid).passages[i].verdict != :conflict)
  }

  prove merge(base, valid).invalid.is_empty() and merge(base, valid).refused_rulings.is_empty()
}

// Merging within a passage gives what merging the whole base would.
proof fn within_is_as_alone(base: Str, span: Span, accepted: [Suggestion], within: List<Char>?) {
  spec characters = chars_of(base)

  require is_in_standard_order(accepted) and every it in accepted { it.flaw(characters) is none }
  require settling.lie_within(characters, span, accepted)
  require settling.merge_within(characters, span, accepted) returns _
  require settling.merge_within(characters, span, accepted) == within
  require merge(base, accepted) returns _

  claim (within is not none) == merge(base, accepted).is_clean()
  claim if within is some(wording) {
    chars_of(merge(base, accepted).text) == with_wording(characters, span, wording)
  }

  merge_is_its_groups(base, accepted)
}

// A ruling belongs to a conflict if it has exactly its suggestions, as many times each.
pub proof fn belonging_ignores_order(
  base: Str,
  listed: [Suggestion],
  rulings: [Ruling],
  passage: Passage,
  ruling: Ruling,
) {
  require merge(base, listed, rulings).passages.has(passage)

  spec own = ruling.marks.map(mark => mark.suggestion)
  claim ruling.belongs_to(passage.suggestions) == is_permutation(own, passage.suggestions)

  each_passage_is_sorted(merge(base, listed, rulings).passages)
  if is_permutation(own, passage.suggestions) { one_standard_order(own, passage.suggestions) }
}

proof fn each_passage_is_sorted(passages: [Passage]) {
  require is_in_standard_order(suggestions_in(passages))

  claim every passage in passages { is_in_standard_order(passage.suggestions) }

  if passages.last() is some(last) {
    spec earlier = passages[..passages.size - 1]
    each_passage_is_sorted(earlier)
  }
}

proof fn one_standard_order(one: [Suggestion], other: [Suggestion]) {
  require is_permutation(one, other) and is_in_standard_order(one) and is_in_standard_order(other)

  claim one == other

  permutation_sorted(one, other, (a, b) => a.sort_key() < b.sort_key())
}

// Without a lead, a conflict is settled only if just one ruling belongs to it, and that one is
// decided. A wording settles it unless something is accepted too, and is then how it reads.
pub proof fn only_its_own_ruling_settles(
  base: Str,
  listed: [Suggestion],
  rulings: [Ruling],
  conflict: Passage,
) {
  spec merged = merge(base, listed, rulings)

  require merged.passages.has(conflict) and conflict.verdict != :applied

  spec is_settled = conflict.verdict == :settled
  spec written = chars_of(merged.text)[conflict.in_merged.start..conflict.in_merged.end]
  spec only = only_ruling_on(conflict.suggestions, rulings)
  claim if is_settled { only is some(ruling) and ruling.is_decided() }
  claim if only is some(ruling) and ruling.wording is some(wording) {
    is_settled == ruling.suggestions_with(true).is_empty()
      and if is_settled { written == chars_of(wording) }
  }

  prove conflict.is_as_ruled(chars_of(base), rulings, chars_of(merged.text))
}

// Marks settle a conflict exactly if what they accept would merge cleanly alone, and it then reads
// as it would in that merge.
pub proof fn marks_are_followed(
  base: Str,
  listed: [Suggestion],
  rulings: [Ruling],
  conflict: Passage,
  ruling: Ruling,
  accepted: [Suggestion],
) {
  spec merged = merge(base, listed, rulings)

  require merged.passages.has(conflict) and conflict.verdict != :applied
  require only_ruling_on(conflict.suggestions, rulings) == ruling
  require ruling.wording is none
    and ruling.is_decided()
    and accepted == ruling.suggestions_with(true)
  require merge(base, accepted) returns _  // It could run out of memory.

  spec alone = merge(base, accepted)
  spec written = chars_of(merged.text)[conflict.in_merged.start..conflict.in_merged.end]
  claim (conflict.verdict == :settled) == alone.is_clean()
  claim if conflict.verdict == :settled {
    chars_of(alone.text) == with_wording(chars_of(base), conflict.in_base, written)
  }

  spec characters = chars_of(base)
  prove conflict.is_as_ruled(characters, rulings, chars_of(merged.text))
  prove every it in accepted { conflict.suggestions.has(it) }
  prove every it in accepted { it.flaw(characters) is none }
  prove ruling.accepted() == accepted
  spec found = settling.wording_of(characters, conflict.in_base, ruling)
  prove found == settling.merge_within(characters, conflict.in_base, accepted)
  within_is_as_alone(base, conflict.in_base, accepted, found)
}

// Rulings change nothing but the conflicts that they settle. The gaps between the passages are the
// base's in both merges, as `merge` claims.
pub proof fn the_rest_is_as_without_rulings(base: Str, listed: [Suggestion], rulings: [Ruling]) {
  spec ruled = merge(base, listed, rulings)
  spec plain = merge(base, listed)
  claim ruled.invalid == plain.invalid and ruled.passages.size == plain.passages.size
  claim every i, passage in ruled.passages {
    passage.is_same_unless_settled(chars_of(ruled.text), plain.passages[i], chars_of(plain.text))
  }

  passages_are_the_groups(base, listed, rulings)
  passages_are_the_groups(base, listed, [])
}

// True if the passage has the same place in the base and the same suggestions as in the plain
// merge, and either reads the same with the same verdict, or was a conflict and is now settled.
pub spec fn Passage.is_same_unless_settled(
  self,
  text: [Char],
  plain: Passage,
  plain_text: [Char],
) -> Bool {
  written = text.slice(@in_merged.start, @in_merged.end) else return false
  plain_written = plain_text.slice(plain.in_merged.start, plain.in_merged.end) else return false
  @in_base == plain.in_base
    and @suggestions == plain.suggestions
    and if @verdict == :settled {
      plain.verdict == :conflict
    } else {
      @verdict == plain.verdict and written == plain_written
    }
}
