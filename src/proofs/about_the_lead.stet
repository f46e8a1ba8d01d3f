// Proves what NOTES.md says of the lead, by comparing one merge with another.

part of merger

// A lead changes nothing but open conflicts that they have a suggestion in. So they override no
// ruling, and the same rulings are refused. The gaps between the passages are the base's in both
// merges, as `merge` claims.
pub proof fn the_rest_is_as_without_a_lead(
  base: Str,
  listed: [Suggestion],
  rulings: [Ruling],
  lead: Str,
) {
  spec led = merge(base, listed, rulings, lead)
  spec plain = merge(base, listed, rulings)
  claim led.invalid == plain.invalid and led.refused_rulings == plain.refused_rulings
  claim led.passages.size == plain.passages.size
  claim every i, passage in led.passages {
    passage.is_same_unless_won(lead, chars_of(led.text), plain.passages[i], chars_of(plain.text))
  }

  spec characters = chars_of(base)
  spec valid = valid_in(characters, listed)
  spec ruled = settling.settle(characters, runs.gather(characters, valid), Docket.new(rulings))
  spec after = leads.award(characters, ruled, Docket.new(rulings), lead)
  spec with_lead = merge_valid(characters, valid, Docket.new(rulings), lead)
  prove led.text == with_lead.0 and led.passages == with_lead.1
  prove led.passages.size == ruled.size and plain.passages.size == ruled.size

  prove every i, passage in plain.passages {
    passage.reports(ruled[i]) and passage.shows(characters, chars_of(plain.text), ruled[i])
  }

  prove every i, passage in led.passages {
    passage.is_same_unless_won(lead, chars_of(led.text), plain.passages[i], chars_of(plain.text))
  } by {
    prove ruled[i].outcome is not :won(_, _)
    prove leads.is_after_lead(characters, ruled[i], rulings, lead, after[i])
  }

  settling.refusals_ignore_the_lead(led.passages, plain.passages, rulings)
}

// True if the passage has the same place in the base and the same suggestions as in the merge with
// no lead, and either reads the same with the same verdict, or was an open conflict that the lead
// is in and has now won.
pub spec fn Passage.is_same_unless_won(
  self,
  lead: Str,
  text: [Char],
  plain: Passage,
  plain_text: [Char],
) -> Bool {
  written = text.slice(@in_merged.start, @in_merged.end) else return false
  plain_written = plain_text.slice(plain.in_merged.start, plain.in_merged.end) else return false
  @in_base == plain.in_base
    and @suggestions == plain.suggestions
    and if @won_by is none {
      @verdict == plain.verdict and written == plain_written
    } else {
      plain.verdict == :conflict and any it in @suggestions { it.editor == lead }
    }
}

// The lead wins a conflict that the rulings left open exactly if no marked ruling lists any of its
// suggestions, and they have some in it that would merge cleanly alone. It then reads as it would
// in that merge.
pub proof fn the_lead_is_followed(
  base: Str,
  listed: [Suggestion],
  rulings: [Ruling],
  lead: Str,
  conflict: Passage,
  own: [Suggestion],
) {
  spec merged = merge(base, listed, rulings, lead)

  require merged.passages.has(conflict)
  require conflict.verdict == :conflict or conflict.won_by is not none
  require own == conflict.suggestions.filter(it => it.editor == lead)
  require merge(base, own) returns _  // It could run out of memory.

  spec alone = merge(base, own)
  spec written = chars_of(merged.text)[conflict.in_merged.start..conflict.in_merged.end]
  spec is_barred = has_marked_ruling_about(conflict.suggestions, rulings)
  claim (conflict.verdict == :settled) == (not is_barred and own.size > 0 and alone.is_clean())
  claim if conflict.verdict == :settled {
    chars_of(alone.text) == with_wording(chars_of(base), conflict.in_base, written)
  }

  spec characters = chars_of(base)
  prove conflict.is_as_led(characters, rulings, lead, chars_of(merged.text))
  each_passage_is_sorted(merged.passages)
  filtering_keeps_order(conflict.suggestions, lead)
  prove every it in own { conflict.suggestions.has(it) }
  prove every it in own { it.flaw(characters) is none }
  if not is_barred and own.size > 0 {
    spec found = leads.wording_of(characters, conflict.in_base, conflict.suggestions, lead)
    prove found == settling.merge_within(characters, conflict.in_base, own)
    within_is_as_alone(base, conflict.in_base, own, found)
  }
}

proof fn filtering_keeps_order(members: [Suggestion], lead: Str) {
  require is_in_standard_order(members)

  claim is_in_standard_order(members.filter(it => it.editor == lead))
}
