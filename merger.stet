// Merges several editors' suggestions into their shared base text. This is the library's entry
// point, and it does no input or output. This file has `merge` and what it returns, and
// src/worksheet.stet has `Merge.worksheet`. The claims' terms are in src/proofs/vocabulary.stet.

pub module

must not panic

part src/steps, src/writing, src/worksheet
part src/proofs/vocabulary, src/proofs/about_merging, src/proofs/about_rulings
part src/proofs/about_the_lead, src/proofs/about_the_worksheet

import ./src/groups { Group }
import ./src/leads
import ./src/runs
import ./src/settling { Docket }
import ./rulings {
  Mark, RefusedRuling, Ruling, has_marked_ruling_about, marked_among, only_ruling_on,
}
import ./suggestions { Flaw, Span, Suggestion, chars_of, is_in_standard_order, with_wording }

// Applies the suggestions that are compatible, making the same fix only once, and refuses the rest
// unless a ruling settles their conflict, or else the editor named `lead` wins it. The lead
// wins no conflict that has a suggestion of a marked ruling. All positions refer to `base`.
pub fn merge(
  base: Str,
  suggestions: [Suggestion],
  rulings: [Ruling] = [],
  lead: Str? = none,
) -> Merge {
  claim terminates
  claim never panics

  // Each suggestion is reported once, and is called invalid exactly if it has a flaw.
  claim is_permutation(result.reported(), suggestions)
  claim every entry in result.invalid { entry.suggestion.flaw(chars_of(base)) == entry.flaw }
  claim every passage in result.passages {
    every suggestion in passage.suggestions { suggestion.flaw(chars_of(base)) is none }
  }

  // Each chain of overlaps and fixes is one passage, and gets the verdict that the rules give it.
  claim every passage in result.passages {
    passage.is_judged_fairly(chars_of(base), result.valid())
  }

  claim are_apart(chars_of(base), result.valid(), result.passages)

  // No replacement is half made, unless a ruling on both halves says so.
  claim keep_pairs_whole(result.passages)

  // The passages and the gaps between them make up the whole of the merged text.
  claim every passage in result.passages {
    passage.is_written(chars_of(base), result.valid(), chars_of(result.text))
  }

  claim every index in 0..=result.passages.size {
    is_gap_kept(chars_of(base), chars_of(result.text), result.passages, index)
  }

  // No applied passage has words that one of its editors didn't ask for.
  claim every passage in result.passages {
    if passage.verdict == :applied { passage.is_as_asked(chars_of(base), chars_of(result.text)) }
  }

  // Deletions never add up to join two words.
  claim every passage in result.passages {
    if passage.verdict == :applied {
      passage.joins_no_words_unasked(chars_of(base), chars_of(result.text))
    }
  }

  // A conflict is settled by the one ruling that lists its suggestions, as that one says, or else
  // by the lead.
  claim is_in_standard_order(result.valid())
  claim every passage in result.passages {
    passage.is_as_ruled(chars_of(base), rulings, chars_of(result.text))
  }

  claim every passage in result.passages {
    passage.is_as_led(chars_of(base), rulings, lead, chars_of(result.text))
  }

  claim report_the_settled(result.settled, result.passages, rulings)

  // The lead never wins a conflict that the managing editor has begun to rule on.
  claim every passage in result.passages {
    if has_marked_ruling_about(passage.suggestions, rulings) { passage.won_by is none }
  }

  // Each other ruling that's decided is refused once, for its first flaw.
  claim is_permutation(result.refused_rulings, settling.refusals_among(result.passages, rulings))
  claim every i in 1..result.refused_rulings.size {
    (earlier, later) = (result.refused_rulings[i - 1].in_base, result.refused_rulings[i].in_base)
    earlier.start < later.start or (earlier.start == later.start and earlier.end <= later.end)
  }

  claim if rulings.is_empty() and lead is none {
    result.settled.is_empty()
      and result.refused_rulings.is_empty()
      and every passage in result.passages { passage.verdict != :settled }
  }

  characters = base.char_list()
  valid = valid_in(characters, suggestions)
  docket = Docket.new(rulings)
  (text, passages) = merge_valid(characters, valid, docket, lead)
  prove every passage in passages {
    every suggestion in passage.suggestions { valid.has(suggestion) }
  }

  prove every passage in passages {
    if passage.verdict == :applied { passage.joins_no_words_unasked(characters, chars_of(text)) }
  } by {
    applied_joins_no_words(characters, valid, chars_of(text), passage)
  }

  invalid = find_invalid(characters, flawed_in(characters, suggestions))
  settled = find_settled(passages, docket)
  refused_rulings = in_order_of_span(settling.find_refused(passages, rulings, docket))
  Merge { text, passages, invalid, settled, refused_rulings }
}

// Each suggestion is in one of the passages, which are in the order of the text, or is invalid.
pub data Merge {
  text: Text,
  passages: List<Passage>,
  invalid: List<Invalid>,
  settled: List<Settled> = [],  // What was decided in each of the passages that are settled.
  refused_rulings: List<RefusedRuling> = [],
}

pub fn Merge.applied(self) -> List<Passage> {
  claim result == @passages.filter(passage => passage.verdict == :applied)

  @passages.filter(passage => passage.verdict == :applied)
}

pub fn Merge.conflicts(self) -> List<Passage> {
  claim result == @passages.filter(passage => passage.verdict == :conflict)

  @passages.filter(passage => passage.verdict == :conflict)
}

// True if there's no open conflict, invalid suggestion or refused ruling.
pub fn Merge.is_clean(self) -> Bool {
  claim result == (@conflicts().is_empty() and @invalid.is_empty() and @refused_rulings.is_empty())

  @invalid.is_empty()
    and @refused_rulings.is_empty()
    and @passages.all(passage => passage.verdict != :conflict)
}

// A `conflict` is an open one, which neither a ruling nor the lead has settled.
pub type Verdict = applied | conflict | settled

// A part of the base text that one suggestion, or several that overlap or are one fix, asked to
// change. A conflict may also be a whole run of such parts, which pairs link.
pub data Passage {
  verdict: Verdict,
  in_base: Span,
  in_merged: Span,  // The same passage, rebased past the edits that were applied before it.
  base_wording: Text,
  suggestions: List<Suggestion>,
  won_by: Text? = none,  // The lead's name, if it was settled their way and not by a ruling.
}

// The verdict that the passage would have if there were no lead.
pub fn Passage.verdict_before_lead(self) -> Verdict {
  if @won_by is none { @verdict } else { :conflict }
}

// Returns the names of the editors who marked this passage, sorted, and each only once.
pub fn Passage.editors(self) -> List<Text> {
  claim every suggestion in @suggestions { result.has(suggestion.editor) }
  claim every name in result {
    any suggestion in @suggestions { suggestion.editor == name }
  }

  claim every i in 1..result.size { result[i - 1] < result[i] }

  var names = @suggestions.map(suggestion => suggestion.editor).sorted()
  names.dedup()
  names
}

// A suggestion that was refused for a flaw of its own.
pub data Invalid { suggestion: Suggestion, flaw: Flaw }

// A passage that a ruling settled or the lead won, with its suggestions divided accordingly.
pub data Settled {
  verdict: Verdict,
  in_base: Span,
  in_merged: Span,
  base_wording: Text,
  accepted: List<Suggestion>,
  rejected: List<Suggestion>,
}
