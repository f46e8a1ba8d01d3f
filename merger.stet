// Merges several editors' suggestions into their shared base text. This is the library's entry
// point, and it does no input or output.

pub module

must not panic

part src/worksheet
part src/proofs/vocabulary, src/proofs/about_merging, src/proofs/about_rulings
part src/proofs/about_the_lead, src/proofs/about_the_worksheet

import ./src/groups { Group }
import ./src/leads
import ./src/pairs
import ./src/settling { Docket }
import ./rulings {
  Mark, RefusedRuling, Ruling, has_marked_ruling_about, marked_among, only_ruling_on,
}
import ./suggestions { Flaw, Span, Suggestion, chars_of, is_in_standard_order, with_wording }

// A `conflict` is an open one, which neither a ruling nor the lead has settled.
pub type Verdict = applied | conflict | settled

// A part of the base text that one suggestion, or several that overlap or are one fix, asked to
// change. A conflict may also be a whole run of such parts, which pairs link.
pub data Passage {
  verdict: Verdict,
  in_base: Span,
  in_merged: Span,  // The same passage, rebased past the edits that were applied before it.
  base_wording: Text,
  suggestions: List<Suggestion>,
  won_by: Text? = none,  // The lead's name, if it was settled their way and not by a ruling.
}

// The verdict that the passage would have if there were no lead.
pub fn Passage.verdict_before_lead(self) -> Verdict {
  if @won_by is none { @verdict } else { :conflict }
}

// Returns the names of the editors who marked this passage, sorted, and each only once.
pub fn Passage.editors(self) -> List<Text> {
  claim every suggestion in @suggestions { result.has(suggestion.editor) }
  claim every name in result {
    any suggestion in @suggestions { suggestion.editor == name }
  }

  claim every i in 1..result.size { result[i - 1] < result[i] }

  var names = @suggestions.map(suggestion => suggestion.editor).sorted()
  names.dedup()
  names
}

// A suggestion that was refused for a flaw of its own.
pub data Invalid { suggestion: Suggestion, flaw: Flaw }

// A passage that a ruling settled or the lead won, with its suggestions divided accordingly.
pub data Settled {
  verdict: Verdict,
  in_base: Span,
  in_merged: Span,
  base_wording: Text,
  accepted: List<Suggestion>,
  rejected: List<Suggestion>,
}

// Each suggestion is in one of the passages, which are in the order of the text, or is invalid.
pub data Merge {
  text: Text,
  passages: List<Passage>,
  invalid: List<Invalid>,
  settled: List<Settled> = [],  // What was decided in each of the passages that are settled.
  refused_rulings: List<RefusedRuling> = [],
}

pub fn Merge.applied(self) -> List<Passage> {
  claim result == @passages.filter(passage => passage.verdict == :applied)

  @passages.filter(passage => passage.verdict == :applied)
}

pub fn Merge.conflicts(self) -> List<Passage> {
  claim result == @passages.filter(passage => passage.verdict == :conflict)

  @passages.filter(passage => passage.verdict == :conflict)
}

// True if there's no open conflict, invalid suggestion or refused ruling.
pub fn Merge.is_clean(self) -> Bool {
  claim result == (@conflicts().is_empty() and @invalid.is_empty() and @refused_rulings.is_empty())

  @invalid.is_empty()
    and @refused_rulings.is_empty()
    and @passages.all(passage => passage.verdict != :conflict)
}

// Applies the suggestions that are compatible, making the same fix only once, and refuses the rest
// unless a ruling settles their conflict, or else the editor named `lead` wins it. The lead
// wins no conflict that has a suggestion of a marked ruling. All positions refer to `base`.
pub fn merge(
  base: Str,
  suggestions: [Suggestion],
  rulings: [Ruling] = [],
  lead: Str? = none,
) -> Merge {
  claim terminates
  claim never panics

  // Each suggestion is reported once, and is called invalid exactly if it has a flaw.
  claim is_permutation(result.reported(), suggestions)
  claim every entry in result.invalid { entry.suggestion.flaw(chars_of(base)) == entry.flaw }
  claim every passage in result.passages {
    every suggestion in passage.suggestions { suggestion.flaw(chars_of(base)) is none }
  }

  // Each chain of overlaps and fixes is one passage, and gets the verdict that the rules give it.
  claim every passage in result.passages {
    passage.is_judged_fairly(chars_of(base), result.valid())
  }

  claim are_apart(chars_of(base), result.valid(), result.passages)

  // No replacement is half made, unless a ruling on both halves says so.
  claim keep_pairs_whole(result.passages)

  // The passages and the gaps between them make up the whole of the merged text.
  claim every passage in result.passages {
    passage.is_written(chars_of(base), result.valid(), chars_of(result.text))
  }

  claim every index in 0..=result.passages.size {
    is_gap_kept(chars_of(base), chars_of(result.text), result.passages, index)
  }

  // No applied passage has words that one of its editors didn't ask for.
  claim every passage in result.passages {
    if passage.verdict == :applied { passage.is_as_asked(chars_of(base), chars_of(result.text)) }
  }

  // Deletions never add up to join two words.
  claim every passage in result.passages {
    if passage.verdict == :applied {
      passage.joins_no_words_unasked(chars_of(base), chars_of(result.text))
    }
  }

  // A conflict is settled by the one ruling that lists its suggestions, as that one says, or else
  // by the lead.
  claim is_in_standard_order(result.valid())
  claim every passage in result.passages {
    passage.is_as_ruled(chars_of(base), rulings, chars_of(result.text))
  }

  claim every passage in result.passages {
    passage.is_as_led(chars_of(base), rulings, lead, chars_of(result.text))
  }

  claim report_the_settled(result.settled, result.passages, rulings)

  // The lead never wins a conflict that the managing editor has begun to rule on.
  claim every passage in result.passages {
    if has_marked_ruling_about(passage.suggestions, rulings) { passage.won_by is none }
  }

  // Each other ruling that's decided is refused once, for its first flaw.
  claim is_permutation(result.refused_rulings, settling.refusals_among(result.passages, rulings))
  claim every i in 1..result.refused_rulings.size {
    (earlier, later) = (result.refused_rulings[i - 1].in_base, result.refused_rulings[i].in_base)
    earlier.start < later.start or (earlier.start == later.start and earlier.end <= later.end)
  }

  claim if rulings.is_empty() and lead is none {
    result.settled.is_empty()
      and result.refused_rulings.is_empty()
      and every passage in result.passages { passage.verdict != :settled }
  }

  characters = base.char_list()
  valid = valid_in(characters, suggestions)
  docket = Docket.new(rulings)
  (text, passages) = merge_valid(characters, valid, docket, lead)
  prove every passage in passages {
    every suggestion in passage.suggestions { valid.has(suggestion) }
  }

  prove every passage in passages {
    if passage.verdict == :applied { passage.joins_no_words_unasked(characters, chars_of(text)) }
  } by {
    applied_joins_no_words(characters, valid, chars_of(text), passage)
  }

  invalid = find_invalid(characters, flawed_in(characters, suggestions))
  settled = find_settled(passages, docket)
  refused_rulings = in_order_of_span(settling.find_refused(passages, rulings, docket))
  Merge { text, passages, invalid, settled, refused_rulings }
}

fn valid_in(base: [Char], suggestions: [Suggestion]) -> List<Suggestion> {
  claim every it in result { it.flaw(base) is none }
  claim groups.is_in_text_order(result) and is_in_standard_order(result)

  in_standard_order(suggestions.filter(it => it.flaw(base) is none))
}

fn flawed_in(base: [Char], suggestions: [Suggestion]) -> List<Suggestion> {
  in_standard_order(suggestions.filter(it => it.flaw(base) is not none))
}

// Sorting is what keeps the caller's order out of the result.
fn in_standard_order(take suggestions: List<Suggestion>) -> List<Suggestion> {
  suggestions.sort_by(suggestion => suggestion.sort_key())
  suggestions
}

fn in_order_of_span(take refused: List<RefusedRuling>) -> List<RefusedRuling> {
  refused.sort_by(it => (it.in_base.start, it.in_base.end, Int(it.flaw)))
  refused
}

fn merge_valid(
  base: [Char],
  valid: [Suggestion],
  docket: Docket,
  lead: Str?,
) -> (Text, List<Passage>) {
  proved require groups.is_in_text_order(valid)
  proved require every it in valid { 0 <= it.start <= it.end <= base.size }

  spec text = result.0
  spec passages = result.1
  claim suggestions_in(passages) == valid
  claim every passage in passages { passage.is_judged_fairly(base, valid) }
  claim are_apart(base, valid, passages)
  claim keep_pairs_whole(passages)
  claim every passage in passages { passage.is_written(base, valid, chars_of(text)) }
  claim every index in 0..=passages.size { is_gap_kept(base, chars_of(text), passages, index) }
  claim every passage in passages { passage.is_as_ruled(base, docket.rulings, chars_of(text)) }
  claim every passage in passages {
    passage.is_as_led(base, docket.rulings, lead, chars_of(text))
  }

  spec ruled = settling.settle(base, groups.gather(base, valid), docket)
  spec led = leads.award(base, ruled, docket, lead)
  claim passages.size == led.size and chars_of(text) == groups.text_up_to(base, led, base.size)
  claim every i, passage in passages {
    passage.reports(led[i]) and passage.shows(base, chars_of(text), led[i])
  }

  in_order = groups.gather(base, valid)
  spec gathered = in_order
  prove every j in 0..gathered.size {
    every i in 0..j { gathered[i].span.precedes(gathered[j].span) }
  } by {
    groups.spans_keep_order(
      gathered[i].span,
      gathered[i].members,
      gathered[j].span,
      gathered[j].members,
    )
  }

  decided = leads.award(base, settling.settle(base, in_order, docket), docket, lead)
  (merged, reports) = apply_groups(base, decided)
  proof flat_map_same(reports, passage => passage.suggestions, gathered, group => group.members)
  (text_of(merged), reports)
}

fn find_invalid(base: [Char], suggestions: [Suggestion]) -> List<Invalid> {
  claim result.map(entry => entry.suggestion)
    == suggestions.filter(suggestion => suggestion.flaw(base) is not none)
  claim every entry in result { entry.suggestion.flaw(base) == entry.flaw }

  var invalid = List<Invalid>()
  for suggestion in suggestions {
    if suggestion.flaw(base) is some(flaw) { invalid.push(Invalid { suggestion, flaw }) }
  }

  invalid
}

fn find_settled(passages: [Passage], docket: Docket) -> List<Settled> {
  proved require every passage in passages {
    if passage.verdict_before_lead() == :settled {
      only_ruling_on(passage.suggestions, docket.rulings) is not none
    }
  }

  claim report_the_settled(result, passages, docket.rulings)

  passages.filter_map(passage => {
    if passage.verdict != :settled { return none }

    (accepted, rejected) = if passage.won_by is some(lead) {
      (
        passage.suggestions.filter(it => it.editor == lead),
        passage.suggestions.filter(it => it.editor != lead),
      )
    } else {
      ruling = try docket.only_on(passage.suggestions)
      (ruling.accepted(), ruling.rejected())
    }

    Settled {
      verdict: passage.verdict,
      in_base: passage.in_base,
      in_merged: passage.in_merged,
      base_wording: passage.base_wording,
      accepted,
      rejected,
    }
  })
}

spec fn Passage.reports(self, group: Group) -> Bool {
  @in_base == group.span
    and @suggestions == group.members
    and @won_by == group.won_by
    and (@verdict == :conflict) == (group.wording is none)
    and (@verdict == :settled) == (group.wording is not none and group.is_settled)
}

// True if the merged text has the group's wording here, or the base wording if it has none.
spec fn Passage.shows(self, base: [Char], merged: [Char], group: Group) -> Bool {
  original = base.slice(@in_base.start, @in_base.end) else return false
  written = merged.slice(@in_merged.start, @in_merged.end) else return false
  chars_of(@base_wording) == original
    and written == if group.wording is some(agreed) { agreed } else { original }
}

// Builds the merged text from left to right, so its length so far is each group's rebased start.
fn apply_groups(base: [Char], take in_order: List<Group>) -> (List<Char>, List<Passage>) {
  proved require every group in in_order { 0 <= group.span.start <= group.span.end <= base.size }
  proved require every i in 1..in_order.size { in_order[i - 1].span.end <= in_order[i].span.start }

  claim result.1.size == (old in_order).size
  claim every i, passage in result.1 { passage.reports((old in_order)[i]) }
  claim every i, passage in result.1 { passage.shows(base, result.0, (old in_order)[i]) }
  claim every index in 0..=result.1.size { is_gap_kept(base, result.0, result.1, index) }
  claim result.0 == groups.text_up_to(base, old in_order, base.size)

  var merged = List<Char>(), passages = List<Passage>(), base_at = 0
  for at, group in take in_order {
    invariant passages.size == at
      and every i, passage in passages { passage.reports((old in_order)[i]) }
    invariant base_at == (passages.last()?.in_base.end else 0)
    invariant merged.size == (passages.last()?.in_merged.end else 0)
    invariant every i, passage in passages { passage.shows(base, merged, (old in_order)[i]) }
    invariant every index in 0..at { is_gap_kept(base, merged, passages, index) }
    invariant every end in base_at..=base.size {
      merged + base[base_at..end] == groups.text_up_to(base, (old in_order)[..at], end)
    }

    merged.extend(base[base_at..group.span.start])
    base_at = group.span.end
    (wording, passage) = write_group(base, group, merged.size)
    merged.extend(wording)
    passages.push(passage)
  }

  merged.extend(base[base_at..])
  (merged, passages)
}

// Returns what to write for one group at `merged_start`, along with its report.
fn write_group(base: [Char], take group: Group, merged_start: Size) -> (List<Char>, Passage) {
  proved require 0 <= group.span.start <= group.span.end <= base.size

  claim result.1.reports(group)
  claim result.1.in_merged.start == merged_start
    and result.1.in_merged.end == merged_start + result.0.size
  claim chars_of(result.1.base_wording) == base[group.span.start..group.span.end]
  claim match group.wording {
    some(agreed) => result.0 == agreed
    none => result.0 == base[group.span.start..group.span.end]
  }

  original = base[group.span.start..group.span.end]
  (verdict, wording) = match take group.wording {
    some(ruled) if group.is_settled => (Verdict.settled, ruled)
    some(agreed) => (Verdict.applied, agreed)
    none => (Verdict.conflict, copy original)
  }

  passage = Passage {
    verdict,
    in_base: group.span,
    in_merged: Span { start: merged_start, end: merged_start + wording.size },
    base_wording: text_of(original),
    suggestions: take group.members,
    won_by: take group.won_by,
  }

  (wording, passage)
}

// This is `Text.from_chars`, with its claim restated in characters.
fn text_of(characters: [Char]) -> Text {
  claim chars_of(result) == characters

  text = Text.from_chars(characters)
  prove text.char_list().map(c => Int(u32(c))) == characters.map(c => Int(u32(c)))
  text
}
