// Merges several editors' suggestions into their shared base text. This is the library's entry
// point, and it does no input or output.

pub module

must not panic

part src/worksheet
part src/proofs/about_rulings, src/proofs/about_the_lead, src/proofs/about_the_worksheet

import ./src/groups { Group }
import ./src/leads
import ./src/pairs
import ./src/settling { Docket }
import ./rulings {
  Mark, RefusedRuling, Ruling, has_marked_ruling_about, marked_among, only_ruling_on,
}
import ./suggestions { Flaw, Span, Suggestion, chars_of, is_in_standard_order, with_wording }

// A `conflict` is an open one, which neither a ruling nor the lead has settled.
pub type Verdict = applied | conflict | settled

// A part of the base text that one suggestion, or several that overlap or are one fix, asked to
// change. A conflict may also be a whole run of such parts, which pairs link.
pub data Passage {
  verdict: Verdict,
  in_base: Span,
  in_merged: Span,  // The same passage, rebased past the edits that were applied before it.
  base_wording: Text,
  suggestions: List<Suggestion>,
  won_by: Text? = none,  // The lead's name, if it was settled their way and not by a ruling.
}

// The verdict that the passage would have if there were no lead.
pub fn Passage.verdict_before_lead(self) -> Verdict {
  if @won_by is none { @verdict } else { :conflict }
}

// Returns the names of the editors who marked this passage, sorted, and each only once.
pub fn Passage.editors(self) -> List<Text> {
  claim every suggestion in @suggestions { result.has(suggestion.editor) }
  claim every name in result {
    any suggestion in @suggestions { suggestion.editor == name }
  }

  claim every i in 1..result.size { result[i - 1] < result[i] }

  var names = @suggestions.map(suggestion => suggestion.editor).sorted()
  names.dedup()
  names
}

// A suggestion that was refused for a flaw of its own.
pub data Invalid { suggestion: Suggestion, flaw: Flaw }

// A passage that a ruling settled or the lead won, with its suggestions divided accordingly.
pub data Settled {
  verdict: Verdict,
  in_base: Span,
  in_merged: Span,
  base_wording: Text,
  accepted: List<Suggestion>,
  rejected: List<Suggestion>,
}

// Each suggestion is in one of the passages, which are in the order of the text, or is invalid.
pub data Merge {
  text: Text,
  passages: List<Passage>,
  invalid: List<Invalid>,
  settled: List<Settled> = [],  // What was decided in each of the passages that are settled.
  refused_rulings: List<RefusedRuling> = [],
}

pub fn Merge.applied(self) -> List<Passage> {
  claim result == @passages.filter(passage => passage.verdict == :applied)

  @passages.filter(passage => passage.verdict == :applied)
}

pub fn Merge.conflicts(self) -> List<Passage> {
  claim result == @passages.filter(passage => passage.verdict == :conflict)

  @passages.filter(passage => passage.verdict == :conflict)
}

// True if there's no open conflict, invalid suggestion or refused ruling.
pub fn Merge.is_clean(self) -> Bool {
  claim result == (@conflicts().is_empty() and @invalid.is_empty() and @refused_rulings.is_empty())

  @invalid.is_empty()
    and @refused_rulings.is_empty()
    and @passages.all(passage => passage.verdict != :conflict)
}

pub spec fn suggestions_in(passages: [Passage]) -> [Suggestion] {
  passages.flat_map(passage => passage.suggestions)
}

// Every suggestion that has no flaw, whether it was applied or is in a conflict.
pub spec fn Merge.valid(self) -> [Suggestion] { suggestions_in(@passages) }

// Every suggestion that the result reports, whether it was applied or refused.
pub spec fn Merge.reported(self) -> [Suggestion] {
  @valid() + @invalid.map(entry => entry.suggestion)
}

// True if the passage can't be cut in two, and is applied exactly if its suggestions can merge, or
// else is a run of linked passages that can't all be applied. Whether suggestions are in a fix
// depends on all the `valid` ones.
pub spec fn Passage.is_judged_fairly(self, base: [Char], valid: [Suggestion]) -> Bool {
  is_judged_alone = groups.are_joined(base, valid, @suggestions)
    and (@verdict == :applied) == groups.can_merge(base, valid, @in_base, @suggestions)
  is_run_in_conflict = @verdict != :applied and groups.is_refused_run(base, valid, @suggestions)
  groups.is_extent(@in_base, @suggestions)
    and groups.is_in_text_order(@suggestions)
    and (is_judged_alone or is_run_in_conflict)
}

// True if each passage lies wholly before the later ones, and no overlap or fix is split between
// two.
pub spec fn are_apart(base: [Char], valid: [Suggestion], passages: [Passage]) -> Bool {
  every j in 0..passages.size {
    every i in 0..j {
      passages[i].in_base.precedes(passages[j].in_base)
        and groups.are_separate(base, valid, passages[i].suggestions, passages[j].suggestions)
    }
  }
}

// True if the halves of each pair are in one passage, or else are both applied, for the same
// editors.
pub spec fn keep_pairs_whole(passages: [Passage]) -> Bool {
  every j, later in passages {
    every i in 0..j {
      if pairs.are_linked(passages[i].suggestions, later.suggestions) {
        passages[i].verdict == :applied
          and later.verdict == :applied
          and pairs.have_same_editors(passages[i].suggestions, later.suggestions)
      }
    }
  }
}

// True if the merged text has the suggested wording here, or the base wording in an open conflict.
// `is_as_ruled` says what a settled passage has.
pub spec fn Passage.is_written(self, base: [Char], valid: [Suggestion], merged: [Char]) -> Bool {
  original = base.slice(@in_base.start, @in_base.end) else return false
  written = merged.slice(@in_merged.start, @in_merged.end) else return false
  chars_of(@base_wording) == original and match @verdict {
    :applied => groups.ask_for(base, valid, @in_base, @suggestions, written)
    :conflict => written == original
    :settled => true
  }
}

// True if, the lead aside, a conflict is settled exactly if the rulings give it a wording, and then
// reads that way.
pub spec fn Passage.is_as_ruled(self, base: [Char], rulings: [Ruling], merged: [Char]) -> Bool {
  written = merged.slice(@in_merged.start, @in_merged.end) else return false
  match @verdict_before_lead() {
    :applied => true
    :conflict => settling.is_ruled(base, @in_base, @suggestions, rulings, none)
    :settled => settling.is_ruled(base, @in_base, @suggestions, rulings, written)
  }
}

// True if a conflict that the rulings left open is won exactly if the lead has a wording for it
// and no marked ruling lists any of its suggestions, and then reads that way.
pub spec fn Passage.is_as_led(
  self,
  base: [Char],
  rulings: [Ruling],
  lead: Str?,
  merged: [Char],
) -> Bool {
  written = merged.slice(@in_merged.start, @in_merged.end) else return false
  if @won_by is none {
    if @verdict == :conflict {
      leads.is_led(base, @in_base, @suggestions, rulings, lead, none)
    }
  } else {
    @verdict == :settled
      and @won_by == lead
      and leads.is_led(base, @in_base, @suggestions, rulings, lead, written)
  }
}

// True if this is the passage, with just the lead's suggestions accepted if they won it, and
// otherwise divided as its only ruling marks them.
pub spec fn Settled.reports(self, passage: Passage, rulings: [Ruling]) -> Bool {
  is_divided_right = if passage.won_by is some(lead) {
    @accepted == passage.suggestions.filter(it => it.editor == lead)
      and @rejected == passage.suggestions.filter(it => it.editor != lead)
  } else {
    only_ruling_on(passage.suggestions, rulings) is some(ruling)
      and @accepted == ruling.marked(true)
      and @rejected == ruling.marks.filter(mark => mark.accept != true).map(mark => mark.suggestion)
  }

  @verdict == :settled
    and @in_base == passage.in_base
    and @in_merged == passage.in_merged
    and @base_wording == passage.base_wording
    and is_divided_right
    and is_permutation(@accepted + @rejected, passage.suggestions)
}

pub spec fn report_the_settled(settled: [Settled], passages: [Passage], rulings: [Ruling]) -> Bool {
  decided = passages.filter(passage => passage.verdict == :settled)
  settled.size == decided.size and every i, it in settled { it.reports(decided[i], rulings) }
}

// True if the passage reads as each of its editors wanted. Only deletions can add up to more.
pub spec fn Passage.is_as_asked(self, base: [Char], merged: [Char]) -> Bool {
  written = merged.slice(@in_merged.start, @in_merged.end) else return false
  (written.is_empty() and every it in @suggestions { it.text == "" })
    or every it in @suggestions { it.text_alone(base) == with_wording(base, @in_base, written) }
}

// True if a passage that keeps two words apart reads as at least one of its editors wanted.
pub spec fn Passage.joins_no_words_unasked(self, base: [Char], merged: [Char]) -> Bool {
  written = merged.slice(@in_merged.start, @in_merged.end) else return false
  if groups.keeps_words_apart(base, @in_base) {
    any it in @suggestions { it.text_alone(base) == with_wording(base, @in_base, written) }
  }
}

// True if the text between the passage at `index` and the one before it is the same in both. Before
// the first passage and after the last, that reaches to the end of the text.
pub spec fn is_gap_kept(base: [Char], merged: [Char], passages: [Passage], index: Int) -> Bool {
  previous = passages.get(index - 1)
  next = passages.get(index)
  original =
    base.slice(previous?.in_base.end else 0, next?.in_base.start else base.size) else return false
  written = merged.slice(previous?.in_merged.end else 0, next?.in_merged.start else merged.size)
    else return false
  written == original
}

// Applies the suggestions that are compatible, making the same fix only once, and refuses the rest
// unless a ruling settles their conflict, or else the editor named `lead` wins it. The lead
// wins no conflict that has a suggestion of a marked ruling. All positions refer to `base`.
pub fn merge(
  base: Str,
  suggestions: [Suggestion],
  rulings: [Ruling] = [],
  lead: Str? = none,
) -> Merge {
  claim terminates
  claim never panics

  // Each suggestion is reported once, and is called invalid exactly if it has a flaw.
  claim is_permutation(result.reported(), suggestions)
  claim every entry in result.invalid { entry.suggestion.flaw(chars_of(base)) == entry.flaw }
  claim every passage in result.passages {
    every suggestion in passage.suggestions { suggestion.flaw(chars_of(base)) is none }
  }

  // Each chain of overlaps and fixes is one passage, and gets the verdict that the rules give it.
  claim every passage in result.passages {
    passage.is_judged_fairly(chars_of(base), result.valid())
  }

  claim are_apart(chars_of(base), result.valid(), result.passages)

  // No replacement is half made, unless a ruling on both halves says so.
  claim keep_pairs_whole(result.passages)

  // The passages and the gaps between them make up the whole of the merged text.
  claim every passage in result.passages {
    passage.is_written(chars_of(base), result.valid(), chars_of(result.text))
  }

  claim every index in 0..=result.passages.size {
    is_gap_kept(chars_of(base), chars_of(result.text), result.passages, index)
  }

  // No applied passage has words that one of its editors didn't ask for.
  claim every passage in result.passages {
    if passage.verdict == :applied { passage.is_as_asked(chars_of(base), chars_of(result.text)) }
  }

  // Deletions never add up to join two words.
  claim every passage in result.passages {
    if passage.verdict == :applied {
      passage.joins_no_words_unasked(chars_of(base), chars_of(result.text))
    }
  }

  // A conflict is settled by the one ruling that lists its suggestions, as that one says, or else
  // by the lead.
  claim is_in_standard_order(result.valid())
  claim every passage in result.passages {
    passage.is_as_ruled(chars_of(base), rulings, chars_of(result.text))
  }

  claim every passage in result.passages {
    passage.is_as_led(chars_of(base), rulings, lead, chars_of(result.text))
  }

  claim report_the_settled(result.settled, result.passages, rulings)

  // The lead never wins a conflict that the managing editor has begun to rule on.
  claim every passage in result.passages {
    if has_marked_ruling_about(passage.suggestions, rulings) { passage.won_by is none }
  }

  // Each other ruling that's decided is refused once, for its first flaw.
  claim is_permutation(result.refused_rulings, settling.refusals_among(result.passages, rulings))
  claim every i in 1..result.refused_rulings.size {
    (earlier, later) = (result.refused_rulings[i - 1].in_base, result.refused_rulings[i].in_base)
    earlier.start < later.start or (earlier.start == later.start and earlier.end <= later.end)
  }

  claim if rulings.is_empty() and lead is none {
    result.settled.is_empty()
      and result.refused_rulings.is_empty()
      and every passage in result.passages { passage.verdict != :settled }
  }

  characters = base.char_list()
  valid = valid_in(characters, suggestions)
  docket = Docket.new(rulings)
  (text, passages) = merge_valid(characters, valid, docket, lead)
  prove every passage in passages {
    every suggestion in passage.suggestions { valid.has(suggestion) }
  }

  prove every passage in passages {
    if passage.verdict == :applied { passage.joins_no_words_unasked(characters, chars_of(text)) }
  } by {
    applied_joins_no_words(characters, valid, chars_of(text), passage)
  }

  invalid = find_invalid(characters, flawed_in(characters, suggestions))
  settled = find_settled(passages, docket)
  refused_rulings = in_order_of_span(settling.find_refused(passages, rulings, docket))
  Merge { text, passages, invalid, settled, refused_rulings }
}

// However the editors and their suggestions are listed, the whole result is the same.
pub proof fn listing_order_is_ignored(
  base: Str,
  one: [Suggestion],
  other: [Suggestion],
  rulings: [Ruling],
) {
  require is_permutation(one, other)

  claim every lead: Text? {
    merge(base, one, rulings, lead) == merge(base, other, rulings, lead)
  }

  spec characters = chars_of(base)
  prove identical(valid_in(characters, one), valid_in(characters, other)) by {
    sorting_forgets_order(
      one.filter(it => it.flaw(characters) is none),
      other.filter(it => it.flaw(characters) is none),
    )
  }

  prove identical(flawed_in(characters, one), flawed_in(characters, other)) by {
    sorting_forgets_order(
      one.filter(it => it.flaw(characters) is not none),
      other.filter(it => it.flaw(characters) is not none),
    )
  }
}

// A suggestion that misquotes the base changes nothing, and holds up nothing.
pub proof fn misquotes_have_no_effect(base: Str, listed: [Suggestion], rulings: [Ruling]) {
  spec others = listed.filter(suggestion => not suggestion.misquotes(chars_of(base)))
  claim every lead: Text? {
    merge(base, listed, rulings, lead).text == merge(base, others, rulings, lead).text
      and merge(base, listed, rulings, lead).passages == merge(base, others, rulings, lead).passages
  }

  spec characters = chars_of(base)
  misquotes_are_not_valid(characters, listed)
  prove identical(valid_in(characters, listed), valid_in(characters, others))
}

proof fn misquotes_are_not_valid(base: [Char], listed: [Suggestion]) {
  claim listed.filter(it => it.flaw(base) is none)
    == listed.filter(it => not it.misquotes(base)).filter(it => it.flaw(base) is none)

  if listed.size > 0 { misquotes_are_not_valid(base, listed[..listed.size - 1]) }
}

// A caller who reads `applied`, `settled`, `conflicts` and `invalid` finds each suggestion exactly
// once.
pub proof fn none_goes_missing(base: Str, suggestions: [Suggestion], rulings: [Ruling]) {
  claim every lead: Text? {
    merged = merge(base, suggestions, rulings, lead)
    is_permutation(
      suggestions_in(merged.applied())
        + merged.settled.flat_map(it => it.accepted + it.rejected)
        + suggestions_in(merged.conflicts())
        + merged.invalid.map(entry => entry.suggestion),
      suggestions,
    )
  } by {
    spec merged = merge(base, suggestions, rulings, lead)
    verdicts_share_out(merged.passages)
    settled_keep_their_suggestions(
      merged.settled,
      merged.passages.filter(passage => passage.verdict == :settled),
    )
  }
}

// Without rulings or a lead, a merge is called clean exactly if every suggestion is among the
// applied ones.
pub proof fn clean_means_all_applied(base: Str, suggestions: [Suggestion]) {
  spec merged = merge(base, suggestions)
  claim merged.is_clean() == is_permutation(suggestions_in(merged.applied()), suggestions)

  none_goes_missing(base, suggestions, [])
  if merged.conflicts().size > 0 {
    prove merged.conflicts()[0].suggestions.size > 0
    prove suggestions_in(merged.conflicts()).size > 0
  }
}

proof fn settled_keep_their_suggestions(settled: [Settled], passages: [Passage]) {
  require settled.size == passages.size
  require every i, it in settled {
    is_permutation(it.accepted + it.rejected, passages[i].suggestions)
  }

  claim is_permutation(settled.flat_map(it => it.accepted + it.rejected), suggestions_in(passages))

  if settled.size > 0 {
    settled_keep_their_suggestions(settled[..settled.size - 1], passages[..settled.size - 1])
  }
}

proof fn verdicts_share_out(passages: [Passage]) {
  claim is_permutation(
    suggestions_in(passages.filter(passage => passage.verdict == :applied))
      + suggestions_in(passages.filter(passage => passage.verdict == :settled))
      + suggestions_in(passages.filter(passage => passage.verdict == :conflict)),
    suggestions_in(passages),
  )

  if passages.size > 0 { verdicts_share_out(passages[..passages.size - 1]) }
}

// The next three lemmas require only what `merge` claims, so they hold of each of its results.

// No editor's wording wins over another's: an applied suggestion overlaps no valid one that asks
// for another text, unless both are deletions.
pub proof fn nobody_is_overruled(
  base: [Char],
  valid: [Suggestion],
  passages: [Passage],
  i: Int,
  j: Int,
) {
  require are_apart(base, valid, passages)
  require every passage in passages { passage.is_judged_fairly(base, valid) }
  require 0 <= i < passages.size and 0 <= j < passages.size and passages[i].verdict == :applied

  claim every mine in passages[i].suggestions {
    every theirs in passages[j].suggestions {
      if mine.span().overlaps(theirs.span()) {
        mine.text_alone(base) == theirs.text_alone(base) or (mine.text == "" and theirs.text == "")
      }
    }
  }

  prove every it in passages[i].suggestions {
    if it.lets_stand(base) { it.text_alone(base) == base }
  }
}

// Nobody is held up by edits elsewhere: each suggestion in a conflict overlaps another one in it,
// lies in the passage of a fix, or makes a pair with another one in it.
pub proof fn no_bystander_is_refused(base: [Char], valid: [Suggestion], conflict: Passage, i: Int) {
  require conflict.is_judged_fairly(base, valid) and conflict.verdict == :conflict
  require 0 <= i < conflict.suggestions.size

  spec all = conflict.suggestions
  claim groups.is_entangled(base, valid, all, i) or pairs.has_other_half(all[i], all)

  if groups.is_refused_run(base, valid, all) {
    groups.refused_run_has_no_bystander(base, valid, all, i)
  } else {
    groups.joined_are_entangled(base, valid, all, i)
  }
}

// If any editor asks to let a passage stand, the merged text has the base wording there, unless a
// ruling or the lead has decided otherwise.
pub proof fn what_is_let_stand_is_kept(
  base: [Char],
  valid: [Suggestion],
  merged: [Char],
  passage: Passage,
) {
  require passage.is_judged_fairly(base, valid) and passage.is_written(base, valid, merged)
  require passage.verdict != :settled
  require any suggestion in passage.suggestions {
    suggestion.flaw(base) is none and suggestion.lets_stand(base)
  }

  claim merged[passage.in_merged.start..passage.in_merged.end]
    == base[passage.in_base.start..passage.in_base.end]
}

proof fn applied_joins_no_words(
  base: [Char],
  valid: [Suggestion],
  merged: [Char],
  passage: Passage,
) {
  require passage.is_judged_fairly(base, valid) and passage.is_written(base, valid, merged)
  require passage.verdict == :applied

  claim passage.joins_no_words_unasked(base, merged)
}

fn valid_in(base: [Char], suggestions: [Suggestion]) -> List<Suggestion> {
  claim every it in result { it.flaw(base) is none }
  claim groups.is_in_text_order(result) and is_in_standard_order(result)

  in_standard_order(suggestions.filter(it => it.flaw(base) is none))
}

fn flawed_in(base: [Char], suggestions: [Suggestion]) -> List<Suggestion> {
  in_standard_order(suggestions.filter(it => it.flaw(base) is not none))
}

proof fn sorting_forgets_order(one: List<Suggestion>, other: List<Suggestion>) {
  require is_permutation(one, other)

  claim identical(in_standard_order(one), in_standard_order(other))
}

// Sorting is what keeps the caller's order out of the result.
fn in_standard_order(take suggestions: List<Suggestion>) -> List<Suggestion> {
  suggestions.sort_by(suggestion => suggestion.sort_key())
  suggestions
}

fn in_order_of_span(take refused: List<RefusedRuling>) -> List<RefusedRuling> {
  refused.sort_by(it => (it.in_base.start, it.in_base.end, Int(it.flaw)))
  refused
}

fn merge_valid(
  base: [Char],
  valid: [Suggestion],
  docket: Docket,
  lead: Str?,
) -> (Text, List<Passage>) {
  proved require groups.is_in_text_order(valid)
  proved require every it in valid { 0 <= it.start <= it.end <= base.size }

  spec text = result.0
  spec passages = result.1
  claim suggestions_in(passages) == valid
  claim every passage in passages { passage.is_judged_fairly(base, valid) }
  claim are_apart(base, valid, passages)
  claim keep_pairs_whole(passages)
  claim every passage in passages { passage.is_written(base, valid, chars_of(text)) }
  claim every index in 0..=passages.size { is_gap_kept(base, chars_of(text), passages, index) }
  claim every passage in passages { passage.is_as_ruled(base, docket.rulings, chars_of(text)) }
  claim every passage in passages {
    passage.is_as_led(base, docket.rulings, lead, chars_of(text))
  }

  spec ruled = settling.settle(base, groups.gather(base, valid), docket)
  spec led = leads.award(base, ruled, docket, lead)
  claim passages.size == led.size and chars_of(text) == groups.text_up_to(base, led, base.size)
  claim every i, passage in passages {
    passage.reports(led[i]) and passage.shows(base, chars_of(text), led[i])
  }

  in_order = groups.gather(base, valid)
  spec gathered = in_order
  prove every j in 0..gathered.size {
    every i in 0..j { gathered[i].span.precedes(gathered[j].span) }
  } by {
    groups.spans_keep_order(
      gathered[i].span,
      gathered[i].members,
      gathered[j].span,
      gathered[j].members,
    )
  }

  decided = leads.award(base, settling.settle(base, in_order, docket), docket, lead)
  (merged, reports) = apply_groups(base, decided)
  proof flat_map_same(reports, passage => passage.suggestions, gathered, group => group.members)
  (text_of(merged), reports)
}

fn find_invalid(base: [Char], suggestions: [Suggestion]) -> List<Invalid> {
  claim result.map(entry => entry.suggestion)
    == suggestions.filter(suggestion => suggestion.flaw(base) is not none)
  claim every entry in result { entry.suggestion.flaw(base) == entry.flaw }

  var invalid = List<Invalid>()
  for suggestion in suggestions {
    if suggestion.flaw(base) is some(flaw) { invalid.push(Invalid { suggestion, flaw }) }
  }

  invalid
}

fn find_settled(passages: [Passage], docket: Docket) -> List<Settled> {
  proved require every passage in passages {
    if passage.verdict_before_lead() == :settled {
      only_ruling_on(passage.suggestions, docket.rulings) is not none
    }
  }

  claim report_the_settled(result, passages, docket.rulings)

  passages.filter_map(passage => {
    if passage.verdict != :settled { return none }

    (accepted, rejected) = if passage.won_by is some(lead) {
      (
        passage.suggestions.filter(it => it.editor == lead),
        passage.suggestions.filter(it => it.editor != lead),
      )
    } else {
      ruling = try docket.only_on(passage.suggestions)
      (ruling.accepted(), ruling.rejected())
    }

    Settled {
      verdict: passage.verdict,
      in_base: passage.in_base,
      in_merged: passage.in_merged,
      base_wording: passage.base_wording,
      accepted,
      rejected,
    }
  })
}

spec fn Passage.reports(self, group: Group) -> Bool {
  @in_base == group.span
    and @suggestions == group.members
    and @won_by == group.won_by
    and (@verdict == :conflict) == (group.wording is none)
    and (@verdict == :settled) == (group.wording is not none and group.is_settled)
}

// True if the merged text has the group's wording here, or the base wording if it has none.
spec fn Passage.shows(self, base: [Char], merged: [Char], group: Group) -> Bool {
  original = base.slice(@in_base.start, @in_base.end) else return false
  written = merged.slice(@in_merged.start, @in_merged.end) else return false
  chars_of(@base_wording) == original
    and written == if group.wording is some(agreed) { agreed } else { original }
}

// Builds the merged text from left to right, so its length so far is each group's rebased start.
fn apply_groups(base: [Char], take in_order: List<Group>) -> (List<Char>, List<Passage>) {
  proved require every group in in_order { 0 <= group.span.start <= group.span.end <= base.size }
  proved require every i in 1..in_order.size { in_order[i - 1].span.end <= in_order[i].span.start }

  claim result.1.size == (old in_order).size
  claim every i, passage in result.1 { passage.reports((old in_order)[i]) }
  claim every i, passage in result.1 { passage.shows(base, result.0, (old in_order)[i]) }
  claim every index in 0..=result.1.size { is_gap_kept(base, result.0, result.1, index) }
  claim result.0 == groups.text_up_to(base, old in_order, base.size)

  var merged = List<Char>(), passages = List<Passage>(), base_at = 0
  for at, group in take in_order {
    invariant passages.size == at
      and every i, passage in passages { passage.reports((old in_order)[i]) }
    invariant base_at == (passages.last()?.in_base.end else 0)
    invariant merged.size == (passages.last()?.in_merged.end else 0)
    invariant every i, passage in passages { passage.shows(base, merged, (old in_order)[i]) }
    invariant every index in 0..at { is_gap_kept(base, merged, passages, index) }
    invariant every end in base_at..=base.size {
      merged + base[base_at..end] == groups.text_up_to(base, (old in_order)[..at], end)
    }

    merged.extend(base[base_at..group.span.start])
    base_at = group.span.end
    (wording, passage) = write_group(base, group, merged.size)
    merged.extend(wording)
    passages.push(passage)
  }

  merged.extend(base[base_at..])
  (merged, passages)
}

// Returns what to write for one group at `merged_start`, along with its report.
fn write_group(base: [Char], take group: Group, merged_start: Size) -> (List<Char>, Passage) {
  proved require 0 <= group.span.start <= group.span.end <= base.size

  claim result.1.reports(group)
  claim result.1.in_merged.start == merged_start
    and result.1.in_merged.end == merged_start + result.0.size
  claim chars_of(result.1.base_wording) == base[group.span.start..group.span.end]
  claim match group.wording {
    some(agreed) => result.0 == agreed
    none => result.0 == base[group.span.start..group.span.end]
  }

  original = base[group.span.start..group.span.end]
  (verdict, wording) = match take group.wording {
    some(ruled) if group.is_settled => (Verdict.settled, ruled)
    some(agreed) => (Verdict.applied, agreed)
    none => (Verdict.conflict, copy original)
  }

  passage = Passage {
    verdict,
    in_base: group.span,
    in_merged: Span { start: merged_start, end: merged_start + wording.size },
    base_wording: text_of(original),
    suggestions: take group.members,
    won_by: take group.won_by,
  }

  (wording, passage)
}

// This is `Text.from_chars`, with its claim restated in characters.
fn text_of(characters: [Char]) -> Text {
  claim chars_of(result) == characters

  text = Text.from_chars(characters)
  prove text.char_list().map(c => Int(u32(c))) == characters.map(c => Int(u32(c)))
  text
}
