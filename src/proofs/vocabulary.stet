// The terms in which the claims of `merge` are written.

part of merger

pub spec fn suggestions_in(passages: [Passage]) -> [Suggestion] {
  passages.flat_map(passage => passage.suggestions)
}

// Every suggestion that has no flaw, whether it was applied or is in a conflict.
pub spec fn Merge.valid(self) -> [Suggestion] { suggestions_in(@passages) }

// Every suggestion that the result reports, whether it was applied or refused.
pub spec fn Merge.reported(self) -> [Suggestion] {
  @valid() + @invalid.map(entry => entry.suggestion)
}

// True if the passage can't be cut in two, and is applied exactly if its suggestions can merge, or
// else is a run of linked passages that can't all be applied. Whether suggestions are in a fix
// depends on all the `valid` ones.
pub spec fn Passage.is_judged_fairly(self, base: [Char], valid: [Suggestion]) -> Bool {
  is_judged_alone = groups.are_joined(base, valid, @suggestions)
    and (@verdict == :applied) == groups.can_merge(base, valid, @in_base, @suggestions)
  is_run_in_conflict = @verdict != :applied and runs.is_refused_run(base, valid, @suggestions)
  groups.is_extent(@in_base, @suggestions)
    and groups.is_in_text_order(@suggestions)
    and (is_judged_alone or is_run_in_conflict)
}

// True if each passage lies wholly before the later ones, and no overlap or fix is split between
// two.
pub spec fn are_apart(base: [Char], valid: [Suggestion], passages: [Passage]) -> Bool {
  every j in 0..passages.size {
    every i in 0..j {
      passages[i].in_base.precedes(passages[j].in_base)
        and groups.are_separate(base, valid, passages[i].suggestions, passages[j].suggestions)
    }
  }
}

// True if the halves of each pair are in one passage, or else are both applied, for the same
// editors.
pub spec fn keep_pairs_whole(passages: [Passage]) -> Bool {
  every j, later in passages {
    every i in 0..j {
      if runs.are_linked(passages[i].suggestions, later.suggestions) {
        passages[i].verdict == :applied
          and later.verdict == :applied
          and runs.have_same_editors(passages[i].suggestions, later.suggestions)
      }
    }
  }
}

// True if the merged text has the suggested wording here, or the base wording in an open conflict.
// `is_as_ruled` says what a settled passage has.
pub spec fn Passage.is_written(self, base: [Char], valid: [Suggestion], merged: [Char]) -> Bool {
  original = base.slice(@in_base.start, @in_base.end) else return false
  written = merged.slice(@in_merged.start, @in_merged.end) else return false
  chars_of(@base_wording) == original and match @verdict {
    :applied => groups.ask_for(base, valid, @in_base, @suggestions, written)
    :conflict => written == original
    :settled => true
  }
}

// True if, the lead aside, a conflict is settled exactly if the rulings give it a wording, and then
// reads that way.
pub spec fn Passage.is_as_ruled(self, base: [Char], rulings: [Ruling], merged: [Char]) -> Bool {
  written = merged.slice(@in_merged.start, @in_merged.end) else return false
  match @verdict_before_lead() {
    :applied => true
    :conflict => settling.is_ruled(base, @in_base, @suggestions, rulings, none)
    :settled => settling.is_ruled(base, @in_base, @suggestions, rulings, written)
  }
}

// True if a conflict that the rulings left open is won exactly if the lead has a wording for it
// and no marked ruling lists any of its suggestions, and then reads that way.
pub spec fn Passage.is_as_led(
  self,
  base: [Char],
  rulings: [Ruling],
  lead: Str?,
  merged: [Char],
) -> Bool {
  written = merged.slice(@in_merged.start, @in_merged.end) else return false
  if @won_by is none {
    if @verdict == :conflict {
      leads.is_led(base, @in_base, @suggestions, rulings, lead, none)
    }
  } else {
    @verdict == :settled
      and @won_by == lead
      and leads.is_led(base, @in_base, @suggestions, rulings, lead, written)
  }
}

// True if this is the passage, with just the lead's suggestions accepted if they won it, and
// otherwise divided as its only ruling marks them.
pub spec fn Settled.reports(self, passage: Passage, rulings: [Ruling]) -> Bool {
  is_divided_right = if passage.won_by is some(lead) {
    @accepted == passage.suggestions.filter(it => it.editor == lead)
      and @rejected == passage.suggestions.filter(it => it.editor != lead)
  } else {
    only_ruling_on(passage.suggestions, rulings) is some(ruling)
      and @accepted == ruling.suggestions_with(true)
      and @rejected == ruling.marks.filter(mark => mark.accept != true).map(mark => mark.suggestion)
  }

  @verdict == :settled
    and @in_base == passage.in_base
    and @in_merged == passage.in_merged
    and @base_wording == passage.base_wording
    and is_divided_right
    and is_permutation(@accepted + @rejected, passage.suggestions)
}

pub spec fn report_the_settled(settled: [Settled], passages: [Passage], rulings: [Ruling]) -> Bool {
  decided = passages.filter(passage => passage.verdict == :settled)
  settled.size == decided.size and every i, it in settled { it.reports(decided[i], rulings) }
}

// True if the passage reads as each of its editors wanted. Only deletions can add up to more.
pub spec fn Passage.is_as_asked(self, base: [Char], merged: [Char]) -> Bool {
  written = merged.slice(@in_merged.start, @in_merged.end) else return false
  (written.is_empty() and every it in @suggestions { it.text == "" })
    or every it in @suggestions { it.text_alone(base) == with_wording(base, @in_base, written) }
}

// True if a passage that keeps two words apart reads as at least one of its editors wanted.
pub spec fn Passage.joins_no_words_unasked(self, base: [Char], merged: [Char]) -> Bool {
  written = merged.slice(@in_merged.start, @in_merged.end) else return false
  if groups.keeps_words_apart(base, @in_base) {
    any it in @suggestions { it.text_alone(base) == with_wording(base, @in_base, written) }
  }
}

// True if the text between the passage at `index` and the one before it is the same in both. Before
// the first passage and after the last, that reaches to the end of the text.
pub spec fn is_gap_kept(base: [Char], merged: [Char], passages: [Passage], index: Int) -> Bool {
  previous = passages.get(index - 1)
  next = passages.get(index)
  original =
    base.slice(previous?.in_base.end else 0, next?.in_base.start else base.size) else return false
  written = merged.slice(previous?.in_merged.end else 0, next?.in_merged.start else merged.size)
    else return false
  written == original
}
