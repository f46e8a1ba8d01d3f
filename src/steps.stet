// The steps of `merge`: sorting the suggestions, deciding each passage, and listing what was
// invalid or settled.

part of merger

fn valid_in(base: [Char], suggestions: [Suggestion]) -> List<Suggestion> {
  claim every it in result { it.flaw(base) is none }
  claim groups.is_in_text_order(result) and is_in_standard_order(result)

  in_standard_order(suggestions.filter(it => it.flaw(base) is none))
}

fn flawed_in(base: [Char], suggestions: [Suggestion]) -> List<Suggestion> {
  in_standard_order(suggestions.filter(it => it.flaw(base) is not none))
}

// Sorting is what keeps the caller's order out of the result.
fn in_standard_order(take suggestions: List<Suggestion>) -> List<Suggestion> {
  suggestions.sort_by(suggestion => suggestion.sort_key())
  suggestions
}

fn in_order_of_span(take refused: List<RefusedRuling>) -> List<RefusedRuling> {
  refused.sort_by(it => (it.in_base.start, it.in_base.end, Int(it.flaw)))
  refused
}

fn merge_valid(
  base: [Char],
  valid: [Suggestion],
  docket: Docket,
  lead: Str?,
) -> (Text, List<Passage>) {
  proved require groups.is_in_text_order(valid)
  proved require every it in valid { 0 <= it.start <= it.end <= base.size }

  spec text = result.0
  spec passages = result.1
  claim suggestions_in(passages) == valid
  claim every passage in passages { passage.is_judged_fairly(base, valid) }
  claim are_apart(base, valid, passages)
  claim keep_pairs_whole(passages)
  claim every passage in passages { passage.is_written(base, valid, chars_of(text)) }
  claim every index in 0..=passages.size { is_gap_kept(base, chars_of(text), passages, index) }
  claim every passage in passages { passage.is_as_ruled(base, docket.rulings, chars_of(text)) }
  claim every passage in passages {
    passage.is_as_led(base, docket.rulings, lead, chars_of(text))
  }

  spec ruled = settling.settle(base, runs.gather(base, valid), docket)
  spec led = leads.award(base, ruled, docket, lead)
  claim passages.size == led.size and chars_of(text) == groups.text_up_to(base, led, base.size)
  claim every i, passage in passages {
    passage.reports(led[i]) and passage.shows(base, chars_of(text), led[i])
  }

  in_order = runs.gather(base, valid)
  spec gathered = in_order
  prove every j in 0..gathered.size {
    every i in 0..j { gathered[i].span.precedes(gathered[j].span) }
  } by {
    groups.spans_keep_order(
      gathered[i].span,
      gathered[i].members,
      gathered[j].span,
      gathered[j].members,
    )
  }

  decided = leads.award(base, settling.settle(base, in_order, docket), docket, lead)
  (merged, reports) = apply_groups(base, decided)
  proof flat_map_same(reports, passage => passage.suggestions, gathered, group => group.members)
  (text_of(merged), reports)
}

fn find_invalid(base: [Char], suggestions: [Suggestion]) -> List<Invalid> {
  claim result.map(entry => entry.suggestion)
    == suggestions.filter(suggestion => suggestion.flaw(base) is not none)
  claim every entry in result { entry.suggestion.flaw(base) == entry.flaw }

  var invalid = List<Invalid>()
  for suggestion in suggestions {
    if suggestion.flaw(base) is some(flaw) { invalid.push(Invalid { suggestion, flaw }) }
  }

  invalid
}

fn find_settled(passages: [Passage], docket: Docket) -> List<Settled> {
  proved require every passage in passages {
    if passage.verdict_before_lead() == :settled {
      only_ruling_on(passage.suggestions, docket.rulings) is not none
    }
  }

  claim report_the_settled(result, passages, docket.rulings)

  passages.filter_map(passage => {
    if passage.verdict != :settled { return none }

    (accepted, rejected) = if passage.won_by is some(lead) {
      (
        passage.suggestions.filter(it => it.editor == lead),
        passage.suggestions.filter(it => it.editor != lead),
      )
    } else {
      ruling = try docket.only_on(passage.suggestions)
      (ruling.accepted(), ruling.rejected())
    }

    Settled {
      verdict: passage.verdict,
      in_base: passage.in_base,
      in_merged: passage.in_merged,
      base_wording: passage.base_wording,
      accepted,
      rejected,
    }
  })
}
