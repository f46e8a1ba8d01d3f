// Writes the merged text from the groups, once they've all been decided, and reports each one as a
// passage.

part of merger

spec fn Passage.reports(self, group: Group) -> Bool {
  @in_base == group.span and @suggestions == group.members and match group.outcome {
    :applied(_) => @verdict == :applied and @won_by is none
    :conflict => @verdict == :conflict and @won_by is none
    :ruled(_) => @verdict == :settled and @won_by is none
    :won(_, lead) => @verdict == :settled and @won_by == lead
  }
}

// True if the merged text has the group's wording here, or the base wording if it has none.
spec fn Passage.shows(self, base: [Char], merged: [Char], group: Group) -> Bool {
  original = base.slice(@in_base.start, @in_base.end) else return false
  written = merged.slice(@in_merged.start, @in_merged.end) else return false
  chars_of(@base_wording) == original
    and written == if group.wording() is some(agreed) { agreed } else { original }
}

// Builds the merged text from left to right, so its length so far is each group's rebased start.
fn apply_groups(base: [Char], take in_order: List<Group>) -> (List<Char>, List<Passage>) {
  proved require every group in in_order { 0 <= group.span.start <= group.span.end <= base.size }
  proved require every i in 1..in_order.size { in_order[i - 1].span.end <= in_order[i].span.start }

  claim result.1.size == (old in_order).size
  claim every i, passage in result.1 { passage.reports((old in_order)[i]) }
  claim every i, passage in result.1 { passage.shows(base, result.0, (old in_order)[i]) }
  claim every index in 0..=result.1.size { is_gap_kept(base, result.0, result.1, index) }
  claim result.0 == groups.text_up_to(base, old in_order, base.size)

  var merged = List<Char>(), passages = List<Passage>(), base_at = 0
  for at, group in take in_order {
    invariant passages.size == at
      and every i, passage in passages { passage.reports((old in_order)[i]) }
    invariant base_at == (passages.last()?.in_base.end else 0)
    invariant merged.size == (passages.last()?.in_merged.end else 0)
    invariant every i, passage in passages { passage.shows(base, merged, (old in_order)[i]) }
    invariant every index in 0..at { is_gap_kept(base, merged, passages, index) }
    invariant every end in base_at..=base.size {
      merged + base[base_at..end] == groups.text_up_to(base, (old in_order)[..at], end)
    }

    merged.extend(base[base_at..group.span.start])
    base_at = group.span.end
    (wording, passage) = write_group(base, group, merged.size)
    merged.extend(wording)
    passages.push(passage)
  }

  merged.extend(base[base_at..])
  (merged, passages)
}

// Returns what to write for one group at `merged_start`, along with its report.
fn write_group(base: [Char], take group: Group, merged_start: Size) -> (List<Char>, Passage) {
  proved require 0 <= group.span.start <= group.span.end <= base.size

  claim result.1.reports(group)
  claim result.1.in_merged.start == merged_start
    and result.1.in_merged.end == merged_start + result.0.size
  claim chars_of(result.1.base_wording) == base[group.span.start..group.span.end]
  claim match group.wording() {
    some(agreed) => result.0 == agreed
    none => result.0 == base[group.span.start..group.span.end]
  }

  original = base[group.span.start..group.span.end]
  (verdict, wording, won_by): (Verdict, List<Char>, Text?) = match take group.outcome {
    :applied(agreed) => (:applied, agreed, none)
    :conflict => (:conflict, copy original, none)
    :ruled(decided) => (:settled, decided, none)
    :won(own, lead) => (:settled, own, lead)
  }

  passage = Passage {
    verdict,
    in_base: group.span,
    in_merged: Span { start: merged_start, end: merged_start + wording.size },
    base_wording: text_of(original),
    suggestions: take group.members,
    won_by,
  }

  (wording, passage)
}

// This is `Text.from_chars`, with its claim restated in characters.
fn text_of(characters: [Char]) -> Text {
  claim chars_of(result) == characters

  text = Text.from_chars(characters)
  prove text.char_list().map(c => Int(u32(c))) == characters.map(c => Int(u32(c)))
  text
}
