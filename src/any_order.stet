// Proves rule 1 of NOTES.md. The merger only compares wordings, and never tries an order, so these
// lemmas show that its answers are those of applying the edits one at a time.
import ./groups
import ./in_turn {
  Rewrite, are_in_order, covers, is_overwritten, rewrites_after, text_after, text_up_to,
}
import ../merger { Passage, are_apart, suggestions_in }
import ../suggestions { Span, Suggestion, chars_of }

// Applying the accepted suggestions one at a time, in any order at all, gives the merged text.
pub proof fn every_order_gives_the_merged_text(
  base: Str,
  listed: [Suggestion],
  order: [Suggestion],
) {
  spec merged = merger.merge(base, listed)

  require is_permutation(order, suggestions_in(merged.applied()))

  claim text_after(chars_of(base), order) == chars_of(merged.text)

  spec applied = merged.applied()
  same_suggestions(applied, order)
  each_chain_is_one_rewrite(applied, order)
  prove every i, passage in applied { rewrites_after(order)[i].text == passage.suggestions[0].text }
  prove rewrites_after(order) == rewrites_for(merged.passages)
  rewrites_give_the_text(
    chars_of(base),
    chars_of(merged.text),
    merged.passages,
    merged.passages.size,
    chars_of(base).size,
  )
}

// Nothing is refused needlessly. Unless it's there to let a passage stand, a conflict has two
// suggestions for which it matters which one is applied last.
pub proof fn order_matters_in_a_conflict(base: Str, listed: [Suggestion], conflict: Passage) {
  require merger.merge(base, listed).conflicts().has(conflict)
  require not groups.has_contested_stand(chars_of(base), conflict.suggestions)

  spec edits = conflict.suggestions
  claim any i in 0..edits.size {
    text_after(chars_of(base), moved_last(edits, 0))
      != text_after(chars_of(base), moved_last(edits, i))
  }

  if edits.find_where(it => it.text != edits[0].text) is some(i) {
    last_edit_wins(chars_of(base), conflict, 0)
    last_edit_wins(chars_of(base), conflict, i)
    different_characters(edits[0].text, edits[i].text)
    different_middles(
      chars_of(base)[..conflict.in_base.start],
      chars_of(edits[0].text),
      chars_of(edits[i].text),
      chars_of(base)[conflict.in_base.end..],
    )
  }
}

// The same edits, with the one at `index` applied last.
pub spec fn moved_last(edits: [Suggestion], index: Int) -> [Suggestion] {
  claim is_permutation(result, edits)

  if edits.get(index) is some(moved) { edits.without(index) + [moved] } else { edits }
}

proof fn different_characters(one: Str, other: Str) {
  require one != other

  claim chars_of(one) != chars_of(other)

  utf8_back(one, other)
  prove one.char_list().map(c => Int(u32(c))) != other.char_list().map(c => Int(u32(c)))
}

proof fn different_middles(before: [Char], one: [Char], other: [Char], after: [Char]) {
  require one != other

  claim before + one + after != before + other + after

  prove (before + one + after)[before.size..before.size + one.size] == one
}

proof fn last_edit_wins(base: [Char], passage: Passage, index: Int) {
  spec span = passage.in_base

  require groups.is_chain(span, passage.suggestions) and 0 <= span.start and span.end <= base.size
  require 0 <= index < passage.suggestions.size

  spec order = moved_last(passage.suggestions, index)
  spec wording = passage.suggestions[index].text
  claim text_after(base, order) == base[..span.start] + chars_of(wording) + base[span.end..]

  same_suggestions([passage], order)
  each_chain_is_one_rewrite([passage], order)
  prove rewrites_after(order)[0].text == wording
}

spec fn are_chains(passages: [Passage]) -> Bool {
  are_apart(passages) and every it in passages { groups.is_chain(it.in_base, it.suggestions) }
}

spec fn is_drawn_from(edits: [Suggestion], passages: [Passage]) -> Bool {
  every it in edits {
    any passage in passages { passage.suggestions.has(it) }
  }
}

spec fn has_all_of(edits: [Suggestion], passages: [Passage]) -> Bool {
  every passage in passages {
    every it in passage.suggestions { edits.has(it) }
  }
}

proof fn same_suggestions(passages: [Passage], order: [Suggestion]) {
  require is_permutation(order, suggestions_in(passages))

  claim is_drawn_from(order, passages) and has_all_of(order, passages)
}

// True if the rewrite lies within the passage, and has the wording of one of its suggestions.
spec fn belongs_to(rewrite: Rewrite, passage: Passage) -> Bool {
  covers(passage.in_base, rewrite.span)
    and any it in passage.suggestions { it.text == rewrite.text }
}

proof fn rewrites_stay_in_their_passages(passages: [Passage], edits: [Suggestion]) {
  require are_chains(passages) and is_drawn_from(edits, passages)

  claim every rewrite in rewrites_after(edits) {
    any passage in passages { belongs_to(rewrite, passage) }
  }

  if edits.last() is some(last) {
    spec rest = edits[..edits.size - 1]
    spec earlier = rewrites_after(rest)
    rewrites_stay_in_their_passages(passages, rest)
    if passages.first_where(passage => passage.suggestions.has(last)) is some(home) {
      prove covers(home.in_base, last.span())
      prove every it in earlier {
        if it.span.overlaps(last.span()) { covers(home.in_base, it.span) }
      }

      prove belongs_to(Rewrite { span: in_turn.reach(earlier, last.span()), text: last.text }, home)
    }
  }
}

// Rewrites don't overlap, so edits that do must have ended up in the same one.
proof fn chain_stays_together(
  span: Span,
  members: [Suggestion],
  rewrites: [Rewrite],
  at: Int,
  count: Int,
) {
  require groups.is_chain(span, members) and are_in_order(rewrites)
  require every it in members { is_overwritten(rewrites, it.span()) }
  require 0 <= at < rewrites.size and covers(rewrites[at].span, members[0].span())
  require 1 <= count <= members.size

  claim every i in 0..count { covers(rewrites[at].span, members[i].span()) }

  if count > 1 { chain_stays_together(span, members, rewrites, at, count - 1) }
}

proof fn chain_is_overwritten(span: Span, members: [Suggestion], rewrites: [Rewrite]) {
  require groups.is_chain(span, members) and are_in_order(rewrites)
  require every it in members { is_overwritten(rewrites, it.span()) }

  claim is_overwritten(rewrites, span)

  if rewrites.find_where(it => covers(it.span, members[0].span())) is some(at) {
    chain_stays_together(span, members, rewrites, at, members.size)
  }
}

// Two lists of spans that are in order, and each lie within the other, are the same list.
proof fn rewrites_line_up(passages: [Passage], rewrites: [Rewrite]) {
  require are_apart(passages) and are_in_order(rewrites)
  require every passage in passages { is_overwritten(rewrites, passage.in_base) }
  require every rewrite in rewrites {
    any passage in passages { belongs_to(rewrite, passage) }
  }

  claim rewrites.size == passages.size
  claim every i, passage in passages {
    rewrites[i].span == passage.in_base and belongs_to(rewrites[i], passage)
  }

  if passages.size > 0 {
    // The last of each list can only lie within the last of the other, and so on backward.
    prove rewrites.size > 0
      and rewrites[rewrites.size - 1].span == passages[passages.size - 1].in_base
    rewrites_line_up(passages[..passages.size - 1], rewrites[..rewrites.size - 1])
  }
}

// In any order, the edits of a chain end up as one rewrite of its whole passage.
proof fn each_chain_is_one_rewrite(passages: [Passage], order: [Suggestion]) {
  require are_chains(passages) and is_drawn_from(order, passages) and has_all_of(order, passages)

  spec rewrites = rewrites_after(order)
  claim rewrites.size == passages.size
  claim every i, passage in passages {
    rewrites[i].span == passage.in_base and belongs_to(rewrites[i], passage)
  }

  in_turn.each_edit_is_written(order)
  rewrites_stay_in_their_passages(passages, order)
  prove every it in passages { is_overwritten(rewrites, it.in_base) } by {
    chain_is_overwritten(it.in_base, it.suggestions, rewrites)
  }

  rewrites_line_up(passages, rewrites)
}

spec fn rewrites_for(passages: [Passage]) -> [Rewrite] {
  passages.filter(passage => passage.verdict == :applied).map(passage => Rewrite {
    span: passage.in_base,
    text: passage.suggestions.first()?.text else "",
  })
}

// The first `count` passages, and the base text from there to `end`.
proof fn rewrites_give_the_text(
  base: [Char],
  merged: [Char],
  passages: [Passage],
  count: Int,
  end: Int,
) {
  require every passage in passages {
    passage.suggestions.size > 0 and passage.is_written(base, merged)
  }

  require every index in 0..=passages.size { merger.is_gap_kept(base, merged, passages, index) }
  require 0 <= count <= passages.size

  spec base_at = passages.get(count - 1)?.in_base.end else 0
  spec merged_at = passages.get(count - 1)?.in_merged.end else 0

  require base_at <= end <= base.size

  claim text_up_to(base, rewrites_for(passages[..count]), end)
    == merged[..merged_at] + base[base_at..end]

  if count > 0 {
    spec last = passages[count - 1]
    prove merger.is_gap_kept(base, merged, passages, count - 1)
    if last.verdict == :applied {
      rewrites_give_the_text(base, merged, passages, count - 1, last.in_base.start)
    } else {
      rewrites_give_the_text(base, merged, passages, count - 1, end)
    }
  }
}
