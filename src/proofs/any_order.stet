// Proves that overlapping suggestions are applied only if every order gives the same text. The
// merger only compares wordings, and never tries an order, so these lemmas show that its answers
// are those of applying the edits one at a time.
import ../fixes
import ../groups
import ../runs
import ./in_turn {
  Rewrite, are_in_order, covers, is_overwritten, made, rewrites_after, text_after, text_up_to,
}
import ./wordings
import ../../merger { Passage, are_apart, suggestions_in }
import ../../suggestions { Span, Suggestion, chars_of, with_wording }

// Applying the accepted suggestions one at a time, in any order at all, gives the merged text.
pub proof fn every_order_gives_the_merged_text(
  base: Str,
  listed: [Suggestion],
  order: [Suggestion],
) {
  spec merged = merger.merge(base, listed)

  require is_permutation(order, suggestions_in(merged.applied()))

  claim text_after(chars_of(base), merged.valid(), order) == chars_of(merged.text)

  spec characters = chars_of(base)
  spec valid = merged.valid()
  spec done = made(characters, valid, order)
  spec text = chars_of(merged.text)
  same_suggestions(merged.passages, order)
  made_is_in_chains(characters, valid, merged.passages, order)
  chains_are_the_rewrites(characters, valid, done, merged.passages)
  prove every passage in merged.passages {
    is_rewritten_right(characters, valid, done, text, passage)
  } by {
    passage_is_rewritten_right(characters, valid, done, text, passage)
  }

  rewrites_give_the_text(
    characters, valid, done, text, merged.passages, merged.passages.size, characters.size,
  )
}

// Nothing is refused needlessly. A conflict has two suggestions for which it matters which one is
// applied last, unless it has a fix in it, is there to let a passage stand, is a run of linked
// passages, or has the same wording for different passages, as deletions that join words do.
pub proof fn order_matters_in_a_conflict(base: Str, listed: [Suggestion], conflict: Passage) {
  spec valid = merger.merge(base, listed).valid()
  spec edits = conflict.suggestions

  require merger.merge(base, listed).conflicts().has(conflict)
  require not groups.has_a_fix(chars_of(base), valid, edits)
  require not groups.has_contested_stand(chars_of(base), edits)
  require not runs.is_refused_run(chars_of(base), valid, edits)
  require not groups.all_agree(edits)

  claim any i in 0..edits.size {
    text_after(chars_of(base), valid, moved_last(edits, 0))
      != text_after(chars_of(base), valid, moved_last(edits, i))
  }

  if edits.find_where(it => it.text != edits[0].text) is some(i) {
    overlaps_alone_make_a_chain(chars_of(base), valid, conflict.in_base, edits)
    last_edit_wins(chars_of(base), valid, conflict.in_base, edits, 0)
    last_edit_wins(chars_of(base), valid, conflict.in_base, edits, i)
    wordings.different_characters(edits[0].text, edits[i].text)
  }
}

// The same edits, with the one at `index` applied last.
pub spec fn moved_last(edits: [Suggestion], index: Int) -> [Suggestion] {
  claim is_permutation(result, edits)

  if edits.get(index) is some(moved) { edits.without(index) + [moved] } else { edits }
}

proof fn last_edit_wins(
  base: [Char],
  valid: [Suggestion],
  span: Span,
  edits: [Suggestion],
  index: Int,
) {
  require is_chain(span, edits) and 0 <= span.start and span.end <= base.size
  require not groups.has_a_fix(base, valid, edits) and not groups.has_contested_stand(base, edits)
  require not groups.all_let_stand(base, edits) and 0 <= index < edits.size

  spec order = moved_last(edits, index)
  spec wording = edits[index].text
  claim text_after(base, valid, order) == with_wording(base, span, chars_of(wording))

  spec done = made(base, valid, order)
  prove every it in order { edits.has(it) }
  prove every it in edits { order.has(it) }
  prove order[order.size - 1] == edits[index]
  in_turn.what_is_made(base, valid, order)
  if groups.share_one_span(edits) {
    prove every it in edits { it.span() == span }
    prove not in_turn.is_needless(base, valid, order[..order.size - 1], edits[index])
    last_is_kept_in_one_span(span, done)
  } else {
    prove every it in edits { not it.lets_stand(base) }
    nothing_is_needless(base, valid, order)
    each_chain_is_one_rewrite([Chain { span, members: edits }], order)
    prove rewrites_after(order)[0].text == wording
  }

  prove rewrites_after(done) == [Rewrite { span, text: wording }]
}

proof fn last_is_kept_in_one_span(span: Span, edits: [Suggestion]) {
  require edits.size > 0 and span.start <= span.end and every it in edits { it.span() == span }

  claim rewrites_after(edits) == [Rewrite { span, text: edits[edits.size - 1].text }]

  if edits.size > 1 { last_is_kept_in_one_span(span, edits[..edits.size - 1]) }
}

proof fn nothing_is_needless(base: [Char], valid: [Suggestion], edits: [Suggestion]) {
  require not groups.has_a_fix(base, valid, edits) and every it in edits { not it.lets_stand(base) }

  claim made(base, valid, edits) == edits

  if edits.size > 0 { nothing_is_needless(base, valid, edits[..edits.size - 1]) }
}

// Suggestions that are joined by overlaps alone, and the span that they cover between them.
spec data Chain { span: Span, members: List<Suggestion> }

spec fn is_chain(span: Span, members: [Suggestion]) -> Bool {
  is_joined = every i in 1..members.size {
    any j in 0..i { members[j].span().overlaps(members[i].span()) }
  }

  groups.is_extent(span, members) and is_joined and every it in members { span.overlaps(it.span()) }
}

proof fn overlaps_alone_make_a_chain(
  base: [Char],
  valid: [Suggestion],
  span: Span,
  members: [Suggestion],
) {
  require groups.is_extent(span, members) and groups.are_joined(base, valid, members)
  require not groups.has_a_fix(base, valid, members)

  claim is_chain(span, members)

  // An insertion at the edge of the span could only be joined to others at the same spot.
  if members[0].start == members[0].end {
    spot_stays_alone(members, members.size)
  } else {
    stays_inside(span, members, members.size)
  }
}

proof fn spot_stays_alone(members: [Suggestion], count: Int) {
  require 1 <= count <= members.size and members[0].start == members[0].end
  require groups.is_in_text_order(members) and every i in 1..members.size {
    any j in 0..i { members[j].span().overlaps(members[i].span()) }
  }

  claim every i in 0..count { members[i].span() == members[0].span() }

  if count > 1 { spot_stays_alone(members, count - 1) }
}

proof fn stays_inside(span: Span, members: [Suggestion], count: Int) {
  require groups.is_extent(span, members) and 1 <= count <= members.size
  require members[0].start < members[0].end and every i in 1..members.size {
    any j in 0..i { members[j].span().overlaps(members[i].span()) }
  }

  claim every i in 0..count { span.overlaps(members[i].span()) }

  if count > 1 { stays_inside(span, members, count - 1) }
}

spec fn are_chains(chains: [Chain]) -> Bool {
  every j in 0..chains.size {
    is_chain(chains[j].span, chains[j].members)
      and every i in 0..j { chains[i].span.precedes(chains[j].span) }
  }
}

spec fn is_drawn_from(edits: [Suggestion], chains: [Chain]) -> Bool {
  every it in edits {
    any chain in chains { chain.members.has(it) }
  }
}

spec fn has_all_of(edits: [Suggestion], chains: [Chain]) -> Bool {
  every chain in chains {
    every it in chain.members { edits.has(it) }
  }
}

// True if the rewrite lies within the chain, and has the wording of one of its suggestions.
spec fn belongs_to(rewrite: Rewrite, chain: Chain) -> Bool {
  covers(chain.span, rewrite.span) and any it in chain.members { it.text == rewrite.text }
}

proof fn rewrites_stay_in_their_chains(chains: [Chain], edits: [Suggestion]) {
  require are_chains(chains) and is_drawn_from(edits, chains)

  claim every rewrite in rewrites_after(edits) {
    any chain in chains { belongs_to(rewrite, chain) }
  }

  if edits.last() is some(last) {
    spec rest = edits[..edits.size - 1]
    spec earlier = rewrites_after(rest)
    rewrites_stay_in_their_chains(chains, rest)
    if chains.first_where(chain => chain.members.has(last)) is some(home) {
      prove covers(home.span, last.span())
      prove every it in earlier {
        if it.span.overlaps(last.span()) { covers(home.span, it.span) }
      }

      prove belongs_to(Rewrite { span: in_turn.reach(earlier, last.span()), text: last.text }, home)
    }
  }
}

// Rewrites don't overlap, so edits that do must have ended up in the same one.
proof fn chain_stays_together(
  span: Span,
  members: [Suggestion],
  rewrites: [Rewrite],
  at: Int,
  count: Int,
) {
  require is_chain(span, members) and are_in_order(rewrites)
  require every it in members { is_overwritten(rewrites, it.span()) }
  require 0 <= at < rewrites.size and covers(rewrites[at].span, members[0].span())
  require 1 <= count <= members.size

  claim every i in 0..count { covers(rewrites[at].span, members[i].span()) }

  if count > 1 { chain_stays_together(span, members, rewrites, at, count - 1) }
}

proof fn chain_is_overwritten(span: Span, members: [Suggestion], rewrites: [Rewrite]) {
  require is_chain(span, members) and are_in_order(rewrites)
  require every it in members { is_overwritten(rewrites, it.span()) }

  claim is_overwritten(rewrites, span)

  if rewrites.find_where(it => covers(it.span, members[0].span())) is some(at) {
    chain_stays_together(span, members, rewrites, at, members.size)
  }
}

// Two lists of spans that are in order, and each lie within the other, are the same list.
proof fn rewrites_line_up(chains: [Chain], rewrites: [Rewrite]) {
  require are_chains(chains) and are_in_order(rewrites)
  require every chain in chains { is_overwritten(rewrites, chain.span) }
  require every rewrite in rewrites {
    any chain in chains { belongs_to(rewrite, chain) }
  }

  claim rewrites.size == chains.size
  claim every i, chain in chains {
    rewrites[i].span == chain.span and belongs_to(rewrites[i], chain)
  }

  if chains.size > 0 {
    // The last of each list can only lie within the last of the other, and so on backward.
    prove rewrites.size > 0 and rewrites[rewrites.size - 1].span == chains[chains.size - 1].span
    rewrites_line_up(chains[..chains.size - 1], rewrites[..rewrites.size - 1])
  }
}

// In any order, the edits of a chain end up as one rewrite of its whole span.
proof fn each_chain_is_one_rewrite(chains: [Chain], order: [Suggestion]) {
  require are_chains(chains) and is_drawn_from(order, chains) and has_all_of(order, chains)

  spec rewrites = rewrites_after(order)
  claim rewrites.size == chains.size
  claim every i, chain in chains {
    rewrites[i].span == chain.span and belongs_to(rewrites[i], chain)
  }

  in_turn.each_edit_is_written(order)
  rewrites_stay_in_their_chains(chains, order)
  prove every it in chains { is_overwritten(rewrites, it.span) } by {
    chain_is_overwritten(it.span, it.members, rewrites)
  }

  rewrites_line_up(chains, rewrites)
}

spec fn is_applied_in(passages: [Passage], order: [Suggestion]) -> Bool {
  has_no_others = every it in order {
    any passage in passages { passage.verdict == :applied and passage.suggestions.has(it) }
  }

  has_no_others and every passage in passages {
    if passage.verdict == :applied {
      every it in passage.suggestions { order.has(it) }
    }
  }
}

proof fn same_suggestions(passages: [Passage], order: [Suggestion]) {
  spec applied = passages.filter(passage => passage.verdict == :applied)

  require is_permutation(order, suggestions_in(applied))

  claim is_applied_in(passages, order)

  prove every it in order {
    any passage in applied { passage.suggestions.has(it) }
  }
}

spec fn is_rewritten(base: [Char], passage: Passage) -> Bool {
  passage.verdict == :applied and not groups.all_let_stand(base, passage.suggestions)
}

// The suggestions that write a passage: the one that was `done` if it's a fix, or else all of them.
spec fn chain_of(base: [Char], valid: [Suggestion], done: [Suggestion], passage: Passage) -> Chain {
  if groups.has_a_fix(base, valid, passage.suggestions)
      and passage.suggestions.first_where(it => done.has(it)) is some(maker) {
    return Chain { span: maker.span(), members: [maker] }
  }

  Chain { span: passage.in_base, members: passage.suggestions }
}

// True if the passage's chain is just those of its suggestions that were done.
spec fn has_its_chain(
  base: [Char],
  valid: [Suggestion],
  done: [Suggestion],
  passage: Passage,
) -> Bool {
  chain = chain_of(base, valid, done, passage)
  is_done = every it in chain.members { done.has(it) and passage.suggestions.has(it) }
  is_all = every it in passage.suggestions {
    if done.has(it) { chain.members.has(it) }
  }

  is_chain(chain.span, chain.members) and groups.all_agree(chain.members) and is_done and is_all
}

spec fn are_judged(base: [Char], valid: [Suggestion], passages: [Passage]) -> Bool {
  are_apart(base, valid, passages) and every passage in passages {
    passage.is_judged_fairly(base, valid)
      and every it in passage.suggestions { it.flaw(base) is none }
  }
}

proof fn stands_are_applied_together(base: [Char], valid: [Suggestion], passage: Passage) {
  require passage.is_judged_fairly(base, valid) and passage.verdict == :applied
  require every it in passage.suggestions { it.flaw(base) is none }

  claim every it in passage.suggestions { it.lets_stand(base) != is_rewritten(base, passage) }

  prove every it in passage.suggestions {
    if it.lets_stand(base) { it.text_alone(base) == base and it.text != "" }
  }
}

proof fn passage_has_its_chain(
  base: [Char],
  valid: [Suggestion],
  done: [Suggestion],
  passage: Passage,
) {
  require passage.is_judged_fairly(base, valid) and is_rewritten(base, passage)
  require every a in done {
    every b in done {
      if fixes.are_one_fix(base, valid, a, b) { a == b }
    }
  }

  require every it in passage.suggestions {
    done.has(it) or any other in passage.suggestions {
      done.has(other) and fixes.are_one_fix(base, valid, other, it)
    }
  }

  claim has_its_chain(base, valid, done, passage)

  if groups.has_a_fix(base, valid, passage.suggestions) {
    prove any it in passage.suggestions { done.has(it) }
  } else {
    overlaps_alone_make_a_chain(base, valid, passage.in_base, passage.suggestions)
  }
}

// Suggestions that overlap, or are one fix, are in the same passage.
proof fn neighbors_share_a_passage(
  base: [Char],
  valid: [Suggestion],
  passages: [Passage],
  order: [Suggestion],
  at: Int,
) {
  require are_judged(base, valid, passages)
    and is_applied_in(passages, order)
    and 0 <= at < passages.size

  claim every it in passages[at].suggestions {
    every other in order {
      if other.span().overlaps(it.span()) or fixes.are_one_fix(base, valid, other, it) {
        passages[at].suggestions.has(other)
      }
    }
  }

  prove every j, passage in passages {
    every it in passages[at].suggestions {
      every other in passage.suggestions {
        j == at
          or not (other.span().overlaps(it.span()) or fixes.are_one_fix(base, valid, other, it))
      }
    }
  }
}

// True if what was done is just the chains of the passages that are rewritten.
spec fn is_done_by_chains(
  base: [Char],
  valid: [Suggestion],
  done: [Suggestion],
  passages: [Passage],
) -> Bool {
  has_no_others = every it in done {
    any passage in passages { is_rewritten(base, passage) and passage.suggestions.has(it) }
  }

  has_no_others and every passage in passages {
    if is_rewritten(base, passage) { has_its_chain(base, valid, done, passage) }
  }
}

proof fn made_is_in_chains(
  base: [Char],
  valid: [Suggestion],
  passages: [Passage],
  order: [Suggestion],
) {
  require are_judged(base, valid, passages) and is_applied_in(passages, order)

  spec done = made(base, valid, order)
  claim is_done_by_chains(base, valid, done, passages)

  in_turn.what_is_made(base, valid, order)
  prove every at, passage in passages {
    if is_rewritten(base, passage) { has_its_chain(base, valid, done, passage) }
  } by {
    stands_are_applied_together(base, valid, passage)
    neighbors_share_a_passage(base, valid, passages, order, at)
    prove every it in passage.suggestions { order.has(it) and not it.lets_stand(base) }
    prove every it in passage.suggestions {
      done.has(it) or any other in done { fixes.are_one_fix(base, valid, other, it) }
    }

    passage_has_its_chain(base, valid, done, passage)
  }
}

spec fn rewrite_for(chain: Chain) -> Rewrite {
  Rewrite { span: chain.span, text: chain.members.first()?.text else "" }
}

spec fn rewrites_for(
  base: [Char],
  valid: [Suggestion],
  done: [Suggestion],
  passages: [Passage],
) -> [Rewrite] {
  passages
    .filter(it => is_rewritten(base, it))
    .map(it => rewrite_for(chain_of(base, valid, done, it)))
}

proof fn chains_keep_order(
  base: [Char],
  valid: [Suggestion],
  done: [Suggestion],
  earlier: Passage,
  later: Passage,
) {
  require has_its_chain(base, valid, done, earlier) and has_its_chain(base, valid, done, later)
  require groups.are_separate(base, valid, earlier.suggestions, later.suggestions)

  spec one = chain_of(base, valid, done, earlier)
  spec other = chain_of(base, valid, done, later)
  claim one.span.precedes(other.span)

  groups.spans_keep_order(one.span, one.members, other.span, other.members)
}

proof fn chains_are_the_rewrites(
  base: [Char],
  valid: [Suggestion],
  done: [Suggestion],
  passages: [Passage],
) {
  require are_apart(base, valid, passages) and is_done_by_chains(base, valid, done, passages)

  claim rewrites_after(done) == rewrites_for(base, valid, done, passages)

  spec rewritten = passages.filter(it => is_rewritten(base, it))
  spec chains = rewritten.map(it => chain_of(base, valid, done, it))
  prove every it in rewritten { has_its_chain(base, valid, done, it) }
  prove every j in 0..chains.size {
    every i in 0..j { chains[i].span.precedes(chains[j].span) }
  } by {
    chains_keep_order(base, valid, done, rewritten[i], rewritten[j])
  }

  each_chain_is_one_rewrite(chains, done)
}

// True if the merged text has the base wording in this passage, but for its rewrite if it has one.
spec fn is_rewritten_right(
  base: [Char],
  valid: [Suggestion],
  done: [Suggestion],
  merged: [Char],
  passage: Passage,
) -> Bool {
  original = base.slice(passage.in_base.start, passage.in_base.end) else return false
  written = merged.slice(passage.in_merged.start, passage.in_merged.end) else return false
  if not is_rewritten(base, passage) { return written == original }

  rewrite = rewrite_for(chain_of(base, valid, done, passage))
  passage.in_base.start <= rewrite.span.start <= rewrite.span.end <= passage.in_base.end
    and written
      == base[passage.in_base.start..rewrite.span.start]
        + chars_of(rewrite.text)
        + base[rewrite.span.end..passage.in_base.end]
}

proof fn passage_is_rewritten_right(
  base: [Char],
  valid: [Suggestion],
  done: [Suggestion],
  merged: [Char],
  passage: Passage,
) {
  require passage.is_judged_fairly(base, valid) and passage.is_written(base, valid, merged)
  require every it in passage.suggestions { it.flaw(base) is none }
  require passage.verdict != :settled
  require if is_rewritten(base, passage) { has_its_chain(base, valid, done, passage) }

  claim is_rewritten_right(base, valid, done, merged, passage)

  if is_rewritten(base, passage) {
    spec span = passage.in_base
    spec chain = chain_of(base, valid, done, passage)
    spec written = merged[passage.in_merged.start..passage.in_merged.end]
    spec wording = base[span.start..chain.span.start]
      + chars_of(chain.members[0].text)
      + base[chain.span.end..span.end]
    prove with_wording(base, span, wording)
      == with_wording(base, chain.span, chars_of(chain.members[0].text))
    prove with_wording(base, span, written)
      == with_wording(base, chain.span, chars_of(chain.members[0].text))
    wordings.wording_is_kept(base, span, written, wording)
  } else if passage.verdict == :applied {
    prove passage.suggestions[0].lets_stand(base)
    merger.what_is_let_stand_is_kept(base, valid, merged, passage)
  }
}

// The first `count` passages, and the base text from there to `end`.
proof fn rewrites_give_the_text(
  base: [Char],
  valid: [Suggestion],
  done: [Suggestion],
  merged: [Char],
  passages: [Passage],
  count: Int,
  end: Int,
) {
  require every passage in passages { is_rewritten_right(base, valid, done, merged, passage) }
  require every index in 0..=passages.size { merger.is_gap_kept(base, merged, passages, index) }
  require 0 <= count <= passages.size

  spec base_at = passages.get(count - 1)?.in_base.end else 0
  spec merged_at = passages.get(count - 1)?.in_merged.end else 0

  require base_at <= end <= base.size

  claim text_up_to(base, rewrites_for(base, valid, done, passages[..count]), end)
    == merged[..merged_at] + base[base_at..end]

  if count > 0 {
    spec last = passages[count - 1]
    spec earlier = rewrites_for(base, valid, done, passages[..count - 1])
    prove merger.is_gap_kept(base, merged, passages, count - 1)
    if is_rewritten(base, last) {
      spec rewrite = rewrite_for(chain_of(base, valid, done, last))
      prove rewrites_for(base, valid, done, passages[..count]) == earlier + [rewrite]
      rewrites_give_the_text(base, valid, done, merged, passages, count - 1, rewrite.span.start)
    } else {
      prove rewrites_for(base, valid, done, passages[..count]) == earlier
      rewrites_give_the_text(base, valid, done, merged, passages, count - 1, end)
    }
  }
}
