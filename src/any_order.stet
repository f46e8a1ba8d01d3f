// Proves rule 1 of NOTES.md. The merger only compares wordings, and never tries an order, so these
// lemmas show that its answers are those of applying the edits one at a time.
import ./groups
import ./in_turn { Rewrite, are_in_order, covers, is_overwritten, rewrites_after, text_after }
import ../merger { Passage, suggestions_in }
import ../suggestions { Span, Suggestion, chars_of }

// Applying the accepted suggestions one at a time, in any order at all, gives the merged text.
pub proof fn every_order_gives_the_merged_text(
  base: Str,
  listed: [Suggestion],
  order: [Suggestion],
) {
  spec merged = merger.merge(base, listed)

  require is_permutation(order, suggestions_in(merged.applied()))

  claim text_after(chars_of(base), merged.valid(), order) == chars_of(merged.text)
}

// Nothing is refused needlessly. A conflict has two suggestions for which it matters which one is
// applied last, unless it has a fix in it, is there to let a passage stand, or has the same wording
// for different passages.
pub proof fn order_matters_in_a_conflict(base: Str, listed: [Suggestion], conflict: Passage) {
  spec valid = merger.merge(base, listed).valid()
  spec edits = conflict.suggestions

  require merger.merge(base, listed).conflicts().has(conflict)
  require not groups.has_a_fix(chars_of(base), valid, edits)
  require not groups.has_contested_stand(chars_of(base), edits)
  require not groups.all_agree(edits)

  claim any i in 0..edits.size {
    text_after(chars_of(base), valid, moved_last(edits, 0))
      != text_after(chars_of(base), valid, moved_last(edits, i))
  }
}

// The same edits, with the one at `index` applied last.
pub spec fn moved_last(edits: [Suggestion], index: Int) -> [Suggestion] {
  claim is_permutation(result, edits)

  if edits.get(index) is some(moved) { edits.without(index) + [moved] } else { edits }
}

proof fn different_characters(one: Str, other: Str) {
  require one != other

  claim chars_of(one) != chars_of(other)

  utf8_back(one, other)
  prove one.char_list().map(c => Int(u32(c))) != other.char_list().map(c => Int(u32(c)))
}

proof fn different_middles(before: [Char], one: [Char], other: [Char], after: [Char]) {
  require one != other

  claim before + one + after != before + other + after

  prove (before + one + after)[before.size..before.size + one.size] == one
}

// Suggestions that are joined by overlaps alone, and the span that they cover between them.
spec data Chain { span: Span, members: List<Suggestion> }

spec fn is_chain(span: Span, members: [Suggestion]) -> Bool {
  is_joined = every i in 1..members.size {
    any j in 0..i { members[j].span().overlaps(members[i].span()) }
  }

  groups.is_extent(span, members) and is_joined and every it in members { span.overlaps(it.span()) }
}

spec fn are_chains(chains: [Chain]) -> Bool {
  every j in 0..chains.size {
    is_chain(chains[j].span, chains[j].members)
      and every i in 0..j { chains[i].span.precedes(chains[j].span) }
  }
}

spec fn is_drawn_from(edits: [Suggestion], chains: [Chain]) -> Bool {
  every it in edits {
    any chain in chains { chain.members.has(it) }
  }
}

spec fn has_all_of(edits: [Suggestion], chains: [Chain]) -> Bool {
  every chain in chains {
    every it in chain.members { edits.has(it) }
  }
}

// True if the rewrite lies within the chain, and has the wording of one of its suggestions.
spec fn belongs_to(rewrite: Rewrite, chain: Chain) -> Bool {
  covers(chain.span, rewrite.span) and any it in chain.members { it.text == rewrite.text }
}

proof fn rewrites_stay_in_their_chains(chains: [Chain], edits: [Suggestion]) {
  require are_chains(chains) and is_drawn_from(edits, chains)

  claim every rewrite in rewrites_after(edits) {
    any chain in chains { belongs_to(rewrite, chain) }
  }

  if edits.last() is some(last) {
    spec rest = edits[..edits.size - 1]
    spec earlier = rewrites_after(rest)
    rewrites_stay_in_their_chains(chains, rest)
    if chains.first_where(chain => chain.members.has(last)) is some(home) {
      prove covers(home.span, last.span())
      prove every it in earlier {
        if it.span.overlaps(last.span()) { covers(home.span, it.span) }
      }

      prove belongs_to(Rewrite { span: in_turn.reach(earlier, last.span()), text: last.text }, home)
    }
  }
}

// Rewrites don't overlap, so edits that do must have ended up in the same one.
proof fn chain_stays_together(
  span: Span,
  members: [Suggestion],
  rewrites: [Rewrite],
  at: Int,
  count: Int,
) {
  require is_chain(span, members) and are_in_order(rewrites)
  require every it in members { is_overwritten(rewrites, it.span()) }
  require 0 <= at < rewrites.size and covers(rewrites[at].span, members[0].span())
  require 1 <= count <= members.size

  claim every i in 0..count { covers(rewrites[at].span, members[i].span()) }

  if count > 1 { chain_stays_together(span, members, rewrites, at, count - 1) }
}

proof fn chain_is_overwritten(span: Span, members: [Suggestion], rewrites: [Rewrite]) {
  require is_chain(span, members) and are_in_order(rewrites)
  require every it in members { is_overwritten(rewrites, it.span()) }

  claim is_overwritten(rewrites, span)

  if rewrites.find_where(it => covers(it.span, members[0].span())) is some(at) {
    chain_stays_together(span, members, rewrites, at, members.size)
  }
}

// Two lists of spans that are in order, and each lie within the other, are the same list.
proof fn rewrites_line_up(chains: [Chain], rewrites: [Rewrite]) {
  require are_chains(chains) and are_in_order(rewrites)
  require every chain in chains { is_overwritten(rewrites, chain.span) }
  require every rewrite in rewrites {
    any chain in chains { belongs_to(rewrite, chain) }
  }

  claim rewrites.size == chains.size
  claim every i, chain in chains {
    rewrites[i].span == chain.span and belongs_to(rewrites[i], chain)
  }

  if chains.size > 0 {
    // The last of each list can only lie within the last of the other, and so on backward.
    prove rewrites.size > 0 and rewrites[rewrites.size - 1].span == chains[chains.size - 1].span
    rewrites_line_up(chains[..chains.size - 1], rewrites[..rewrites.size - 1])
  }
}

// In any order, the edits of a chain end up as one rewrite of its whole span.
proof fn each_chain_is_one_rewrite(chains: [Chain], order: [Suggestion]) {
  require are_chains(chains) and is_drawn_from(order, chains) and has_all_of(order, chains)

  spec rewrites = rewrites_after(order)
  claim rewrites.size == chains.size
  claim every i, chain in chains {
    rewrites[i].span == chain.span and belongs_to(rewrites[i], chain)
  }

  in_turn.each_edit_is_written(order)
  rewrites_stay_in_their_chains(chains, order)
  prove every it in chains { is_overwritten(rewrites, it.span) } by {
    chain_is_overwritten(it.span, it.members, rewrites)
  }

  rewrites_line_up(chains, rewrites)
}
