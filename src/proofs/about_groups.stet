// Lemmas about the groups that overlaps and fixes join.

part of groups

pub proof fn spans_keep_order(one: Span, earlier: [Suggestion], other: Span, later: [Suggestion]) {
  require is_extent(one, earlier) and is_extent(other, later)
  require every a in earlier {
    every b in later { a.span().precedes(b.span()) }
  }

  claim one.precedes(other)
}

pub proof fn joined_are_entangled(
  base: [Char],
  valid: [Suggestion],
  members: [Suggestion],
  i: Int,
) {
  require are_joined(base, valid, members) and 0 <= i < members.size
  require members.size > 1 or is_in_a_fix(base, valid, members[0])

  claim is_entangled(base, valid, members, i)
}
