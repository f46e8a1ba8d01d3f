// Settles in the lead editor's favor the conflicts that the rulings left open.
import ./groups { Group }
import ./settling { Docket, lie_within }
import ../rulings { Ruling, has_marked_ruling_about }
import ../suggestions { Span, Suggestion }

// True if this is the wording that the lead gives an open conflict, or is none if it stays open.
pub spec fn is_led(
  base: [Char],
  span: Span,
  members: [Suggestion],
  rulings: [Ruling],
  lead: Str?,
  wording: [Char]?,
) -> Bool {
  name = lead else return wording is none
  if has_marked_ruling_about(members, rulings) { return wording is none }

  lie_within(base, span, members)
    and wording_of(base, span, members, name) returns _
    and wording_of(base, span, members, name) == wording
}

// True if the group is the one that the rulings left, but for the outcome that the lead gives it.
pub spec fn is_after_lead(
  base: [Char],
  ruled: Group,
  rulings: [Ruling],
  lead: Str?,
  group: Group,
) -> Bool {
  if ruled.outcome is not :conflict { return group == ruled }

  group.span == ruled.span
    and group.members == ruled.members
    and (group.outcome is :conflict or (group.outcome is :won(_, name) and name == lead))
    and is_led(base, ruled.span, ruled.members, rulings, lead, group.wording())
}

// Gives each open conflict the lead's wording, if they have one for it and no marked ruling lists
// any of its suggestions.
pub fn award(base: [Char], take ruled: List<Group>, docket: Docket, lead: Str?) -> List<Group> {
  proved require every group in ruled { lie_within(base, group.span, group.members) }

  claim result.size == (old ruled).size
  claim every i, group in result {
    is_after_lead(base, (old ruled)[i], docket.rulings, lead, group)
  }

  claim if lead is none { identical(result, old ruled) }

  name = lead else return ruled
  for edit group in ruled {
    if group.outcome is :conflict
        and not docket.bars_the_lead_from(group.members)
        and wording_of(base, group.span, group.members, name) is some(wording) {
      group.outcome = :won(wording, name)
    }
  }

  ruled
}

// Returns how a conflict's span reads with just the lead's suggestions. That's none if they have
// none there, or if their own conflict, since no one text then has them all made.
pub fn wording_of(base: [Char], span: Span, members: [Suggestion], lead: Str) -> List<Char>? {
  proved require lie_within(base, span, members)

  claim if result is not none {
    any it in members { it.editor == lead }
  }

  own = members.filter(it => it.editor == lead)
  if own.is_empty() { none } else { settling.merge_within(base, span, own) }
}
