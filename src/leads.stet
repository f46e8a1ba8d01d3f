// Settles in the lead editor's favor the conflicts that the rulings left open.
import ./groups { Group }
import ./settling { lie_within }
import ../suggestions { Span, Suggestion }

// Gives each open conflict the lead's wording, if they have one for it.
pub fn award(base: [Char], take ruled: List<Group>, lead: Str?) -> List<Group> {
  proved require every group in ruled { lie_within(base, group.span, group.members) }

  name = lead else return ruled
  for edit group in ruled {
    if group.wording is none
        and wording_of(base, group.span, group.members, name) is some(wording) {
      group.wording = wording
      group.is_settled = true
      group.won_by = name
    }
  }

  ruled
}

// Returns how a conflict's span reads with just the lead's suggestions. That's none if they have
// none there, or if their own conflict, since no one text then has them all made.
pub fn wording_of(base: [Char], span: Span, members: [Suggestion], lead: Str) -> List<Char>? {
  proved require lie_within(base, span, members)

  own = members.filter(it => it.editor == lead)
  if own.is_empty() { none } else { settling.merge_within(base, span, own) }
}
