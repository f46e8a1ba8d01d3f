// Finds the conflict that each ruling belongs to, and settles those that can be.
import ./groups { Group }
import ../rulings { Ruling }
import ../suggestions { Span, Suggestion }

// The rulings, looked up by the suggestions that they list.
pub type Docket { by_suggestions: Map<List<Suggestion>, List<Ruling>> }

pub fn Docket.new(rulings: [Ruling]) -> Docket {
  Docket { by_suggestions: rulings.group_by(ruling => ruling.suggestions()) }
}

// Returns the ruling that belongs to the conflict with these members, if there's just one.
pub fn Docket.only_on(self, members: [Suggestion]) -> read Ruling? {
  found = try @by_suggestions.get(members)
  if found.size == 1 { found[0] } else { none }
}

// Gives each conflict the wording that its ruling decides on, if it has one.
pub fn settle(base: [Char], edit gathered: List<Group>, docket: Docket) {
  for edit group in gathered {
    if group.wording is none and docket.only_on(group.members) is some(ruling) {
      group.wording = wording_of(base, group.span, ruling)
      group.is_settled = group.wording is not none
    }
  }
}

// Returns what the ruling puts in its conflict's span, or none if it's undecided or a clash.
fn wording_of(base: [Char], span: Span, ruling: Ruling) -> List<Char>? {
  if not ruling.is_decided() { return none }

  accepted = ruling.accepted()
  if ruling.wording is some(wording) {
    return if accepted.is_empty() { wording.char_list() } else { none }
  }

  // They're gathered afresh, since a rejected suggestion may be all that joined two of them, or
  // that kept them from being one fix.
  var written = List<Char>(), base_at = span.start
  for group in groups.gather(base, accepted) {
    written.extend(base[base_at..group.span.start])
    written.extend(try group.wording)
    base_at = group.span.end
  }

  written.extend(base[base_at..span.end])
  written
}
