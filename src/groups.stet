// Gathers overlapping suggestions into groups, each of which is applied or refused as a whole.
import ./suggestions { Span, Suggestion }

// Suggestions that are joined by a chain of overlaps, and the span that they cover between them.
pub data Group { span: Span, members: List<Suggestion> } where members.size > 0

// Returns the wording that every order of applying the members leaves in the group's span, or none
// if the order matters.
//
// An edit overwrites whatever an overlapping edit wrote before it, so a group ends up with the
// wording of the member that's applied last. Any member can be last, so they all have to agree.
pub fn Group.agreed_wording(self) -> Str? {
  wording = @members[0].text
  if @members.all(member => member.text == wording) { wording } else { none }
}

// Splits suggestions into groups, in the order of the text. They have to be sorted, and none may
// end before it starts.
pub fn gather(sorted: [Suggestion]) -> List<Group> {
  var groups = List<Group>(), first = 0
  while first < sorted.size {
    group = leading_group(sorted[first..])
    first += group.members.size
    groups.push(group)
  }

  groups
}

// Returns the group of the first suggestion. Since they're sorted, its members are adjacent.
fn leading_group(sorted: [Suggestion]) -> Group {
  require sorted.size > 0

  var span = sorted[0].span(), count = 1
  while count < sorted.size and span.overlaps(sorted[count].span()) {
    span.end = max(span.end, sorted[count].end)
    count += 1
  }

  Group { span, members: copy sorted[..count] }
}
