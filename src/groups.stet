// Gathers overlapping suggestions into groups, each of which is applied or refused as a whole.
import ../suggestions { Span, Suggestion }

// Suggestions that are joined by a chain of overlaps, and the span that they cover between them.
pub data Group { span: Span, members: List<Suggestion> } where members.size > 0

// True if a chain of overlaps joins all the members, and the span is just what they cover.
pub spec fn is_chain(span: Span, members: [Suggestion]) -> Bool {
  is_covered = every member in members {
    span.start <= member.start <= member.end <= span.end and span.overlaps(member.span())
  }

  is_joined = every i in 1..members.size {
    any j in 0..i { members[j].span().overlaps(members[i].span()) }
  }

  reaches_end = any member in members { member.end == span.end }
  members.size > 0 and span.start == members[0].start and reaches_end and is_covered and is_joined
}

pub spec fn all_agree(members: [Suggestion]) -> Bool {
  every a in members {
    every b in members { a.text == b.text }
  }
}

// True if a member asks to let a passage stand, and another is about a different passage.
pub spec fn has_contested_stand(base: [Char], members: [Suggestion]) -> Bool {
  any a in members {
    a.lets_stand(base) and any b in members { a.span() != b.span() }
  }
}

pub spec fn can_merge(base: [Char], members: [Suggestion]) -> Bool {
  all_agree(members) and not has_contested_stand(base, members)
}

pub spec fn is_in_text_order(suggestions: [Suggestion]) -> Bool {
  every j in 0..suggestions.size {
    every i in 0..j {
      a = suggestions[i]
      b = suggestions[j]
      a.start < b.start or (a.start == b.start and a.end <= b.end)
    }
  }
}

// Returns the wording that every order of applying the members leaves in the group's span, or none
// if the members conflict.
//
// An edit overwrites whatever an overlapping edit wrote before it, so a group ends up with the
// wording of the member that's applied last. Any member can be last, so they all have to agree.
pub fn Group.agreed_wording(self, base: [Char]) -> Str? {
  proved require every member in @members { 0 <= member.start <= member.end <= base.size }

  claim (result is not none) == can_merge(base, @members)
  claim if result is some(agreed) {
    every member in @members { member.text == agreed }
  }

  wording = @members[0].text
  if @members.any(member => member.text != wording) { return none }
  if @members.all(member => member.span() == @members[0].span()) { return wording }

  // The words that let one passage stand are a change when they're written over another.
  characters = wording.char_list()
  if @members.any(member => base[member.start..member.end] == characters) { none } else { wording }
}

// Splits suggestions into groups, in the order of the text.
pub fn gather(sorted: [Suggestion]) -> List<Group> {
  proved require is_in_text_order(sorted) and every it in sorted { it.start <= it.end }

  claim result.flat_map(group => group.members) == sorted
  claim every group in result { is_chain(group.span, group.members) }
  claim every j in 0..result.size {
    every i in 0..j { result[i].span.precedes(result[j].span) }
  }

  var groups = List<Group>(), first = 0
  while first < sorted.size {
    invariant every done in groups {
      every k in first..sorted.size { done.span.precedes(sorted[k].span()) }
    }

    group = leading_group(sorted[first..])
    first += group.members.size
    groups.push(group)
  }

  groups
}

// Returns the group of the first suggestion. Since they're sorted, its members are adjacent.
fn leading_group(sorted: [Suggestion]) -> Group {
  proved require sorted.size > 0
  proved require is_in_text_order(sorted) and every it in sorted { it.start <= it.end }

  claim result.members.size <= sorted.size and result.members == sorted[..result.members.size]
  claim is_chain(result.span, result.members)
  claim every k in result.members.size..sorted.size { result.span.precedes(sorted[k].span()) }

  var span = sorted[0].span(), count = 1
  while count < sorted.size and span.overlaps(sorted[count].span()) {
    span.end = max(span.end, sorted[count].end)
    count += 1
  }

  Group { span, members: copy sorted[..count] }
}
