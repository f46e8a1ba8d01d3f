// Gathers overlapping suggestions into groups, each of which is applied or refused as a whole.
import ../suggestions { Span, Suggestion, chars_of }

// Suggestions that are joined by a chain of overlaps, and the span that they cover between them.
pub data Group { span: Span, members: List<Suggestion> } where members.size > 0

// True if a chain of overlaps joins all the members, and the span is just what they cover.
pub spec fn is_chain(span: Span, members: [Suggestion]) -> Bool {
  is_covered = every member in members {
    span.start <= member.start <= member.end <= span.end and span.overlaps(member.span())
  }

  is_joined = every i in 1..members.size {
    any j in 0..i { members[j].span().overlaps(members[i].span()) }
  }

  reaches_end = any member in members { member.end == span.end }
  members.size > 0 and span.start == members[0].start and reaches_end and is_covered and is_joined
}

pub spec fn all_agree(members: [Suggestion]) -> Bool {
  every a in members {
    every b in members { a.text == b.text }
  }
}

pub spec fn share_one_span(members: [Suggestion]) -> Bool {
  every a in members {
    every b in members { a.span() == b.span() }
  }
}

pub spec fn all_delete(members: [Suggestion]) -> Bool {
  every it in members { it.text == "" }
}

pub spec fn all_let_stand(base: [Char], members: [Suggestion]) -> Bool {
  every it in members { it.lets_stand(base) }
}

// True if a member asks to let a passage stand, and another is about a different passage.
pub spec fn has_contested_stand(base: [Char], members: [Suggestion]) -> Bool {
  any a in members {
    a.lets_stand(base) and any b in members { a.span() != b.span() }
  }
}

pub spec fn can_merge(base: [Char], members: [Suggestion]) -> Bool {
  all_delete(members)
    or (share_one_span(members) and all_agree(members))
    or all_let_stand(base, members)
}

// True if this is the wording that members which can merge ask for in their span.
pub spec fn ask_for(base: [Char], span: Span, members: [Suggestion], wording: [Char]) -> Bool {
  if all_let_stand(base, members) {
    base.slice(span.start, span.end) is some(original) and original == wording
  } else {
    every it in members { chars_of(it.text) == wording }
  }
}

pub spec fn is_in_text_order(suggestions: [Suggestion]) -> Bool {
  every j in 0..suggestions.size {
    every i in 0..j {
      a = suggestions[i]
      b = suggestions[j]
      a.start < b.start or (a.start == b.start and a.end <= b.end)
    }
  }
}

// Returns the wording that the members ask for in the group's span, or none if they conflict.
pub fn Group.agreed_wording(self, base: [Char]) -> List<Char>? {
  proved require 0 <= @span.start <= @span.end <= base.size and is_chain(@span, @members)

  claim (result is not none) == can_merge(base, @members)
  claim if result is some(agreed) { ask_for(base, @span, @members, agreed) }

  first = @members[0]
  if @members.all(it => it.text == first.text and (it.text == "" or it.span() == first.span())) {
    return first.text.char_list()
  }

  if @members.all(it => base[it.start..it.end] == it.text.char_list()) {
    return copy base[@span.start..@span.end]
  }

  none
}

// Splits suggestions into groups, in the order of the text.
pub fn gather(sorted: [Suggestion]) -> List<Group> {
  proved require is_in_text_order(sorted) and every it in sorted { it.start <= it.end }

  claim result.flat_map(group => group.members) == sorted
  claim every group in result { is_chain(group.span, group.members) }
  claim every j in 0..result.size {
    every i in 0..j { result[i].span.precedes(result[j].span) }
  }

  var groups = List<Group>(), first = 0
  while first < sorted.size {
    invariant every done in groups {
      every k in first..sorted.size { done.span.precedes(sorted[k].span()) }
    }

    group = leading_group(sorted[first..])
    first += group.members.size
    groups.push(group)
  }

  groups
}

// Returns the group of the first suggestion. Since they're sorted, its members are adjacent.
fn leading_group(sorted: [Suggestion]) -> Group {
  proved require sorted.size > 0
  proved require is_in_text_order(sorted) and every it in sorted { it.start <= it.end }

  claim result.members.size <= sorted.size and result.members == sorted[..result.members.size]
  claim is_chain(result.span, result.members)
  claim every k in result.members.size..sorted.size { result.span.precedes(sorted[k].span()) }

  var span = sorted[0].span(), count = 1
  while count < sorted.size and span.overlaps(sorted[count].span()) {
    span.end = max(span.end, sorted[count].end)
    count += 1
  }

  Group { span, members: copy sorted[..count] }
}
