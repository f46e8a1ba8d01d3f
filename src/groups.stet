// Finds and judges one group: suggestions that are applied or refused as a whole.

part proofs/about_groups

import ./fixes { are_one_fix, is_in_a_fix }
import ../suggestions { Span, Suggestion, chars_of, with_wording }

// Suggestions that are joined by overlaps and fixes, and the span that they cover between them. A
// conflict may also be a whole run of such groups, which pairs link.
pub data Group { span: Span, members: List<Suggestion>, outcome: Outcome } where members.size > 0

// What becomes of a group, with the wording that goes in its span. A group starts out applied or a
// conflict, and only a conflict can then be ruled on or won.
pub type Outcome =
  | applied(List<Char>)
  | conflict  // It's open, so the base wording stays.
  | ruled(List<Char>)
  | won(List<Char>, Text)  // The lead's wording, and their name.

// What goes in the group's span, or none if the base wording stays.
pub spec fn Group.wording(self) -> [Char]? {
  match @outcome {
    :applied(wording) | :ruled(wording) | :won(wording, _) => wording
    :conflict => none
  }
}

pub spec fn has_a_fix(base: [Char], valid: [Suggestion], members: [Suggestion]) -> Bool {
  any it in members { is_in_a_fix(base, valid, it) }
}

pub spec fn is_one_fix(base: [Char], valid: [Suggestion], members: [Suggestion]) -> Bool {
  every a in members {
    every b in members { are_one_fix(base, valid, a, b) }
  }
}

// True if the span is just what the members cover.
pub spec fn is_extent(span: Span, members: [Suggestion]) -> Bool {
  is_covered = every it in members { span.start <= it.start <= it.end <= span.end }
  reaches_end = any it in members { it.end == span.end }
  members.size > 0 and span.start == members[0].start and reaches_end and is_covered
}

// True if the members are in the order of the text, and can't be cut in two: each overlaps an
// earlier one, or else a fix reaches across the cut before it.
pub spec fn are_joined(base: [Char], valid: [Suggestion], members: [Suggestion]) -> Bool {
  is_in_text_order(members) and every i in 1..members.size {
    any j in 0..i {
      members[j].span().overlaps(members[i].span())
        or any k in i..members.size { are_one_fix(base, valid, members[j], members[k]) }
    }
  }
}

// True if the member at `i` overlaps another one, or lies in the passage of a fix.
pub spec fn is_entangled(base: [Char], valid: [Suggestion], members: [Suggestion], i: Int) -> Bool {
  mine = members.get(i) else return false
  overlaps_another = any j, theirs in members { i != j and mine.span().overlaps(theirs.span()) }
  overlaps_another or any a in members {
    any b in members {
      are_one_fix(base, valid, a, b) and a.start <= mine.start <= b.start
    }
  }
}

// True if the earlier suggestions all lie before the later ones, and share no fix with them.
pub spec fn are_separate(
  base: [Char],
  valid: [Suggestion],
  earlier: [Suggestion],
  later: [Suggestion],
) -> Bool {
  every a in earlier {
    every b in later {
      a.span().precedes(b.span()) and not are_one_fix(base, valid, a, b)
    }
  }
}

pub spec fn all_agree(members: [Suggestion]) -> Bool {
  every a in members {
    every b in members { a.text == b.text }
  }
}

pub spec fn share_one_span(members: [Suggestion]) -> Bool {
  every a in members {
    every b in members { a.span() == b.span() }
  }
}

pub spec fn all_delete(members: [Suggestion]) -> Bool {
  every it in members { it.text == "" }
}

pub spec fn all_let_stand(base: [Char], members: [Suggestion]) -> Bool {
  every it in members { it.lets_stand(base) }
}

// True if a member asks to let a passage stand, and another is about a different passage.
pub spec fn has_contested_stand(base: [Char], members: [Suggestion]) -> Bool {
  any a in members {
    a.lets_stand(base) and any b in members { a.span() != b.span() }
  }
}

// True if the span ends with white space, and lies between two characters that aren't white space.
pub spec fn keeps_words_apart(base: [Char], span: Span) -> Bool {
  white_space = [' ', '\t', '\r', '\n']
  0 < span.start < span.end < base.size
    and white_space.has(base[span.end - 1])
    and not white_space.has(base[span.start - 1])
    and not white_space.has(base[span.end])
}

// True if deleting the whole span would join two words, and no one member covers it.
pub spec fn would_join_words(base: [Char], span: Span, members: [Suggestion]) -> Bool {
  keeps_words_apart(base, span) and every it in members { it.span() != span }
}

pub spec fn can_merge(
  base: [Char],
  valid: [Suggestion],
  span: Span,
  members: [Suggestion],
) -> Bool {
  if has_a_fix(base, valid, members) { return is_one_fix(base, valid, members) }
  can_merge_as_chain(base, span, members)
}

pub spec fn can_merge_as_chain(base: [Char], span: Span, members: [Suggestion]) -> Bool {
  if all_delete(members) { return not would_join_words(base, span, members) }
  (share_one_span(members) and all_agree(members)) or all_let_stand(base, members)
}

// True if this is the wording that members which can merge ask for in their span. Deletions add up,
// unless they're one fix. Anything else gives what each member would give alone.
pub spec fn ask_for(
  base: [Char],
  valid: [Suggestion],
  span: Span,
  members: [Suggestion],
  wording: [Char],
) -> Bool {
  if all_delete(members) and not has_a_fix(base, valid, members) { return wording.is_empty() }
  every it in members { it.text_alone(base) == with_wording(base, span, wording) }
}

pub spec fn is_in_text_order(suggestions: [Suggestion]) -> Bool {
  every j in 0..suggestions.size {
    every i in 0..j {
      a = suggestions[i]
      b = suggestions[j]
      a.start < b.start or (a.start == b.start and a.end <= b.end)
    }
  }
}

// True if the group can't be cut in two, and has the outcome that the rules give it before any
// ruling or lead.
pub spec fn Group.is_right(self, base: [Char], valid: [Suggestion]) -> Bool {
  is_extent(@span, @members) and are_joined(base, valid, @members) and match @outcome {
    :applied(wording) =>
      can_merge(base, valid, @span, @members) and ask_for(base, valid, @span, @members, wording)
    :conflict => not can_merge(base, valid, @span, @members)
    :ruled(_) | :won(_, _) => false
  }
}

// The base text as far as `end`, with the wording of each group that has one in its place.
pub spec fn text_up_to(base: [Char], in_order: [Group], end: Int) -> [Char] {
  last = in_order.last() else return base.slice(0, end) else []
  text_up_to(base, in_order[..in_order.size - 1], last.span.start)
    + (if last.wording() is some(wording) {
      wording
    } else {
      base.slice(last.span.start, last.span.end) else []
    })
    + (base.slice(last.span.end, end) else [])
}

// Returns the group that begins with `valid[first]`.
pub fn group_from(base: [Char], valid: [Suggestion], fix_of: [Int?], first: Int) -> Group {
  proved require 0 <= first < valid.size and is_in_text_order(valid)
  proved require every it in valid { 0 <= it.start <= it.end <= base.size }
  proved require fixes.are_fixes_of(base, valid, fix_of)

  spec after = first + result.members.size
  claim first < after <= valid.size and result.members == valid[first..after]
  claim result.is_right(base, valid)
  claim are_separate(base, valid, result.members, valid[after..])

  (span, end) = reach_of_group(valid, fix_of, first)
  members = valid[first..end]
  prove are_joined(base, valid, members)
  prove has_a_fix(base, valid, members) == not fix_of[first..end].all(fix => fix is none)
  prove if has_a_fix(base, valid, members) {
    is_one_fix(base, valid, members) == fix_of[first..end].all(fix => fix == fix_of[first])
  }

  prove members[0].text_alone(base)
    == with_wording(base, span, chars_of(members[0].text) + base[members[0].end..span.end])
  outcome = if fix_of[first..end].all(fix => fix is none) {
    judge_chain(base, span, members)
  } else if fix_of[first..end].all(fix => fix == fix_of[first]) {
    // Any one of a fix's suggestions makes it.
    Outcome.applied(members[0].text.char_list() + base[members[0].end..span.end])
  } else {
    Outcome.conflict
  }

  Group { span, members, outcome }
}

// Returns the span of the group that begins with `sorted[first]`, and the index where it ends. Its
// members are adjacent, since whatever is sorted between two of a fix's suggestions overlaps that
// fix's passage or one of the two.
fn reach_of_group(sorted: [Suggestion], fix_of: [Int?], first: Int) -> (Span, Int) {
  proved require 0 <= first < sorted.size and fix_of.size == sorted.size
  proved require is_in_text_order(sorted) and every it in sorted { it.start <= it.end }
  proved require every fix in fix_of { (fix else 0) < sorted.size }

  spec after = result.1
  claim first < after <= sorted.size and is_extent(result.0, sorted[first..after])
  claim every i in first + 1..after { is_held(sorted, fix_of, first, i) }
  claim every i in first..after {
    (fix_of[i] else 0) < after
      and every k in after..sorted.size { sorted[i].span().precedes(sorted[k].span()) }
  }

  // A span alone wouldn't tell us whether there's an insertion at its very end, so we keep the
  // member that reaches furthest.
  var furthest = sorted[first].span(), last_of_a_fix = first, end = first
  while end < sorted.size and (end <= last_of_a_fix or furthest.overlaps(sorted[end].span())) {
    invariant first <= end <= sorted.size and first <= last_of_a_fix < sorted.size
    invariant (end == first and furthest == sorted[first].span())
      or any i in first..end { sorted[i].span() == furthest }
    invariant last_of_a_fix == first or any i in first..end { fix_of[i] == last_of_a_fix }
    invariant every i in first..end {
      (fix_of[i] else 0) <= last_of_a_fix
        and (sorted[i].end < furthest.end
          or (sorted[i].end == furthest.end and sorted[i].start <= furthest.start))
    }

    if sorted[end].end >= furthest.end { furthest = sorted[end].span() }
    if fix_of[end] is some(last) { last_of_a_fix = max(last_of_a_fix, last) }
    end += 1
  }

  (Span { start: sorted[first].start, end: furthest.end }, end)
}

// True if an earlier member overlaps the one at `index`, or is in a fix that goes on that far.
spec fn is_held(sorted: [Suggestion], fix_of: [Int?], first: Int, index: Int) -> Bool {
  0 <= first <= index < min(sorted.size, fix_of.size) and any j in first..index {
    sorted[j].span().overlaps(sorted[index].span()) or (fix_of[j] is some(last) and index <= last)
  }
}

// Returns the outcome of a chain of overlaps that has no fix in it.
fn judge_chain(base: [Char], span: Span, members: [Suggestion]) -> Outcome {
  proved require 0 <= span.start and span.end <= base.size and is_extent(span, members)

  claim if can_merge_as_chain(base, span, members) {
    result is :applied(_)
  } else {
    result is :conflict
  }

  claim if result is :applied(wording) {
    if all_delete(members) {
      wording.is_empty()
    } else {
      every it in members { it.text_alone(base) == with_wording(base, span, wording) }
    }
  }

  if members.all(it => it.text == "") {
    return if joins_words(base, span, members) { :conflict } else { :applied([]) }
  }

  first = members[0]
  if members.all(it => it.span() == first.span() and it.text == first.text) {
    return :applied(first.text.char_list())
  }

  if members.all(it => base[it.start..it.end] == it.text.char_list()) {
    return :applied(copy base[span.start..span.end])
  }

  :conflict
}

// True if the deletions together would join two words. If one covers the whole span, its editor
// asked for just that, so it's allowed.
fn joins_words(base: [Char], span: Span, deletions: [Suggestion]) -> Bool {
  claim result == would_join_words(base, span, deletions)

  is_between_words(base, span) and deletions.all(it => it.span() != span)
}

fn is_between_words(base: [Char], span: Span) -> Bool {
  claim result == keeps_words_apart(base, span)

  0 < span.start < span.end < base.size
    and is_white_space(base[span.end - 1])
    and not (is_white_space(base[span.start - 1]) or is_white_space(base[span.end]))
}

fn is_white_space(character: Char) -> Bool { character is ' ' | '\t' | '\r' | '\n' }
