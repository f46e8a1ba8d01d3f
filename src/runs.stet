// Gathers the groups of a merge, a run at a time. A pair is a deletion and the same editor's
// insertion at either end of it, which is how tracked changes record a replacement. Groups that
// pairs link are a run, which is applied or refused as a whole, so no replacement is half made.

part proofs/about_runs

import ./fixes
import ./groups { Group, are_separate, is_extent, is_in_text_order }
import ../suggestions { Span, Suggestion }

// True if two valid suggestions, in the order of the text, are the halves of a pair.
pub spec fn are_a_pair(first: Suggestion, second: Suggestion) -> Bool {
  first.editor == second.editor
    and first.end == second.start
    and ((first.text == "" and second.start == second.end)
      or (first.start == first.end and second.text == ""))
}

// True if a pair has a half on each side.
pub spec fn are_linked(earlier: [Suggestion], later: [Suggestion]) -> Bool {
  any a in earlier {
    any b in later { are_a_pair(a, b) }
  }
}

pub spec fn has_other_half(half: Suggestion, among: [Suggestion]) -> Bool {
  any it in among { are_a_pair(half, it) or are_a_pair(it, half) }
}

pub spec fn have_same_editors(one: [Suggestion], other: [Suggestion]) -> Bool {
  has_editors_of(one, other) and has_editors_of(other, one)
}

spec fn has_editors_of(one: [Suggestion], other: [Suggestion]) -> Bool {
  every b in other {
    any a in one { a.editor == b.editor }
  }
}

pub spec fn members_of(in_order: [Group]) -> [Suggestion] {
  in_order.flat_map(group => group.members)
}

// True if each group was found and judged alone, and a pair links it to the one before.
pub spec fn is_run(base: [Char], valid: [Suggestion], run: [Group]) -> Bool {
  every j, group in run {
    group.is_right(base, valid)
      and (j == 0 or are_linked(run[j - 1].members, group.members))
      and every i in 0..j { are_separate(base, valid, run[i].members, group.members) }
  }
}

// True if none of the groups is a conflict, and all have the same editors.
pub spec fn can_all_apply(run: [Group]) -> Bool {
  every i, group in run {
    group.outcome is :applied(_)
      and (i == 0 or have_same_editors(run[i - 1].members, group.members))
  }
}

// True if the members are those of several linked groups, which can't all be applied.
pub spec fn is_refused_run(base: [Char], valid: [Suggestion], members: [Suggestion]) -> Bool {
  opaque

  any run: List<Group> {
    run.size > 1
      and members_of(run) == members
      and is_run(base, valid, run)
      and not can_all_apply(run)
  }
}

// True if the group is as it was found and judged, or is a whole run that's refused.
pub spec fn is_final(base: [Char], valid: [Suggestion], group: Group) -> Bool {
  is_run_in_conflict = group.outcome is :conflict and is_refused_run(base, valid, group.members)
  is_extent(group.span, group.members)
    and is_in_text_order(group.members)
    and (group.is_right(base, valid) or is_run_in_conflict)
}

// True if the groups are in order, and split no overlap or fix. Any two that a pair links are both
// applied, for the same editors.
pub spec fn are_apart(base: [Char], valid: [Suggestion], in_order: [Group]) -> Bool {
  every j, later in in_order {
    every i in 0..j {
      earlier = in_order[i]
      are_separate(base, valid, earlier.members, later.members)
        and if are_linked(earlier.members, later.members) {
          earlier.outcome is :applied(_)
            and later.outcome is :applied(_)
            and have_same_editors(earlier.members, later.members)
        }
    }
  }
}

// Splits all the valid suggestions into groups, in the order of the text.
pub fn gather(base: [Char], valid: [Suggestion]) -> List<Group> {
  proved require is_in_text_order(valid)
  proved require every it in valid { 0 <= it.start <= it.end <= base.size }

  claim members_of(result) == valid
  claim every group in result { is_final(base, valid, group) }
  claim are_apart(base, valid, result)

  fix_of = fixes.find(base, valid)
  var gathered = List<Group>(), first = 0
  while first < valid.size {
    invariant 0 <= first <= valid.size and members_of(gathered) == valid[..first]
    invariant are_separate(base, valid, valid[..first], valid[first..])
    invariant not are_linked(valid[..first], valid[first..])

    (run, end) = run_from(base, valid, fix_of, first)
    judged = judge_run(base, valid, run, valid[first..end])
    proof joining_keeps_apart(base, valid, gathered, judged)
    gathered.append(judged)
    first = end
  }

  gathered
}

// Returns the run of linked groups that begins with `valid[first]`, and the index where it ends.
// They're adjacent, since whatever is sorted between the halves of a pair overlaps one of them.
fn run_from(base: [Char], valid: [Suggestion], fix_of: [Int?], first: Int) -> (List<Group>, Int) {
  proved require 0 <= first < valid.size and is_in_text_order(valid)
  proved require every it in valid { 0 <= it.start <= it.end <= base.size }
  proved require fixes.are_fixes_of(base, valid, fix_of)

  spec after = result.1
  claim first < after <= valid.size and members_of(result.0) == valid[first..after]
  claim result.0.size > 0 and is_run(base, valid, result.0)
  claim are_separate(base, valid, valid[first..after], valid[after..])
  claim not are_linked(valid[first..after], valid[after..])

  var run = List<Group>(), end = first, goes_on = true
  while goes_on and end < valid.size {
    invariant first <= end <= valid.size and members_of(run) == valid[first..end]
    invariant (end == first) == run.is_empty()
    invariant is_run(base, valid, run)
    invariant every done in run { are_separate(base, valid, done.members, valid[end..]) }
    invariant goes_on == (run.is_empty() or are_linked(run[run.size - 1].members, valid[end..]))
    invariant every i in 0..run.size - 1 { not are_linked(run[i].members, valid[end..]) }

    group = groups.group_from(base, valid, fix_of, end)
    proof run_grows(base, valid, run, group, end)
    end += group.members.size
    goes_on = meet_at(group.span.end, group.members, valid[end..])
    run.push(group)
  }

  prove every done in run { not are_linked(done.members, valid[end..]) }
  prove every it in valid[first..end] {
    any done in run { done.members.has(it) }
  }

  (run, end)
}

// Returns the run as it is if it can all be applied, and otherwise one conflict of all its members.
fn judge_run(
  base: [Char],
  valid: [Suggestion],
  take run: List<Group>,
  members: [Suggestion],
) -> List<Group> {
  proved require run.size > 0 and is_run(base, valid, run)
  proved require members_of(run) == members and is_in_text_order(members)

  claim members_of(result) == members
  claim every group in result { is_final(base, valid, group) }
  claim are_apart(base, valid, result)

  if run.size == 1 or can_apply(run) {
    proof applied_run_is_apart(base, valid, run)
    return run
  }

  proof run_has_its_extent(base, valid, run)
  span = Span { start: run[0].span.start, end: run[run.size - 1].span.end }
  [Group { span, members, outcome: :conflict }]
}

// True if none of the groups is a conflict, and all have the same editors. If the editors differed,
// one of them would get just a part of what they asked for, or more.
fn can_apply(run: [Group]) -> Bool {
  claim result == can_all_apply(run)

  run.all(it => it.outcome is :applied(_))
    and every i in 1..run.size { editors_match(run[i - 1].members, run[i].members) }
}

// True if a pair links the suggestions that end by `at` to those that start there or later.
fn meet_at(at: Int, earlier: [Suggestion], later: [Suggestion]) -> Bool {
  proved require every it in earlier { it.end <= at }
  proved require is_in_text_order(later) and every it in later { at <= it.start }

  claim result == are_linked(earlier, later)

  touching = later[..later.find_where(it => it.start > at) else later.size]
  if touching.is_empty() { return false }

  deleters = editors_where(touching, it => it.text == "")
  inserters = editors_where(touching, it => it.end == at)
  earlier.any(it => {
    (it.end == at and it.text == "" and inserters.has(it.editor))
      or (it.start == at and it.end == at and deleters.has(it.editor))
  })
}

fn editors_match(one: [Suggestion], other: [Suggestion]) -> Bool {
  claim result == have_same_editors(one, other)

  (ones, others) = (editors_where(one, _ => true), editors_where(other, _ => true))
  one.all(it => others.has(it.editor)) and other.all(it => ones.has(it.editor))
}

fn editors_where(listed: [Suggestion], is_wanted: pure fn(Suggestion) -> Bool) -> Set<Str> {
  Set.of(listed.filter_map(it => if is_wanted(it) { it.editor[..] } else { none }))
}
