// Lemmas about the groups that pairs link.

part of runs

// A pair's halves touch, so no group lies between them.
proof fn no_pair_reaches_across(earlier: [Suggestion], between: Suggestion, later: [Suggestion]) {
  require between.start <= between.end
  require every it in earlier { it.span().precedes(between.span()) }
  require every it in later { between.span().precedes(it.span()) }

  claim not are_linked(earlier, later)
}

// A group that's linked to what follows it is linked to the very next group.
proof fn run_grows(base: [Char], valid: [Suggestion], run: [Group], next: Group, end: Int) {
  require is_run(base, valid, run) and next.is_right(base, valid)

  spec after = end + next.members.size

  require 0 <= end and after <= valid.size and next.members == valid[end..after]
  require are_separate(base, valid, next.members, valid[after..])
  require every done in run { are_separate(base, valid, done.members, valid[end..]) }
  require if run.last() is some(last) { are_linked(last.members, valid[end..]) }

  claim is_run(base, valid, run + [next])
  claim every done in run { are_separate(base, valid, done.members, valid[after..]) }
  claim every done in run { not are_linked(done.members, valid[after..]) }

  prove every done in run { are_separate(base, valid, done.members, next.members) }
  prove every done in run { not are_linked(done.members, valid[after..]) } by {
    no_pair_reaches_across(done.members, next.members[0], valid[after..])
  }
}

proof fn applied_run_is_apart(base: [Char], valid: [Suggestion], run: [Group]) {
  require is_run(base, valid, run) and (run.size == 1 or can_all_apply(run))

  claim are_apart(base, valid, run)

  prove every j in 0..run.size {
    every i in 0..j - 1 { not are_linked(run[i].members, run[j].members) }
  } by {
    no_pair_reaches_across(run[i].members, run[i + 1].members[0], run[j].members)
  }
}

proof fn run_has_its_extent(base: [Char], valid: [Suggestion], run: [Group]) {
  require is_run(base, valid, run) and run.size > 0

  spec last = run[run.size - 1]
  claim is_extent(Span { start: run[0].span.start, end: last.span.end }, members_of(run))

  if run.size > 1 {
    spec rest = run[..run.size - 1]
    spec previous = run[run.size - 2]
    run_has_its_extent(base, valid, rest)
    groups.spans_keep_order(previous.span, previous.members, last.span, last.members)
  }
}

proof fn joining_keeps_apart(base: [Char], valid: [Suggestion], one: [Group], other: [Group]) {
  require are_apart(base, valid, one) and are_apart(base, valid, other)
  require are_separate(base, valid, members_of(one), members_of(other))
  require not are_linked(members_of(one), members_of(other))

  claim are_apart(base, valid, one + other)
}

proof fn entangled_or_alone(base: [Char], valid: [Suggestion], run: [Group], i: Int) {
  require every group in run { groups.are_joined(base, valid, group.members) }
  require 0 <= i < members_of(run).size

  claim groups.is_entangled(base, valid, members_of(run), i)
    or any group in run { group.members == [members_of(run)[i]] }

  spec rest = run[..run.size - 1]
  spec last = run[run.size - 1]
  if i < members_of(rest).size {
    entangled_or_alone(base, valid, rest, i)
  } else if last.members.size > 1 {
    groups.joined_are_entangled(base, valid, last.members, i - members_of(rest).size)
  }
}

// A suggestion that was alone in its group is what links that group to the run.
proof fn run_has_no_bystander(base: [Char], valid: [Suggestion], run: [Group], i: Int) {
  spec all = members_of(run)

  require run.size > 1 and is_run(base, valid, run) and 0 <= i < all.size

  claim groups.is_entangled(base, valid, all, i) or has_other_half(all[i], all)

  entangled_or_alone(base, valid, run, i)
  if run.find_where(group => group.members == [all[i]]) is some(at) {
    spec neighbor = if at == 0 { run[1] } else { run[at - 1] }
    prove has_other_half(all[i], neighbor.members)
    prove every it in neighbor.members { all.has(it) }
  }
}

pub proof fn refused_run_has_no_bystander(
  base: [Char],
  valid: [Suggestion],
  all: [Suggestion],
  i: Int,
) {
  require is_refused_run(base, valid, all) and 0 <= i < all.size

  claim groups.is_entangled(base, valid, all, i) or has_other_half(all[i], all)

  prove every run: List<Group> {
    if run.size > 1 and members_of(run) == all and is_run(base, valid, run) {
      groups.is_entangled(base, valid, all, i) or has_other_half(all[i], all)
    }
  } by {
    run_has_no_bystander(base, valid, run, i)
  }
}

// Only an editor with two different suggestions can link passages.
pub proof fn refused_run_has_a_pair(base: [Char], valid: [Suggestion], all: [Suggestion]) {
  spec has_a_pair = any a in all {
    any b in all { are_a_pair(a, b) and a != b }
  }

  claim if is_refused_run(base, valid, all) { has_a_pair }

  prove every run: List<Group> {
    if run.size > 1 and members_of(run) == all and is_run(base, valid, run) { has_a_pair }
  } by {
    prove are_separate(base, valid, run[0].members, run[1].members)
    prove every it in run[0].members { all.has(it) }
    prove every it in run[1].members { all.has(it) }
  }
}
