// Finds the conflict that each ruling belongs to, and settles it or refuses the ruling.

part proofs/about_refusals

import ./groups { Group }
import ./runs
import ../merger { Passage, Verdict }
import ../rulings { RefusedRuling, Ruling, RulingFlaw, has_marked_ruling_about, only_ruling_on }
import ../suggestions { Span, Suggestion, chars_of, with_wording }

// The rulings, looked up by the suggestions that they list.
pub type Docket {
  by_suggestions: Map<List<Suggestion>, List<Ruling>>,
  in_marked_rulings: Set<Suggestion>,
  pub readonly rulings: ProofOnly<List<Ruling>>,
}
  claim every ruling in @rulings {
    @by_suggestions.has(ruling.marks.map(mark => mark.suggestion))
  }
  claim every listed, found in @by_suggestions {
    found.size > 0 and found == @rulings.filter(ruling => ruling.belongs_to(listed))
  }
  claim every it: Suggestion {
    @in_marked_rulings.has(it) == has_marked_ruling_about([it], @rulings)
  }

pub fn Docket.new(rulings: [Ruling]) -> Docket {
  claim result.rulings == rulings

  listed = rulings.flat_map(it => if it.is_marked() { it.suggestions() } else { [] })
  Docket {
    by_suggestions: rulings.group_by(ruling => ruling.suggestions()),
    in_marked_rulings: Set.of(listed),
    rulings: proof_only(rulings),
  }
}

// Returns the ruling that belongs to the conflict with these members, if there's just one.
pub fn Docket.only_on(self, members: [Suggestion]) -> read Ruling? {
  claim result == only_ruling_on(members, @rulings)

  found = try @by_suggestions.get(members)
  if found.size == 1 { found[0] } else { none }
}

// True if any ruling belongs to the conflict with these members.
pub fn Docket.has_own_ruling(self, members: [Suggestion]) -> Bool {
  claim result == any ruling in @rulings { ruling.belongs_to(members) }

  @by_suggestions.has(members)
}

// True if a marked ruling belongs to the conflict with these members.
pub fn Docket.has_own_marked_ruling(self, members: [Suggestion]) -> Bool {
  claim result == any ruling in @rulings { ruling.belongs_to(members) and ruling.is_marked() }

  @by_suggestions.get(members) is some(found) and found.any(ruling => ruling.is_marked())
}

// True if a marked ruling lists any of these members, even one that doesn't belong to their
// conflict. The lead can't win that conflict, since the managing editor has begun to rule on it.
pub fn Docket.bars_the_lead_from(self, members: [Suggestion]) -> Bool {
  claim result == has_marked_ruling_about(members, @rulings)

  members.any(it => @in_marked_rulings.has(it))
}

pub spec fn lie_within(base: [Char], span: Span, members: [Suggestion]) -> Bool {
  0 <= span.start <= span.end <= base.size
    and groups.is_in_text_order(members)
    and every it in members { span.start <= it.start <= it.end <= span.end }
}

// True if this is the wording that the rulings give a conflict, or is none if they leave it open.
pub spec fn is_ruled(
  base: [Char],
  span: Span,
  members: [Suggestion],
  rulings: [Ruling],
  wording: [Char]?,
) -> Bool {
  ruling = only_ruling_on(members, rulings) else return wording is none
  lie_within(base, span, ruling.marks.map(mark => mark.suggestion))
    and wording_of(base, span, ruling) returns _
    and wording_of(base, span, ruling) == wording
}

// True if the group is the one that was gathered, but for the outcome that the rulings give it.
pub spec fn is_after_rulings(
  base: [Char],
  gathered: Group,
  rulings: [Ruling],
  group: Group,
) -> Bool {
  if gathered.outcome is not :conflict { return group == gathered }

  group.span == gathered.span
    and group.members == gathered.members
    and group.outcome is :conflict | :ruled(_)
    and is_ruled(base, group.span, group.members, rulings, group.wording())
}

// Gives each conflict the wording that its ruling decides on, if it has one.
pub fn settle(base: [Char], take gathered: List<Group>, docket: Docket) -> List<Group> {
  proved require every group in gathered { lie_within(base, group.span, group.members) }

  claim result.size == (old gathered).size
  claim every i, group in result {
    is_after_rulings(base, (old gathered)[i], docket.rulings, group)
  }

  for edit group in gathered {
    if group.outcome is :conflict
        and docket.only_on(group.members) is some(ruling)
        and wording_of(base, group.span, ruling) is some(wording) {
      group.outcome = :ruled(wording)
    }
  }

  gathered
}

// Returns what the ruling puts in its conflict's span, or none if it's undecided or a clash.
pub fn wording_of(base: [Char], span: Span, ruling: Ruling) -> List<Char>? {
  proved require lie_within(base, span, ruling.marks.map(mark => mark.suggestion))

  if not ruling.is_decided() { return none }

  accepted = ruling.accepted()
  if ruling.wording is some(wording) {
    return if accepted.is_empty() { wording.char_list() } else { none }
  }

  merge_within(base, span, accepted)
}

// Returns how the span reads if these are the only suggestions, or none if any of them conflict.
pub fn merge_within(base: [Char], span: Span, accepted: [Suggestion]) -> List<Char>? {
  proved require lie_within(base, span, accepted)

  claim runs.gather(base, accepted) returns _

  spec alone = runs.gather(base, accepted)
  claim (result is not none) == every group in alone { group.outcome is :applied(_) }
  claim if result is some(wording) {
    with_wording(base, span, wording) == groups.text_up_to(base, alone, base.size)
  }

  // They're gathered afresh, since a rejected suggestion may be all that joined two of them, or
  // that kept them from being one fix.
  gathered = runs.gather(base, accepted)
  prove every group in gathered { span.start <= group.span.start <= group.span.end <= span.end }
  prove every i in 1..gathered.size { gathered[i - 1].span.end <= gathered[i].span.start }
  var written = List<Char>(), base_at = span.start
  for at, group in gathered {
    invariant base_at == (gathered[..at].last()?.span.end else span.start)
    invariant every i in 0..at { gathered[i].outcome is :applied(_) }
    invariant every end in base_at..=base.size {
      base[..span.start] + written + base[base_at..end]
        == groups.text_up_to(base, gathered[..at], end)
    }

    :applied(wording) = group.outcome else return none
    written.extend(base[base_at..group.span.start])
    written.extend(wording)
    base_at = group.span.end
  }

  written.extend(base[base_at..span.end])
  written
}

spec fn has_passage(passages: [Passage], verdict: Verdict, listed: [Suggestion]) -> Bool {
  any it in passages {
    it.verdict_before_lead() == verdict and it.suggestions == listed
  }
}

// Why one of the rulings is refused, given the passages that they all led to.
pub spec fn flaw_among(passages: [Passage], rulings: [Ruling], ruling: Ruling) -> RulingFlaw? {
  listed = ruling.marks.map(mark => mark.suggestion)
  has_settled = has_passage(passages, :settled, listed)
  if ruling.wording is none and ruling.suggestions_with(none).size > 0 { return none }
  if not (has_settled or has_passage(passages, :conflict, listed)) { return :stale }
  if rulings.count(other => other.belongs_to(listed)) > 1 { return :repeated }
  if has_settled { none } else { :clash }
}

pub spec fn refusals_among(passages: [Passage], rulings: [Ruling]) -> [RefusedRuling] {
  rulings.filter_map(it => refusal_among(passages, rulings, it))
}

spec fn refusal_among(passages: [Passage], rulings: [Ruling], ruling: Ruling) -> RefusedRuling? {
  RefusedRuling { in_base: ruling.span(), flaw: try flaw_among(passages, rulings, ruling) }
}

// Returns the decided rulings that settled none of the passages.
pub fn find_refused(passages: [Passage], rulings: [Ruling], docket: Docket) -> List<RefusedRuling> {
  proved require docket.rulings == rulings

  claim result == refusals_among(passages, rulings)

  if rulings.is_empty() { return [] }

  open = suggestions_by_passage(passages, :conflict)
  settled = suggestions_by_passage(passages, :settled)
  var refused = List<RefusedRuling>()
  for at, ruling in rulings {
    invariant refused == rulings[..at].filter_map(it => refusal_among(passages, rulings, it))

    flaw = flaw_of(ruling, open, settled, docket)
    prove flaw == flaw_among(passages, rulings, ruling) by {
      spec listed = ruling.marks.map(mark => mark.suggestion)
      prove open.has(listed) == has_passage(passages, :conflict, listed)
      prove settled.has(listed) == has_passage(passages, :settled, listed)
      prove ruling.belongs_to(listed) and rulings.count(other => other.belongs_to(listed)) > 0
      prove (only_ruling_on(listed, rulings) is none)
        == (rulings.count(other => other.belongs_to(listed)) > 1)
    }

    if flaw is some(it) {
      refused.push(RefusedRuling { in_base: ruling.span(), flaw: it })
    }
  }

  refused
}

// Returns the suggestions of each passage that the rulings left with this verdict.
fn suggestions_by_passage(passages: [Passage], verdict: Verdict) -> Set<[Suggestion]> {
  claim every listed: List<Suggestion> {
    result.has(listed) == has_passage(passages, verdict, listed)
  }

  Set.of(passages.filter_map(it => {
    if it.verdict_before_lead() == verdict { it.suggestions[..] } else { none }
  }))
}

fn flaw_of(
  ruling: Ruling,
  open: Set<[Suggestion]>,
  settled: Set<[Suggestion]>,
  docket: Docket,
) -> RulingFlaw? {
  if not ruling.is_decided() { return none }

  listed = ruling.suggestions()
  if not (open.has(listed) or settled.has(listed)) { return :stale }
  if docket.only_on(listed) is none { return :repeated }
  if settled.has(listed) { none } else { :clash }
}
