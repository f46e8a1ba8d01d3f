// Finds the conflict that each ruling belongs to, and settles it or refuses the ruling.
import ./groups { Group }
import ../merger { Passage }
import ../rulings { RefusedRuling, Ruling, RulingFlaw }
import ../suggestions { Span, Suggestion }

// The rulings, looked up by the suggestions that they list.
pub type Docket { by_suggestions: Map<List<Suggestion>, List<Ruling>> }

pub fn Docket.new(rulings: [Ruling]) -> Docket {
  Docket { by_suggestions: rulings.group_by(ruling => ruling.suggestions()) }
}

// Returns the ruling that belongs to the conflict with these members, if there's just one.
pub fn Docket.only_on(self, members: [Suggestion]) -> read Ruling? {
  found = try @by_suggestions.get(members)
  if found.size == 1 { found[0] } else { none }
}

// Gives each conflict the wording that its ruling decides on, if it has one.
pub fn settle(base: [Char], edit gathered: List<Group>, docket: Docket) {
  for edit group in gathered {
    if group.wording is none and docket.only_on(group.members) is some(ruling) {
      group.wording = wording_of(base, group.span, ruling)
      group.is_settled = group.wording is not none
    }
  }
}

// Returns what the ruling puts in its conflict's span, or none if it's undecided or a clash.
fn wording_of(base: [Char], span: Span, ruling: Ruling) -> List<Char>? {
  if not ruling.is_decided() { return none }

  accepted = ruling.accepted()
  if ruling.wording is some(wording) {
    return if accepted.is_empty() { wording.char_list() } else { none }
  }

  // They're gathered afresh, since a rejected suggestion may be all that joined two of them, or
  // that kept them from being one fix.
  var written = List<Char>(), base_at = span.start
  for group in groups.gather(base, accepted) {
    written.extend(base[base_at..group.span.start])
    written.extend(try group.wording)
    base_at = group.span.end
  }

  written.extend(base[base_at..span.end])
  written
}

// Returns the decided rulings that settled none of the passages, sorted by span and then by flaw.
pub fn find_refused(passages: [Passage], rulings: [Ruling], docket: Docket) -> List<RefusedRuling> {
  if rulings.is_empty() { return [] }

  var is_settled = Map<[Suggestion], Bool>()
  for passage in passages {
    if passage.verdict != :applied {
      is_settled[passage.suggestions] = passage.verdict == :settled
    }
  }

  var refused = rulings.filter_map(ruling => {
    RefusedRuling { in_base: ruling.span(), flaw: try flaw_of(ruling, is_settled, docket) }
  })

  refused.sort_by(it => (it.in_base.start, it.in_base.end, Int(it.flaw)))
  refused
}

// `is_settled` has every conflict, by its suggestions.
fn flaw_of(ruling: Ruling, is_settled: Map<[Suggestion], Bool>, docket: Docket) -> RulingFlaw? {
  if not ruling.is_decided() { return none }

  listed = ruling.suggestions()
  has_settled = is_settled.get(listed) else return :stale
  if docket.only_on(listed) is none { return :repeated }
  if has_settled { none } else { :clash }
}
