// What the managing editor decides about a conflict, and why a decision may be refused.

pub module

import ./suggestions { Span, Suggestion, is_in_standard_order }

// One of a conflict's suggestions, and whether it's accepted. That's none until it's decided.
pub data Mark { suggestion: Suggestion, accept: Bool? = none }

type MarkKey = ((Int, Int, Str, Str, (Bool, Str), (Bool, Str)), Bool, Bool)

fn Mark.sort_key(self) -> MarkKey { (@suggestion.sort_key(), @accept == true, @accept == false) }

pub type Marks = List<Mark> where it.size > 0

// A decision on the conflict that has exactly the suggestions of its marks. If that conflict gains
// or loses one, the ruling is stale, so it never decides what its author didn't see.
pub type Ruling {
  pub readonly marks: Marks,
  pub readonly wording: Text?,  // Replaces the whole passage, and rejects all its suggestions.
}
  claim is_in_standard_order(@marks.map(mark => mark.suggestion))

pub Ruling is Equal

// The marks are sorted as a passage's suggestions are, so their order here makes no difference.
pub fn Ruling.new(take marks: Marks, take wording: Text? = none) -> Ruling {
  claim is_permutation(result.marks, old marks) and result.wording == old wording

  Ruling { marks: in_standard_order(marks), wording }
}

fn in_standard_order(take marks: List<Mark>) -> List<Mark> {
  marks.sort_by(mark => mark.sort_key())
  marks
}

proof fn sorting_forgets_order(one: List<Mark>, other: List<Mark>) {
  require is_permutation(one, other)

  claim identical(in_standard_order(one), in_standard_order(other))

  prove every a in one {
    every b in one {
      if a.sort_key() == b.sort_key() { identical(a, b) }
    }
  }

  permutation_sorted(
    in_standard_order(one),
    in_standard_order(other),
    (a, b) => a.sort_key() < b.sort_key(),
  )
}

pub proof fn order_of_marks_is_ignored(one: Marks, other: Marks, wording: Text?) {
  require is_permutation(one, other)

  claim Ruling.new(one, wording) == Ruling.new(other, wording)

  sorting_forgets_order(one, other)
}

// The suggestions whose `accept` is this.
pub spec fn Ruling.suggestions_with(self, accept: Bool?) -> [Suggestion] {
  @marks.filter(mark => mark.accept == accept).map(mark => mark.suggestion)
}

// The old name of `suggestions_with`, which callers' claims may still use.
pub spec fn Ruling.marked(self, accept: Bool?) -> [Suggestion] { @suggestions_with(accept) }

// True if the ruling has exactly these suggestions, which have to be in a passage's order.
pub spec fn Ruling.belongs_to(self, suggestions: [Suggestion]) -> Bool {
  @marks.map(mark => mark.suggestion) == suggestions
}

// The ruling that belongs to the conflict with these suggestions, if there's just one.
pub spec fn only_ruling_on(suggestions: [Suggestion], rulings: [Ruling]) -> Ruling? {
  found = rulings.filter(ruling => ruling.belongs_to(suggestions))
  if found.size == 1 { found[0] } else { none }
}

// True if a marked ruling lists any of these suggestions, whatever else it lists.
pub spec fn has_marked_ruling_about(suggestions: [Suggestion], rulings: [Ruling]) -> Bool {
  any ruling in rulings {
    ruling.is_marked() and any mark in ruling.marks { suggestions.has(mark.suggestion) }
  }
}

pub fn Ruling.suggestions(self) -> List<Suggestion> { @marks.map(mark => mark.suggestion) }

pub fn Ruling.accepted(self) -> List<Suggestion> {
  claim result == @suggestions_with(true) and is_in_standard_order(result)

  @marks.filter(mark => mark.accept == true).map(mark => mark.suggestion)
}

// The suggestions that are rejected if the ruling settles its conflict. Beside a wording, they
// needn't be marked.
pub fn Ruling.rejected(self) -> List<Suggestion> {
  claim is_permutation(@suggestions_with(true) + result, @marks.map(mark => mark.suggestion))

  @marks.filter(mark => mark.accept != true).map(mark => mark.suggestion)
}

// An undecided ruling settles nothing, and is never refused.
pub fn Ruling.is_decided(self) -> Bool {
  claim result == (@wording is not none or @suggestions_with(none).is_empty())

  @wording is not none or @marks.all(mark => mark.accept is not none)
}

// True if the ruling has a wording or any mark, though it may still be undecided.
pub fn Ruling.is_marked(self) -> Bool {
  claim result
    == (@wording is not none
      or @suggestions_with(true).size > 0
      or @suggestions_with(false).size > 0)

  @wording is not none or @marks.any(mark => mark.accept is not none)
}

// Returns the rulings that are marked, in an order that doesn't depend on the one given.
internal fn marked_among(rulings: [Ruling]) -> List<Ruling> {
  claim is_permutation(result, rulings.filter(it => it.is_marked()))
  claim every it in result { it.is_marked() }

  var marked = rulings.filter(it => it.is_marked())
  marked.sort_by(it => it.sort_key())
  marked
}

// This has every field, so different rulings never tie.
fn Ruling.sort_key(self) -> (List<MarkKey>, Bool, Str) {
  (@marks.map(mark => mark.sort_key()), @wording is none, @wording else "")
}

// From the earliest start to the latest end.
pub fn Ruling.span(self) -> Span {
  claim result.start == @marks.map(mark => mark.suggestion.start).min()
  claim result.end == @marks.map(mark => mark.suggestion.end).max()

  var end = @marks[0].suggestion.end
  for at, mark in @marks {
    invariant every done in @marks[..at] { done.suggestion.end <= end }

    end = max(end, mark.suggestion.end)
  }

  Span { start: @marks[0].suggestion.start, end }
}

// Why a decided ruling is refused. It's the first of these that applies.
pub table RulingFlaw | message: Str {
  stale              | "no conflict has just these suggestions"
  repeated           | "another ruling is on the same conflict"
  clash              | "what it accepts still conflicts"
}

pub data RefusedRuling { in_base: Span, flaw: RulingFlaw }
