// What the managing editor decides about a conflict, and why a decision may be refused.

pub module

import ./suggestions { Span, Suggestion }

// One of a conflict's suggestions, and whether it's accepted. That's none until it's decided.
pub data Mark { suggestion: Suggestion, accept: Bool? = none }

pub type Marks = List<Mark> where it.size > 0

// A decision on the conflict that has exactly the suggestions of its marks. It names no position of
// its own, so it can't outlive those suggestions or be replayed on others.
pub type Ruling {
  pub readonly marks: Marks,
  pub readonly wording: Text?,  // Replaces the whole passage, and rejects all its suggestions.
}

pub Ruling is Equal

// The marks are sorted as a passage's suggestions are, so their order here makes no difference.
pub fn Ruling.new(take marks: Marks, take wording: Text? = none) -> Ruling {
  marks.sort_by(mark => (mark.suggestion.sort_key(), mark.accept == true, mark.accept == false))
  Ruling { marks, wording }
}

pub fn Ruling.suggestions(self) -> List<Suggestion> { @marks.map(mark => mark.suggestion) }

pub fn Ruling.accepted(self) -> List<Suggestion> {
  @marks.filter(mark => mark.accept == true).map(mark => mark.suggestion)
}

// The suggestions that are rejected if the ruling settles its conflict. Beside a wording, they
// needn't be marked.
pub fn Ruling.rejected(self) -> List<Suggestion> {
  @marks.filter(mark => mark.accept != true).map(mark => mark.suggestion)
}

// An undecided ruling settles nothing, and is never refused.
pub fn Ruling.is_decided(self) -> Bool {
  @wording is not none or @marks.all(mark => mark.accept is not none)
}

// From the earliest start to the latest end.
pub fn Ruling.span(self) -> Span {
  var end = @marks[0].suggestion.end
  for mark in @marks { end = max(end, mark.suggestion.end) }
  Span { start: @marks[0].suggestion.start, end }
}

// Why a decided ruling is refused. It's the first of these that applies.
pub table RulingFlaw | message: Str {
  stale              | "no conflict has just these suggestions"
  repeated           | "another ruling is on the same conflict"
  clash              | "what it accepts still conflicts"
}

pub data RefusedRuling { in_base: Span, flaw: RulingFlaw }
