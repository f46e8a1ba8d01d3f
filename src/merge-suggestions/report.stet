// Describes a merge for the command's user.
import json { Json }
import merger { Invalid, Merge, Passage, Settled }
import merger/rulings { Mark, RefusedRuling, Ruling, RulingFlaw }
import merger/suggestions { Span, Suggestion }

// How many characters of the base text are shown on each side of a conflict, to help find it.
const context_length = 20

data Document is Json {
  text: Text,
  applied: List<Passage>,
  conflicts: List<Passage>,
  invalid: List<Invalid>,
  settled: List<Settled>? = none,
  refused_rulings: List<RefusedRuling>? = none,
}

// Returns the merged text and the fate of every suggestion, for another program to read. The
// lists `settled` and `refused_rulings` are left out unless the run `can_settle` conflicts, by a
// lead or by a file of rulings, though that may be empty.
pub fn as_json(merged: Merge, can_settle: Bool) -> Text {
  // Nothing is lost on the way out: a JSON reader gets all of it back.
  claim json.try_decode<Document>(result) is some(read_back)
    and read_back.text == merged.text
    and read_back.applied == merged.applied()
    and read_back.conflicts == merged.conflicts()
    and read_back.invalid == merged.invalid
    and if can_settle {
      read_back.settled == merged.settled and read_back.refused_rulings == merged.refused_rulings
    } else {
      read_back.settled is none and read_back.refused_rulings is none
    }

  document = Document {
    text: merged.text,
    applied: merged.applied(),
    conflicts: merged.conflicts(),
    invalid: merged.invalid,
    settled: if can_settle { merged.settled } else { none },
    refused_rulings: if can_settle { merged.refused_rulings } else { none },
  }

  json.encode(document) + "\n"
}

// Returns a few lines for each open conflict, and one for each invalid suggestion or refused
// ruling. Names and wordings are quoted as in JSON, so that a line break in one can't pass for a
// line of the report.
// allow(slow-guard): it goes through the passages anyway
pub fn refusals(base: Str, merged: Merge) -> List<Text> {
  // The `proved require` makes each caller prove this, but it never runs. A thorough test run
  // passes a damaged base, and needs the plain one to tell that from a bug in this function.
  require lies_within(merged.passages, base.char_count())
  proved require lies_within(merged.passages, base.char_count())

  // Each refused suggestion has its line, under a heading if it's in a conflict, and no other has.
  claim every conflict in merged.conflicts() {
    every suggestion in conflict.suggestions { result.has("  {describe(suggestion)}") }
  }

  claim every invalid in merged.invalid {
    result.has("invalid: {describe(invalid.suggestion)}: {invalid.flaw.message}")
  }

  claim every refused in merged.refused_rulings {
    result.has("refused ruling at {position(refused.in_base)}: {refused.flaw.message}")
  }

  claim result.size
    == merged.conflicts().sum(conflict => 1 + conflict.suggestions.size)
      + merged.invalid.size
      + merged.refused_rulings.size

  characters = base.char_list()
  var lines = List<Text>()
  for conflict in merged.conflicts() {
    lines.push("conflict at {position(conflict.in_base)}: {excerpt(characters, conflict)}")
    for suggestion in conflict.suggestions { lines.push("  {describe(suggestion)}") }
  }

  for invalid in merged.invalid {
    lines.push("invalid: {describe(invalid.suggestion)}: {invalid.flaw.message}")
  }

  for refused in merged.refused_rulings {
    lines.push("refused ruling at {position(refused.in_base)}: {refused.flaw.message}")
  }

  lines
}

// Returns a rulings file for a person to fill in, with each suggestion on its own line.
// allow(slow-guard): it goes through the passages anyway
pub fn worksheet(base: Str, merged: Merge, rulings: [Ruling]) -> Text {
  // This is required twice for the same reason as in `refusals`.
  require lies_within(merged.passages, base.char_count())
  proved require lies_within(merged.passages, base.char_count())
  proved require every passage in merged.passages { passage.suggestions.size > 0 }

  characters = base.char_list()
  var written = List<Text>(), line = 1, counted = 0
  entries = merged.worksheet(rulings)
  for at, entry in entries {
    invariant 0 <= counted and line <= counted + 1
    invariant every later in entries[at..] {
      if later.has_conflict { counted <= later.conflict.in_base.start }
    }

    heading = if entry.has_conflict {
      line += characters[counted..entry.conflict.in_base.start].count(it => it == '\n')
      counted = entry.conflict.in_base.start
      "\"line\": {line}, \"context\": {excerpt(characters, entry.conflict)}"
    } else {
      "\"line\": null, \"context\": {json.quote(RulingFlaw.stale.message)}"
    }

    wording = json.encode(entry.ruling.wording)
    rows = entry.ruling.marks.map(mark => "\n    {row_for(mark)}").join(",")
    written.push("\n  \{{heading}, \"wording\": {wording}, \"suggestions\": [{rows}]}")
  }

  "\{\"rulings\": [{written.join(",")}]}\n"
}

fn row_for(mark: Mark) -> Text {
  it = mark.suggestion
  var row = "\"start\": {it.start}, \"end\": {it.end}"
  row.add(", \"editor\": {json.quote(it.editor)}, \"text\": {json.quote(it.text)}")
  if it.was is some(was) { row.add(", \"was\": {json.quote(was)}") }
  if it.follows is some(follows) { row.add(", \"follows\": {json.quote(follows)}") }
  "\{{row}, \"accept\": {json.encode(mark.accept)}}"
}

fn lies_within(passages: [Passage], base_length: Int) -> Bool {
  passages.all(passage => 0 <= passage.in_base.start <= passage.in_base.end <= base_length)
}

// Shows the passage in brackets, among the words around it.
fn excerpt(base: [Char], passage: Passage) -> Text {
  proved require 0 <= passage.in_base.start <= passage.in_base.end <= base.size

  leading = Text.from_chars(base[..passage.in_base.start].last_items(context_length))
  trailing = Text.from_chars(base[passage.in_base.end..].first_items(context_length))
  json.quote("{leading}[{passage.base_wording}]{trailing}")
}

fn describe(suggestion: Suggestion) -> Text {
  claim result.starts_with(json.quote(suggestion.editor))

  editor = json.quote(suggestion.editor)
  wording = json.quote(suggestion.text)
  place = position(suggestion.span())
  if suggestion.start == suggestion.end { return "{editor} inserts {wording} at {place}" }
  if suggestion.text.is_empty() { return "{editor} deletes {place}" }
  "{editor} replaces {place} with {wording}"
}

fn position(span: Span) -> Text {
  if span.start == span.end { "{span.start}" } else { "{span.start}..{span.end}" }
}
