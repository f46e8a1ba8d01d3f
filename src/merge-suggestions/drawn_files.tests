// Runs the real main on drawn files, and compares all that it prints with the model's outcome.
import json { Json }
import merger/suggestions { Suggestion }
import server/scenarios { CommandResult, run_command }
import ../merge_model { Outcome }
import ./main

// It's shorter than the context that a conflict shows, so each heading quotes all of it.
const base = "aé\"🐺\nfg"

table Wording | text: Str {
  nothing     | ""
  letter      | "a"
  awkward     | "🦊\\\n"
}

// Two of the files name the same editor.
table File | editor: Str {
  first    | "Ann"
  second   | "Bob \"B\"\n"
  third    | "Ann"
}

type Start = Int where -1 <= it <= 8
type Length = Int where -1 <= it <= 4
data Drawn { file: File, start: Start, length: Length, wording: Wording }
type FewDrawn = List<Drawn> where it.size <= 5

fn Drawn.suggestion(self) -> Suggestion {
  Suggestion { start: @start, end: @start + @length, editor: @file.editor, text: @wording.text }
}

fn contents_of(file: File, drawn: [Drawn]) -> Text {
  entries = drawn.filter(it => it.file == file).map(it => {
    text = json.quote(it.wording.text)
    "\{\"start\": {it.start}, \"end\": {it.start + it.length}, \"text\": {text}}"
  })

  "\{\"editor\": {json.quote(file.editor)}, \"suggestions\": [{entries.join(", ")}]}"
}

fn place(start: Int, end: Int) -> Text {
  if start == end { "{start}" } else { "{start}..{end}" }
}

fn in_words(it: Suggestion) -> Text {
  (editor, at, text) = (json.quote(it.editor), place(it.start, it.end), json.quote(it.text))
  match (it.start == it.end, it.text == "") {
    (true, _) => "{editor} inserts {text} at {at}"
    (false, true) => "{editor} deletes {at}"
    (false, false) => "{editor} replaces {at} with {text}"
  }
}

fn heading(chain: [Suggestion]) -> Text {
  start = chain[0].start
  end = chain.map(it => it.end).max() else panic("a chain isn't empty")
  var marked = base.char_list()
  marked.insert(end, ']')
  marked.insert(start, '[')
  "conflict at {place(start, end)}: {json.quote(Text.from_chars(marked))}"
}

fn reason(invalid: Suggestion) -> Str {
  if invalid.end < invalid.start { return "it ends before it starts" }
  if invalid.start < 0 or invalid.end > base.char_count() {
    return "it reaches outside the base text"
  }

  "it neither removes nor adds anything"
}

fn refusals_in(outcome: Outcome) -> Text {
  var lines = ""
  for chain in outcome.conflicts {
    lines.add("{heading(chain)}\n")
    for suggestion in chain { lines.add("  {in_words(suggestion)}\n") }
  }

  for it in outcome.invalid { lines.add("invalid: {in_words(it)}: {reason(it)}\n") }
  lines
}

// The parts of the JSON report that the model knows.
data Listed { suggestions: List<Suggestion> }
data Refused { suggestion: Suggestion }

data Report is Json {
  text: Text,
  applied: List<Listed>,
  conflicts: List<Listed>,
  invalid: List<Refused>,
}

fn outcome_in(output: Str) -> Outcome {
  report = json.decode<Report>(output)
  Outcome {
    text: report.text,
    applied: report.applied.map(it => it.suggestions),
    conflicts: report.conflicts.map(it => it.suggestions),
    invalid: report.invalid.map(it => it.suggestion),
  }
}

test "both reports and the exit code are as the model says" (drawn: FewDrawn) with scenarios {
  expected = merge_model.outcome_of(base, drawn.map(it => it.suggestion()))
  exit_code = if expected.conflicts.is_empty() and expected.invalid.is_empty() { 0 } else { 1 }
  scenarios.run(main.main, autostart: false, files: [("base", base.bytes)], () => {
    for file in File.all { scenarios.write_file(file.name, contents_of(file, drawn)) }

    expect run_command("base first second third")
      == CommandResult { exit_code, stdout: expected.text, stderr: refusals_in(expected) }

    as_json = run_command("--json base third second first")
    expect (as_json.exit_code, as_json.stderr) == (exit_code, "")
    expect outcome_in(as_json.stdout) == expected
  })
}
