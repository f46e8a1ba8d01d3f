// Helpers for the tests that run the real main on editors' files and a file of rulings.
import json { Json }
import server/scenarios { write_file }
import ./main

// A suggestion, with its editor, start, end and text.
pub type Edit = (Str, Int, Int, Str)

fn fields_of(it: Edit) -> Text {
  "\"start\": {it.1}, \"end\": {it.2}, \"text\": {json.quote(it.3)}"
}

// Runs the scene with the file `base`, and a file for each editor that has the editor's name.
pub fn with_files(base: Str, edits: [Edit], scene: fn()) {
  scenarios.run(main.main, autostart: false, files: [("base", base.bytes)], () => {
    for editor, own in edits.group_by(it => it.0) {
      listed = own.map(it => "\{{fields_of(it)}}").join(", ")
      write_file(editor, "\{\"editor\": \"{editor}\", \"suggestions\": [{listed}]}")
    }

    scene()
  })
}

// The marks and the wording are JSON.
pub fn entry(edits: [Edit], marks: [Str], wording: Str = "null") -> Text {
  rows = List.filled_by(edits.size, i => {
    "\{\"editor\": \"{edits[i].0}\", {fields_of(edits[i])}, \"accept\": {marks[i]}}"
  })

  "\{\"wording\": {wording}, \"suggestions\": [{rows.join(", ")}]}"
}

pub fn write_rulings(entries: [Text]) {
  write_file("rulings", "\{\"rulings\": [{entries.join(", ")}]}")
}

data Row { accept: Bool? }
data Entry { line: Int?, wording: Text?, suggestions: List<Row> }
data Sheet is Json { rulings: List<Entry> }

// Each entry's line, wording and marks.
pub fn outline(worksheet: Str) -> List<Text> {
  json.decode<Sheet>(worksheet).rulings.map(it => {
    marks = it.suggestions.map(row => row.accept)
    "{json.encode(it.line)} {json.encode(it.wording)} {json.encode(marks)}"
  })
}

pub const dog: [Edit] = [
  ("Ann", 0, 15, "it"),
  ("Bob", 4, 7, "small"),
  ("Cy", 8, 11, "brown"),
  ("Cy", 19, 19, "!"),
]

pub const fox: [Edit] = [
  ("Ann", 0, 3, "A"),
  ("Bob", 0, 3, "One"),
  ("Ann", 10, 10, "sly "),
  ("Bob", 10, 10, "old "),
  ("Dee", 10, 10, "red "),
]
