// Reads the JSON file in which the managing editor keeps the rulings.
import json { Json, RawJson }
import merger/rulings { Mark, Ruling }
import merger/suggestions { Suggestion }

// A suggestion, and its mark.
data Row is Json {
  start: Int,
  end: Int,
  editor: Text,
  text: Text,
  was: Text? = none,
  follows: Text? = none,
  accept: Bool? = none,
}

type Rows = List<Row> where it.size > 0, "can't be empty"

// `line` and `context` only help a person to find the passage, so they may hold anything.
data Entry is Json {
  line: RawJson? = none,
  context: RawJson? = none,
  wording: Text? = none,
  suggestions: Rows,
}

data RulingsFile is Json { rulings: List<Entry> }

// The suggestions aren't checked here, so that the merger can refuse a stale ruling alone.
pub fn parse(contents: [u8]) -> List<Ruling> {
  file = json.decode_strict<RulingsFile>(contents)
  file.rulings.map(entry => Ruling.new(entry.suggestions.map(mark_in), entry.wording))
}

fn mark_in(row: Row) -> Mark {
  suggestion = Suggestion {
    start: row.start,
    end: row.end,
    editor: row.editor,
    text: row.text,
    was: row.was,
    follows: row.follows,
  }

  Mark { suggestion, accept: row.accept }
}
