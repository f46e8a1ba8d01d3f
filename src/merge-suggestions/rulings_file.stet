// Reads the JSON file in which the managing editor keeps the rulings.
import json { Json, RawJson }
import merger/rulings { Mark, Ruling }
import merger/suggestions { Suggestion }

// A suggestion, and its mark.
data Row is Json {
  start: Int,
  end: Int,
  editor: Text,
  text: Text,
  was: Text? = none,
  follows: Text? = none,
  accept: Bool? = none,
}

type Rows = List<Row> where it.size > 0, "can't be empty"

// `line` and `context` only help a person to find the passage, so they may hold anything.
data Entry is Json {
  line: RawJson? = none,
  context: RawJson? = none,
  wording: Text? = none,
  suggestions: Rows,
}

data RulingsFile is Json { rulings: List<Entry> }

// The suggestions aren't checked here, so that the merger can refuse a stale ruling alone.
pub fn parse(contents: [u8]) -> List<Ruling> {
  claim succeeds == (json.decode_strict<RulingsFile>(contents) returns _)
  claim if succeeds {
    json.decode_strict<RulingsFile>(contents) returns written
      and result.size == written.rulings.size
      and every i, entry in written.rulings {
        result[i].wording == entry.wording
          and is_permutation(result[i].marks, entry.suggestions.map(row => mark_in(row)))
      }
  }

  file = json.decode_strict<RulingsFile>(contents)
  file.rulings.map(entry => Ruling.new(entry.suggestions.map(mark_in), entry.wording))
}

fn mark_in(row: Row) -> Mark {
  spec it = result.suggestion
  claim (it.start, it.end, it.editor, it.text) == (row.start, row.end, row.editor, row.text)
  claim it.was == row.was and it.follows == row.follows and result.accept == row.accept

  suggestion = Suggestion {
    start: row.start,
    end: row.end,
    editor: row.editor,
    text: row.text,
    was: row.was,
    follows: row.follows,
  }

  Mark { suggestion, accept: row.accept }
}
