// Reads the JSON file in which one editor hands in their suggestions.
import json { Json }
import merger/suggestions { Suggestion }

// A conflict has to be able to name its editors.
type EditorName = Text where not it.is_blank(), "can't be blank"

// Only the quotes have a default, or a forgotten "text" would silently become a deletion.
data Entry is Json { start: Int, end: Int, text: Text, was: Text? = none, follows: Text? = none }
data SuggestionFile is Json { editor: EditorName, suggestions: List<Entry> }

// Positions and quotes aren't checked here, so that the merger can refuse a bad one alone.
pub fn parse(contents: [u8]) -> List<Suggestion> {
  claim succeeds == (json.decode_strict<SuggestionFile>(contents) returns _)
  claim if succeeds {
    json.decode_strict<SuggestionFile>(contents) returns written
      and result.size == written.suggestions.size
      and every i, entry in written.suggestions {
        result[i] == Suggestion {
          editor: written.editor,
          start: entry.start,
          end: entry.end,
          text: entry.text,
          was: entry.was,
          follows: entry.follows,
        }
      }
  }

  file = json.decode_strict<SuggestionFile>(contents)
  file.suggestions.map(entry => Suggestion {
    editor: file.editor,
    start: entry.start,
    end: entry.end,
    text: entry.text,
    was: entry.was,
    follows: entry.follows,
  })
}
