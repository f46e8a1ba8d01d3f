// The kinds of random edit that several files of tests draw.
import ../suggestions { Suggestion }

pub type Editor = ann | bob

// With only two letters, most changes can be made in several places.
pub type Letter = a | b

pub fn spelled(word: [Letter]) -> Text { word.map(letter => Text(letter.name)).join("") }

// Each edit removes a few letters, adds a few, or both, so that many of them are the same change.
type Author = ann | bob | cy | di
type Place = Int where 0 <= it <= 6
type Few = Int where 0 <= it <= 2
type Letters = List<Letter> where it.size <= 2
pub data Tweak { author: Author, start: Place, removed: Few, added: Letters }
pub type FewTweaks = List<Tweak> where it.size <= 5

pub fn Tweak.suggestion(self) -> Suggestion {
  Suggestion.replace(@author.name, @start, @start + @removed, spelled(@added))
}

// A replacement is sent whole, or as a deletion with an insertion at one of its ends.
type Form = whole | insertion_first | deletion_first
type Near = Int where 0 <= it <= 3
pub data Tracked { editor: Editor, start: Near, is_long: Bool, added: Letter, form: Form }
pub type FewTracked = List<Tracked> where it.size <= 3

pub fn Tracked.suggestions(self) -> List<Suggestion> {
  end = @start + if @is_long { 2 } else { 1 }
  cut = Suggestion.delete(@editor.name, @start, end)
  match @form {
    :whole => [Suggestion { ..cut, text: @added.name }]
    :insertion_first => [cut, Suggestion.insert(@editor.name, @start, @added.name)]
    :deletion_first => [cut, Suggestion.insert(@editor.name, end, @added.name)]
  }
}
