// The sample text, and the helpers that the library's tests share.
import ../merger { Merge, merge }
import ../rulings { Mark, Ruling }
import ../suggestions { Suggestion }

pub const fox = "The quick fox"

// These two conflict.
pub const sly = Suggestion.insert("Ann", 10, "sly ")
pub const aged = Suggestion.insert("Bob", 10, "old ")

pub fn expect_clean(merged: Merge, text: Str) {
  expect (merged.text, merged.is_clean()) == (text, true)
}

// A ruling with these suggestions marked each way, and these left without a mark.
pub fn ruling_with(
  accepted: [Suggestion] = [],
  rejected: [Suggestion] = [],
  unmarked: [Suggestion] = [],
  wording: Text? = none,
) -> Ruling {
  marks = accepted.map(it => Mark { suggestion: it, accept: true })
    + rejected.map(it => Mark { suggestion: it, accept: false })
    + unmarked.map(it => Mark { suggestion: it })
  Ruling.new(marks, wording)
}

// The rulings on the worksheet, after merging `fox` with these.
pub fn next_round(listed: [Suggestion], rulings: [Ruling], lead: Str? = none) -> List<Ruling> {
  merge(fox, listed, rulings, lead).worksheet(rulings).map(entry => entry.ruling)
}
