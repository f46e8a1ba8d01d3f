fn outline(base: Str, suggestion: Suggestion) -> (Int, Int, Text)? {
  found = try find(base.char_list(), [suggestion])[0]
  (found.span.start, found.span.end, Text.from_chars(found.wording))
}

test "unchanged characters are trimmed from both ends" {
  expect outline("the red fox", Suggestion.replace("Ann", 0, 11, "the rad fox")) == (5, 6, "a")
}

test "a deletion or an insertion slides to the end of what repeats" {
  expect outline("on the the mat", Suggestion.delete("Ann", 3, 7)) == (7, 11, "")
  expect outline("ha ha!", Suggestion.insert("Ann", 0, "ha ")) == (5, 5, " ha")
}

test "letting a passage stand makes no difference" {
  expect outline("the red fox", Suggestion.replace("Ann", 4, 7, "red")) is none
}

test "two edits of a short text have the same difference exactly if they give the same text" {
  base = each("", "aaaa", "abab", "aabaa", "abba")
  var found = List<(Text, Difference?)>()
  for start in 0..=base.size {
    for end in start..=base.size {
      for text in ["", "a", "b", "aa", "ab", "ba", "aba", "bab"] {
        suggestion = Suggestion.replace("Ann", start, end, text)
        found.push(("{base[..start]}{text}{base[end..]}", find(base.char_list(), [suggestion])[0]))
      }
    }
  }

  for one in found {
    expect (one.0 == base) == (one.1 is none)
    for other in found { expect (one.0 == other.0) == (one.1 == other.1) }
  }
}
