fn fixes_in(base: Str, valid: [Suggestion]) -> List<Int?> { find(base.char_list(), valid) }

test "suggestions that give the same text are one fix, even if they lie apart" {
  valid = [
    Suggestion.delete("Ann", 0, 1),
    Suggestion.replace("Bob", 1, 2, "x"),
    Suggestion.delete("Cy", 3, 4),
  ]

  expect fixes_in("aaaa", valid) == [2, none, 2]
}

test "a fix needs two spans, and has to change the text" {
  other = each(Suggestion.delete("Bob", 0, 1), Suggestion.delete("Bob", 2, 3))
  expect fixes_in("aba", [Suggestion.delete("Ann", 0, 1), other]) == [none, none]

  stands = [Suggestion.replace("Ann", 0, 1, "a"), Suggestion.replace("Bob", 1, 2, "b")]
  expect fixes_in("aba", stands) == [none, none]
}

test "an editor with two of the spans undoes the whole fix, but one who repeats a span doesn't" {
  others = [Suggestion.delete("Bob", 2, 3), Suggestion.delete("Cy", 3, 4)]
  first = Suggestion.delete("Ann", 0, 1)
  expect fixes_in("aaaa", [first, first][..] + others) == [3, 3, 3, 3]
  expect fixes_in("aaaa", [first, Suggestion.delete("Ann", 1, 2)][..] + others)
    .all(it => it is none)
}
