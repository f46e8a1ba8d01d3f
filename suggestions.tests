// Checks both ways round, since it mustn't matter which span is asked.
fn expect_overlap(a: (Int, Int), b: (Int, Int), expected: Bool) {
  first = Span { start: a.0, end: a.1 }
  second = Span { start: b.0, end: b.1 }
  expect first.overlaps(second) == expected
  expect second.overlaps(first) == expected
}

test "passages overlap when they share a character" {
  expect_overlap((2, 5), each((4, 8), (3, 4), (2, 5), (2, 3), (0, 9)), true)
}

test "passages that touch or are apart don't overlap" {
  expect_overlap((2, 5), each((5, 8), (0, 2), (6, 8)), false)
}

test "a spot overlaps a passage only strictly inside it" {
  at = each(0..8)
  expect_overlap((2, 5), (at, at), at == 3 or at == 4)
}

test "a spot overlaps no other spot" {
  at = each(0..5)
  expect_overlap((2, 2), (at, at), at == 2)
}

const hello: List<Char> = "héllo".char_list()

test "a suggestion may reach both ends of the text" {
  expect Suggestion.delete("Ann", 0, 5).flaw(hello) is none
  expect Suggestion.insert("Ann", each(0, 5), "x").flaw(hello) is none
  expect Suggestion.insert("Ann", 0, "x").flaw([]) is none
}

test "each flaw is named" {
  expect Suggestion.replace("Ann", 3, 2, "x").flaw(hello) == :backwards
  expect Suggestion.insert("Ann", each(-1, 6), "x").flaw(hello) == :outside_text
  expect Suggestion.delete("Ann", Int.min_value(), Int.max_value()).flaw(hello) == :outside_text
  expect Suggestion.insert("Ann", 2, "").flaw(hello) == :empty
}

test "`was` has to be exactly the words that are replaced" {
  was = each("él", "", "é", "éll", "hé", "el", "e\u{301}l")
  flaw = Suggestion { ..Suggestion.delete("Ann", 1, 3), was }.flaw(hello)
  expect flaw == if was == "él" { none } else { :wrong_words }
}

test "`follows` has to end exactly where the suggestion starts" {
  follows = each("", "é", "hé", "h", "él", " hé")
  flaw = Suggestion { ..Suggestion.insert("Ann", 2, "x"), was: "", follows }.flaw(hello)
  expect flaw == if "hé".ends_with(follows) { none } else { :wrong_words }
}

test "the other flaws come before a wrong quote" {
  flawed = each(
    Suggestion.replace("Ann", 3, 2, "x"),
    Suggestion.delete("Ann", 4, 6),
    Suggestion.insert("Ann", 2, ""),
  )

  expect Suggestion { ..flawed, was: "?", follows: "?" }.flaw(hello) == flawed.flaw(hello)
}
