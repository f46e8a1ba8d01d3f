import ./src/helpers { expect_clean, ruling_with }

const fox = "The quick brown fox"

test "no suggestions leave the text alone" {
  base = each("", fox)
  expect merge(base, []) == Merge { text: base, passages: [], invalid: [] }
}

test "separate edits are shifted into place" {
  merged = merge(fox, [
    Suggestion.insert("Cy", 19, "!"),
    Suggestion.replace("Ann", 4, 9, "sluggish"),
    Suggestion.delete("Bob", 10, 16),
  ])

  expect merged.text == "The sluggish fox!"
  expect merged.applied().map(passage => (passage.in_merged.start, passage.in_merged.end))
    == [(4, 12), (13, 13), (16, 17)]
}

test "overlapping deletions merge" {
  expect_clean(
    merge(fox, [Suggestion.delete("Ann", 4, 12), Suggestion.delete("Bob", 10, 16)]),
    "The fox",
  )
}

test "the same insertion from two editors is written once" {
  both = [Suggestion.insert("Ann", 9, ","), Suggestion.insert("Bob", 9, ",")]
  expect_clean(merge(fox, both), "The quick, brown fox")
  expect merge(fox, both).applied().map(passage => passage.suggestions.size) == [2]
}

test "replacements with the same wording merge only if they have the same span" {
  wide = Suggestion.replace("Ann", 4, 15, "red")
  expect_clean(merge(fox, [wide, Suggestion.replace("Bob", 4, 15, "red")]), "The red fox")

  both = [wide, Suggestion.replace("Bob", 10, 15, "red")]
  expect merge(fox, both).text == fox
  expect merge(fox, both).conflicts().map(passage => passage.suggestions) == [both]
}

test "different insertions at one spot are refused, and other edits go ahead" {
  sly = Suggestion.insert("Ann", 16, "sly ")
  old_fox = Suggestion.insert("Bob", 16, "old ")
  merged = merge(fox, [old_fox, Suggestion.replace("Bob", 0, 3, "A"), sly])
  expect merged.text == "A quick brown fox"
  expect not merged.is_clean()
  expect merged.conflicts() == [
    Passage {
      verdict: :conflict,
      in_base: Span { start: 16, end: 16 },
      in_merged: Span { start: 14, end: 14 },
      base_wording: "",
      suggestions: [sly, old_fox],
    },
  ]
}

test "new wording that overlaps a deletion is refused" {
  other = each(
    Suggestion.insert("Ann", 6, "x"),
    Suggestion.replace("Ann", 4, 9, "slow"),
    Suggestion.replace("Ann", 5, 7, "x"),
    Suggestion.replace("Ann", 8, 12, "x"),
    Suggestion.replace("Ann", 0, 19, "x"),
  )

  merged = merge(fox, [Suggestion.delete("Bob", 4, 9), other])
  expect merged.text == fox
  expect merged.conflicts().map(passage => passage.editors()) == [["Ann", "Bob"]]
}

test "a conflict takes in the whole chain of overlaps" {
  merged = merge(fox, [
    Suggestion.delete("Bob", 4, 12),
    Suggestion.delete("Ann", 10, 15),
    Suggestion.insert("Bob", 14, "x"),
  ])

  expect merged.text == fox
  expect merged.conflicts().map(passage => passage.base_wording) == ["quick brown"]
  expect merged.conflicts()[0].editors() == ["Ann", "Bob"]
}

test "edits that merely touch are applied in the order of the base text" {
  touching = [
    Suggestion.insert("Ann", 2, ">"),
    Suggestion.replace("Bob", 2, 3, "C"),
    Suggestion.delete("Cy", 1, 2),
    Suggestion.insert("Di", 1, "<"),
  ]

  expect_clean(merge("abcd", touching), "a<>Cd")
}

test "positions count code points" {
  edits = [Suggestion.replace("Ann", 2, 3, "🐺"), Suggestion.insert("Bob", 4, "é")]
  expect_clean(merge("é 🦊 x", edits), "é 🐺 éx")
  expect merge("é", [Suggestion.delete("Ann", 0, 2)]).invalid[0].flaw == :outside_text
}

test "a byte-order mark and a combining accent are one position each, and CR LF is two" {
  edits = [Suggestion.replace("Ann", 1, 2, "a"), Suggestion.replace("Bob", 5, 6, "y")]
  expect_clean(merge("\u{feff}e\u{301}\r\nx", edits), "\u{feff}a\u{301}\r\ny")
}

test "wordings that only look alike are different" {
  both = [Suggestion.insert("Ann", 0, "\u{e9}"), Suggestion.insert("Bob", 0, "e\u{301}")]
  expect merge(fox, both).conflicts().map(passage => passage.suggestions) == [both]
}

test "one editor's suggestions can conflict with each other" {
  both = [Suggestion.replace("Ann", 4, 9, "slow"), Suggestion.delete("Ann", 8, 10)]
  merged = merge(fox, both)
  expect merged.text == fox
  expect merged.conflicts().map(passage => passage.suggestions) == [both]
  expect merged.conflicts()[0].editors() == ["Ann"]
}

test "replacing a passage with its own words lets it stand" {
  stand = Suggestion.replace("Ann", 4, 9, "quick")
  expect_clean(merge(fox, [stand]), fox)
  expect_clean(merge(fox, [stand, Suggestion.replace("Bob", 4, 9, "quick")]), fox)
  expect_clean(merge(fox, [stand, Suggestion.insert("Bob", 9, "er")]), "The quicker brown fox")
}

test "letting a passage stand conflicts with any overlapping change" {
  change = each(
    Suggestion.replace("Bob", 4, 9, "slow"),
    Suggestion.delete("Bob", 8, 10),
    Suggestion.insert("Bob", 6, "x"),
    // These ask for the very words that Ann does, but in place of other text.
    Suggestion.replace("Bob", 0, 15, "quick"),
    Suggestion.replace("Bob", 5, 7, "quick"),
    Suggestion.insert("Bob", 6, "quick"),
  )

  merged = merge(fox, [Suggestion.replace("Ann", 4, 9, "quick"), change])
  expect merged.text == fox
  expect merged.conflicts().map(passage => passage.editors()) == [["Ann", "Bob"]]
}

test "two editors who let overlapping passages stand don't change the text" {
  both = [Suggestion.replace("Ann", 0, 5, "ha ha"), Suggestion.replace("Bob", 3, 8, "ha ha")]
  merged = merge("ha ha ha", both)
  expect merged.text == "ha ha ha"
  expect merged.applied().map(passage => passage.suggestions) == [both]
}

test "overlapping passages that are all let stand are applied, until one is changed" {
  base = "the big dog"
  stands = [Suggestion.replace("Ann", 4, 7, "big"), Suggestion.replace("Bob", 0, 11, base)]
  expect_clean(merge(base, stands), base)
  expect outline(merge(base, stands)) == ["applied 0..11 at 0..11: Ann, Bob"]

  contested = merge(base, stands + [Suggestion.replace("Cy", 8, 11, "cat")])
  expect contested.text == base
  expect outline(contested) == ["conflict 0..11 at 0..11: Ann, Bob, Cy"]
}

test "an invalid suggestion is refused alone" {
  too_long = Suggestion.replace("Ann", 0, 20, "x")
  merged = merge(fox, [too_long, Suggestion.delete("Ann", 3, 9)])
  expect merged.text == "The brown fox"
  expect merged.invalid == [Invalid { suggestion: too_long, flaw: :outside_text }]
  expect not merged.is_clean()
}

test "suggestions that differ only in their quotes agree, and are listed in one order" {
  plain = Suggestion.insert("Ann", 9, ",")
  quoting = [plain, Suggestion { ..plain, follows: "" }, Suggestion { ..plain, was: "" }]
  expect_clean(merge(fox, quoting), "The quick, brown fox")
  expect merge(fox, quoting.reversed()) == merge(fox, quoting)
}

// Each passage's verdict, its start and end in the base and in the merged text, and its editors.
fn outline(merged: Merge) -> List<Text> {
  merged.passages.map(it => {
    places = "{it.in_base.start}..{it.in_base.end} at {it.in_merged.start}..{it.in_merged.end}"
    "{it.verdict.name} {places}: {it.editors().join(", ")}"
  })
}

test "the same wording over different passages is a conflict" {
  merged = merge("the red fox ran", [
    Suggestion.replace("Ann", 4, 11, "dog"),
    Suggestion.replace("Bob", 8, 15, "dog"),
    Suggestion.replace("Cy", 0, 3, "a"),
  ])

  expect merged.text == "a red fox ran"
  expect outline(merged) == ["applied 0..3 at 0..1: Cy", "conflict 4..15 at 2..13: Ann, Bob"]
}

const mat = "on the the mat"

test "a word that two editors each delete once, in different places, is deleted once" {
  (bob, passage) = each(((7, 11), "3..11 at 3..7"), ((6, 10), "3..10 at 3..6"))
  edits = [
    Suggestion.delete("Ann", 3, 7),
    Suggestion.delete("Bob", bob.0, bob.1),
    Suggestion.replace("Cy", 11, 14, "rug"),
  ]

  expect_clean(merge(mat, edits), "on the rug")
  expect outline(merge(mat, edits))
    == ["applied {passage}: Ann, Bob", "applied 11..14 at 7..10: Cy"]
}

test "a missing letter is added once, however each editor goes about it" {
  base = "a commitee"
  letters = [Suggestion.insert("Ann", 7, "t"), Suggestion.insert("Bob", 8, "t")]
  expect_clean(merge(base, letters), "a committee")
  expect outline(merge(base, letters)) == ["applied 7..8 at 7..9: Ann, Bob"]

  with_word = letters[..] + [Suggestion.replace("Cy", 2, 10, "committee")]
  expect_clean(merge(base, with_word), "a committee")
  expect outline(merge(base, with_word)) == ["applied 2..10 at 2..11: Ann, Bob, Cy"]
}

test "overlapping replacements that give the same text are made once" {
  both = [Suggestion.replace("Ann", 0, 9, "very"), Suggestion.replace("Bob", 5, 14, "very")]
  expect_clean(merge("very very very good", both), "very very good")
}

test "an edit inside the passage of a fix conflicts with all of it" {
  merged = merge(mat, [
    Suggestion.delete("Ann", 3, 7),
    Suggestion.delete("Bob", 7, 11),
    Suggestion.insert("Cy", 7, "old "),
  ])

  expect merged.text == mat
  expect outline(merged) == ["conflict 3..11 at 3..11: Ann, Bob, Cy"]
}

test "an editor who makes the same change in two places means both" {
  base = "very very good"
  edits = [
    Suggestion.delete("Ann", 0, 5),
    Suggestion.delete("Ann", 5, 10),
    Suggestion.delete("Bob", 5, 10),
  ]
  expect_clean(merge(base, edits), "good")
  expect outline(merge(base, edits))
    == ["applied 0..5 at 0..0: Ann", "applied 5..10 at 0..0: Ann, Bob"]
}

test "an insertion at the edge of a fix conflicts only if the fix inserts there too" {
  at = each(7, 8)
  letters = [Suggestion.insert("Ann", 7, "t"), Suggestion.insert("Bob", 8, "t")]
  merged = merge("a commitee", letters[..] + [Suggestion.insert(each("Al", "Cy"), at, "-")])
  expect merged.text == "a commitee"
  expect merged.conflicts().map(passage => passage.suggestions.size) == [3]

  edges = [
    Suggestion.delete("Ann", 3, 7),
    Suggestion.delete("Bob", 7, 11),
    Suggestion.insert("Cy", 3, "<"),
    Suggestion.insert("Cy", 11, ">"),
  ]

  expect_clean(merge(mat, edges), "on <the >mat")
}

test "a deletion in the passage of a fix conflicts with it, and so does another fix" {
  fix = [Suggestion.delete("Ann", 0, 1), Suggestion.delete("Bob", 4, 5)]
  expect outline(merge("aaaaaaa", fix[..] + [Suggestion.delete("Cy", 2, 4)]))
    == ["conflict 0..5 at 0..5: Ann, Bob, Cy"]

  other_fix = [Suggestion.insert("Cy", 2, "a"), Suggestion.insert("Di", 7, "a")]
  expect outline(merge("aaaaaaa", fix[..] + other_fix))
    == ["conflict 0..7 at 0..7: Ann, Bob, Cy, Di"]
}

test "a misquoted suggestion neither joins a fix nor undoes one" {
  misquoted = Suggestion { ..Suggestion.delete(each("Ann", "Cy"), 2, 6), was: "the " }
  merged = merge(mat, [Suggestion.delete("Ann", 3, 7), Suggestion.delete("Bob", 7, 11), misquoted])
  expect merged.text == "on the mat"
  expect outline(merged) == ["applied 3..11 at 3..7: Ann, Bob"]
}

test "a fix that's bundled with another change isn't recognized, as the README says" {
  bundled = Suggestion.replace("Bob", 7, 14, "rug")
  expect_clean(merge(mat, [Suggestion.delete("Ann", 3, 7), bundled]), "on rug")
}

const very = "The very quick brown fox"

fn cuts(by_ann: (Int, Int), by_bob: (Int, Int)) -> List<Suggestion> {
  [Suggestion.delete("Ann", by_ann.0, by_ann.1), Suggestion.delete("Bob", by_bob.0, by_bob.1)]
}

test "overlapping deletions conflict if together they'd join two words" {
  base = very.replace(" ", each(" ", "\t", "\r", "\n"))
  merged = merge(base, cuts((3, 8), (4, 15)))
  expect (merged.text, outline(merged)) == (base, ["conflict 3..15 at 3..15: Ann, Bob"])
}

test "one editor's overlapping deletions don't join two words either" {
  resent = [Suggestion.delete("Ann", 3, 9), Suggestion.delete("Ann", 4, 10)]
  expect outline(merge(fox, resent, lead: "Ann")) == ["conflict 3..10 at 3..10: Ann"]
}

test "deletions that would join two words are settled like any other conflict" {
  both = cuts((3, 8), (4, 15))
  led = merge(very, both, lead: "Bob")
  expect (led.text, led.is_clean()) == ("The brown fox", true)

  ruled = merge(very, both, [ruling_with(accepted: both)])
  expect (ruled.text, ruled.refused_rulings.map(it => it.flaw.name)) == (very, ["clash"])
}

test "deletions still merge if a space is left, if one covers the rest, or if they're one fix" {
  expect_clean(merge(very, cuts((4, 15), (9, 21))), "The fox")
  expect_clean(merge(very, cuts((3, 15), (4, 15))), "Thebrown fox")
  expect_clean(merge(mat, cuts((2, 6), (3, 7))), "on the mat")
}

test "spacing isn't otherwise checked" {
  expect_clean(merge(very, cuts((0, 8), (4, 15))), "brown fox")
  expect_clean(merge("The very quick ", cuts((3, 8), (4, 15))), "The")
  expect_clean(merge(very, cuts((3, 8), (4, 12))), "Theck brown fox")
  expect_clean(merge("The very quick  fox", cuts((3, 8), (4, 15))), "The fox")
  expect_clean(merge("The very quick{each("\u{a0}", "\u{c}")}fox", cuts((3, 8), (4, 15))), "Thefox")
}
