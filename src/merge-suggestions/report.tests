import ./rulings_file

fn refusals_of(base: Str, suggestions: [Suggestion]) -> List<Text> {
  refusals(base, merger.merge(base, suggestions))
}

test "applied edits aren't mentioned" {
  expect refusals_of("abc", [Suggestion.delete("Ann", 0, 1)]).is_empty()
}

test "a conflict shows its passage, and what each editor wanted" {
  clashing = [
    Suggestion.delete("Ann", 4, 9),
    Suggestion.insert("Bob", 6, "a"),
    Suggestion.replace("Cy", 8, 15, "red"),
  ]

  expect refusals_of("The quick brown fox", clashing) == [
    `conflict at 4..15: "The [quick brown] fox"`,
    `  "Ann" deletes 4..9`,
    `  "Bob" inserts "a" at 6`,
    `  "Cy" replaces 8..15 with "red"`,
  ]
}

test "the context is twenty characters on each side" {
  clashing = [Suggestion.insert("Ann", 30, "a"), Suggestion.insert("Bob", 30, "b")]
  context = "é".repeat(20)
  expect refusals_of("é".repeat(60), clashing)[0] == "conflict at 30: \"{context}[]{context}\""
}

test "an invalid suggestion takes one line, whatever is in it" {
  expect refusals_of("abc", [Suggestion.insert("A\nB", 4, "\n")])
    == [`invalid: "A\nB" inserts "\n" at 4: it reaches outside the base text`]
}

test "a worksheet counts the line feeds before each passage, even those in an earlier one" {
  base = "\né\r\nb\rc\n\nd"
  spans = [(0, 0), (0, 4), (6, 7), (7, 8), (10, 10)]
  listed = spans.flat_map(
    ((start, end)) => ["x", "y"].map(text => Suggestion.replace(text, start, end, text))
  )
  written = json.parse(worksheet(base, merger.merge(base, listed), []))
  expect written.at("rulings").items().map(it => it.at("line").int()) == [1, 1, 3, 3, 5]
}

test "a worksheet reads back as its rulings" (
  name: Text,
  words: Text,
  wording: Text?,
  accept: Bool?,
) {
  base = "{words}\n\"\\"
  at = words.char_count()
  quoting = Suggestion { ..Suggestion.insert(name, at, "{words}!"), was: "", follows: words }
  rival = Suggestion.insert("Bob", at, "\u{2028}\0")
  ruling = Ruling.new([Mark { suggestion: quoting, accept }, Mark { suggestion: rival }], wording)
  written = worksheet(base, merger.merge(base, [quoting, rival]), [ruling])
  expect rulings_file.parse(written) == [ruling]
  expect written.lines().size == 4
}
