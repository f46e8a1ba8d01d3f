fn mark(editor: Str, accept: Bool?) -> Mark {
  Mark { suggestion: Suggestion.insert(editor, 4, "x"), accept }
}

test "a ruling is decided by a wording, even an empty one, or by marking every suggestion" {
  expect Ruling.new([mark("Ann", true), mark("Bob", false)]).is_decided()
  expect Ruling.new([mark("Ann", none), mark("Bob", none)], "").is_decided()
  expect not Ruling.new([mark("Ann", each(true, false)), mark("Bob", none)]).is_decided()
}

test "a wording rejects the suggestions that aren't marked" {
  ruling = Ruling.new([mark("Ann", none), mark("Bob", false)], "new")
  expect ruling.accepted().is_empty()
  expect ruling.rejected() == ruling.suggestions()
}

test "the order of the marks makes no difference, even among those of one suggestion" {
  marks = [mark("Bob", true), mark("Ann", true), mark("Ann", none), mark("Ann", false)].list()
  ruling = Ruling.new(marks)
  expect Ruling.new(marks.reversed()) == ruling
  expect ruling.accepted().map(it => it.editor) == ["Ann", "Bob"]
}

test "a ruling's span runs from its earliest start to its latest end" {
  listed = [(5, 6), (4, 9), (2, 3)].map(((start, end)) => Suggestion.delete("Ann", start, end))
  expect Ruling.new(listed.map(it => Mark { suggestion: it })).span() == Span { start: 2, end: 9 }
}
