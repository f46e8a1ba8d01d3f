import merger
import merger/rulings { Mark, Ruling }
import merger/suggestions { Suggestion }

test "the README's example" {
  merged = merger.merge("The quick fox", [
    Suggestion.replace("Ann", 0, 3, "A"),
    Suggestion.insert("Ann", 10, "sly "),
    Suggestion.insert("Bob", 10, "old "),
  ])

  expect merged.text == "A quick fox"
  expect merged.conflicts()[0].editors() == ["Ann", "Bob"]
  expect merged.conflicts()[0].in_merged.start == 8
}

test "the README's ruling" {
  sly = Suggestion.insert("Ann", 10, "sly ")
  aged = Suggestion.insert("Bob", 10, "old ")
  ruling =
    Ruling.new([Mark { suggestion: sly, accept: true }, Mark { suggestion: aged, accept: false }])

  merged = merger.merge("The quick fox", [sly, aged], [ruling])
  expect merged.text == "The quick sly fox"
  expect merged.settled[0].rejected == [aged]
}

test "the README's lead" {
  listed = [Suggestion.insert("Ann", 10, "sly "), Suggestion.insert("Bob", 10, "old ")]
  merged = merger.merge("The quick fox", listed, lead: "Bob")
  expect merged.text == "The quick old fox"
  expect merged.passages[0].won_by == "Bob"
}
