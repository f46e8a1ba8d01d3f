import merger
import merger/suggestions { Suggestion }

test "the README's example" {
  merged = merger.merge("The quick fox", [
    Suggestion.replace("Ann", 0, 3, "A"),
    Suggestion.insert("Ann", 10, "sly "),
    Suggestion.insert("Bob", 10, "old "),
  ])

  expect merged.text == "A quick fox"
  expect merged.conflicts()[0].editors() == ["Ann", "Bob"]
  expect merged.conflicts()[0].in_merged.start == 8
}
