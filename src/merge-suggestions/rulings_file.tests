fn file_with(entry: Str) -> Text { `{"rulings": [{` + entry + `}]}` }

const row = `"start": 4, "end": 4, "editor": "Ann", "text": "x"`
const insertion = Suggestion.insert("Ann", 4, "x")

test "an entry has its wording, and each suggestion its quotes and its mark" {
  contents = `
    {"rulings": [{"line": 1, "context": "The []fox", "wording": "", "suggestions": [
      {"start": 4, "end": 4, "editor": "Bob", "text": "é", "accept": true},
      {"start": 4, "end": 4, "editor": "Ann", "text": "x", "was": "", "follows": " ",
        "accept": false}]}]}
    `

  quoting = Mark { suggestion: Suggestion { ..insertion, was: "", follows: " " }, accept: false }
  plain = Mark { suggestion: Suggestion.insert("Bob", 4, "é"), accept: true }
  expect parse(contents) == [Ruling.new([quoting, plain], "")]
}

test "a missing mark or wording is null, and the line and the context are ignored" {
  more = each("", `"wording": null, "line": null,`, `"line": "?", "context": [1],`)
  mark = each("", `, "accept": null, "was": null`)
  expect parse(file_with("{more} \"suggestions\": [\{{row}{mark}}]"))
    == [Ruling.new([Mark { suggestion: insertion }])]
}

test "a file that would have to be guessed at is rejected" {
  contents = each(
    "",
    `{}`,
    `{"rulings": [], "ruling": []}`,
    file_with(`"wording": "x"`),
    file_with(`"suggestions": []`),
    file_with(`"suggestions": [{"start": 4, "end": 4, "editor": "Ann"}]`),
    file_with("\"wordng\": \"x\", \"suggestions\": [\{{row}}]"),
    file_with("\"wording\": 1, \"suggestions\": [\{{row}}]"),
    file_with("\"suggestions\": [\{{row}, \"accept\": \"yes\"}]"),
    file_with("\"suggestions\": [\{{row}, \"acept\": true}]"),
    file_with("\"suggestions\": [\{{row}, \"accept\": true, \"accept\": false}]"),
  )

  expect parse(contents) fails json.Error { .. }
}
