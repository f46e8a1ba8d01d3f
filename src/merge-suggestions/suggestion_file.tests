test "each suggestion gets the file's editor" {
  contents = `
    {"editor": "Ann", "suggestions": [
      {"start": 4, "end": 4, "text": "é\n"},
      {"start": -1, "end": 3, "text": ""}
    ]}
    `

  expect parse(contents) == [Suggestion.insert("Ann", 4, "é\n"), Suggestion.delete("Ann", -1, 3)]
}

test "a quote may be left out, null or empty, but an empty one is still a quote" {
  contents = `
    {"editor": "Ann", "suggestions": [
      {"start": 4, "end": 4, "text": "x", "was": ""},
      {"start": 4, "end": 4, "text": "x", "was": null, "follows": "é"}
    ]}
    `

  plain = Suggestion.insert("Ann", 4, "x")
  expect parse(contents) == [Suggestion { ..plain, was: "" }, Suggestion { ..plain, follows: "é" }]
}

test "an editor may have nothing to suggest" {
  expect parse(`{"editor": "Ann", "suggestions": []}`).is_empty()
}

test "a file that would have to be guessed at is rejected" {
  contents = each(
    "",
    `{"suggestions": []}`,
    `{"editor": " ", "suggestions": []}`,
    `{"editor": "Ann"}`,
    `{"editor": "Ann", "suggestions": [], "sugestions": []}`,
    `{"editor": "Ann", "suggestions": [{"start": 0, "end": 1, "text": ""}], "suggestions": []}`,
    `{"editor": "Ann", "suggestions": [{"start": 0, "end": 1}]}`,
    `{"editor": "Ann", "suggestions": [{"start": 0, "end": 1, "text": "", "txet": "a"}]}`,
    `{"editor": "Ann", "suggestions": [{"start": 0, "end": 1, "text": "", "was": 1}]}`,
    `{"editor": "Ann", "suggestions": [{"start": 0.5, "end": 1, "text": ""}]}`,
    `{"editor": "Ann", "suggestions": [{"start": 0, "end": 9223372036854775808, "text": ""}]}`,
  )

  expect parse(contents) fails json.Error { .. }
}
