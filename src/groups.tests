import ./runs { gather }

// Returns each group's start, end and number of members.
fn outline(spans: [(Int, Int)]) -> List<(Int, Int, Int)> {
  sorted = spans
    .map(((start, end)) => Suggestion.replace("Ann", start, end, "x"))
    .sorted_by(it => it.sort_key())
  gather("abcdefghi".char_list(), sorted)
    .map(group => (group.span.start, group.span.end, Int(group.members.size)))
}

test "no suggestions make no groups" { expect gather([], []).is_empty() }

test "a chain of overlaps is one group, though its ends are apart" {
  expect outline([(0, 3), (2, 6), (5, 8)]) == [(0, 8, 3)]
}

test "a long passage holds its group open past a short one inside it" {
  expect outline([(0, 9), (1, 2), (5, 5), (7, 8)]) == [(0, 9, 4)]
}

test "touching passages, and the spots at their edges, stay apart" {
  expect outline([(2, 5), (5, 8), (2, 2), (5, 5), (8, 8)])
    == [(2, 2, 1), (2, 5, 1), (5, 5, 1), (5, 8, 1), (8, 8, 1)]
}

test "insertions at one spot are a group without the passage that starts there" {
  expect outline([(2, 2), (2, 4), (2, 2)]) == [(2, 2, 2), (2, 4, 1)]
}

fn agreed(wordings: [Str]) -> Text? {
  groups = gather(['a', 'b'], wordings.map(text => Suggestion.replace("Ann", 0, 2, text)))
  expect groups.size == 1
  match groups[0].outcome {
    :applied(wording) => Text.from_chars(wording)
    :conflict => none
    :ruled(_) | :won(_, _) => panic("nothing has settled it")
  }
}

test "a wording is agreed only if every member asks for it" {
  expect agreed(["x"]) == "x"
  expect agreed(["", "", ""]) == ""
  expect agreed(["x", "x", "y"]) is none
  expect agreed(["", "x"]) is none
}
