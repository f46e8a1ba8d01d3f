// Runs the real main on the cases that README.md lists as limits. Each follows the rules, and may
// still surprise a user.
import server/scenarios { CommandResult, run_command, write_file }
import ./scenes { Edit, entry, with_files, write_rulings }

test "a move is two unrelated suggestions, so a sentence can vanish" with scenarios {
  edits = [("Ann", 0, 5, ""), ("Ann", 17, 17, "One. "), ("Bob", 17, 17, "Four. ")]
  with_files("One. Two. Three. ", edits, () => {
    expect run_command("base Ann Bob") == CommandResult {
      exit_code: 1,
      stdout: "Two. Three. ",
      stderr: """
        conflict at 17: "One. Two. Three. []"
          "Ann" inserts "One. " at 17
          "Bob" inserts "Four. " at 17

        """,
    }

    expect run_command("--lead Bob base Ann Bob") == CommandResult { stdout: "Two. Three. Four. " }
  })
}

test "a moved sentence is doubled if only its deletion loses" with scenarios {
  edits = [("Ann", 0, 5, ""), ("Ann", 17, 17, "One. "), ("Bob", 0, 3, "Uno")]
  with_files("One. Two. Three. ", edits, () => {
    expect run_command("--lead Bob base Ann Bob")
      == CommandResult { stdout: "Uno. Two. Three. One. " }
  })
}

test "an ending outlives its word, even if it quotes that word" with scenarios {
  ending = `{"start": 9, "end": 9, "text": "est", "follows": "quick"}`
  with_files("The quick fox", [("Ann", 3, 9, "")], () => {
    write_file("Bob", `{"editor": "Bob", "suggestions": [` + ending + `]}`)
    expect run_command("base Ann Bob") == CommandResult { stdout: "Theest fox" }
  })
}

test "a replacement and another editor's insertion at its end are both made" with scenarios {
  with_files("The quick fox", [("Ann", 10, 13, "fox,"), ("Bob", 13, 13, ";")], () => {
    expect run_command("base Ann Bob") == CommandResult { stdout: "The quick fox,;" }
  })
}

test "an edit can part a letter from its combining accent, even with a quote" with scenarios {
  quoting = `{"start": 0, "end": 4, "text": "the", "was": "cafe"}`
  with_files("cafe\u{301} au lait", [], () => {
    write_file("Ann", `{"editor": "Ann", "suggestions": [` + quoting + `]}`)
    expect run_command("base Ann") == CommandResult { stdout: "the\u{301} au lait" }
  })
}

test "editors who each make one fix twice can together make it three times" with scenarios {
  edits = [("Ann", 0, 5, ""), ("Ann", 5, 10, ""), ("Bob", 5, 10, ""), ("Bob", 10, 15, "")]
  with_files("very very very good", edits, () => {
    expect run_command("base Ann Bob") == CommandResult { stdout: "good" }
  })
}

const insertions: [Edit] = [("Ann", 10, 10, "sly "), ("Bob", 10, 10, "old ")]

test "a ruling is replayed on another base, if its suggestions have no quotes" with scenarios {
  with_files("A very slow hen", insertions, () => {
    write_rulings([entry(insertions, ["false", "true"])])
    expect run_command("--rulings rulings base Ann Bob")
      == CommandResult { stdout: "A very sloold w hen" }
  })
}

test "if the lead's name is forgotten, the first editor's file is the base" with scenarios {
  with_files("The quick fox", insertions, () => {
    write_file("Ann", `{"editor": "Ann", "suggestions": []}`)
    expect run_command("--lead base Ann Bob")
      == CommandResult { stdout: `{"editor":old  "Ann", "suggestions": []}` }
  })
}
