// These tests run the real main on a simulated machine.
import server/scenarios { CommandResult, run_command, start_command, write_file }

const ann = `{"editor": "Ann", "suggestions": [{"start": 4, "end": 9, "text": "slow"}]}`
const bob = `{"editor": "Bob", "suggestions": [{"start": 16, "end": 19, "text": "dog"}]}`
const cy = `{"editor": "Cy", "suggestions": [{"start": 4, "end": 10, "text": ""}]}`

fn with_tool(scene: fn()) {
  files = [("base", "The quick brown fox\n"), ("ann", ann), ("bob", bob), ("cy", cy)]
  scenarios.run(main, autostart: false, files: files.map(x => (x.0, x.1.bytes)), scene)
}

test "compatible suggestions are merged" with scenarios {
  with_tool(() => {
    expect run_command("base ann bob") == CommandResult { stdout: "The slow brown dog\n" }
  })
}

test "with no suggestions, the base comes out byte for byte" with scenarios {
  with_tool(() => {
    base = "\u{feff}one\r\ntwo"
    write_file("odd", base)
    expect run_command("odd") == CommandResult { stdout: base }
  })
}

test "a conflict is reported the same way for any order of the files" with scenarios {
  files = each("ann bob cy", "cy bob ann", "bob cy ann")
  with_tool(() => {
    expect run_command("base {files}") == CommandResult {
      exit_code: 1,
      stdout: "The quick brown dog\n",
      stderr: """
        conflict at 4..10: "The [quick ]brown fox\\n"
          "Ann" replaces 4..9 with "slow"
          "Cy" deletes 4..10

        """,
    }
  })
}

test "two files may name the same editor" with scenarios {
  with_tool(() => {
    write_file("more", `{"editor": "Ann", "suggestions": [{"start": 0, "end": 3, "text": "A"}]}`)
    expect run_command("base ann more") == CommandResult { stdout: "A slow brown fox\n" }
  })
}

test "an editor's second file conflicts with the first, and doesn't replace it" with scenarios {
  with_tool(() => {
    write_file("more", `{"editor": "Ann", "suggestions": [{"start": 4, "end": 9, "text": "sly"}]}`)
    expect run_command("base ann more") == CommandResult {
      exit_code: 1,
      stdout: "The quick brown fox\n",
      stderr: """
        conflict at 4..9: "The [quick] brown fox\\n"
          "Ann" replaces 4..9 with "slow"
          "Ann" replaces 4..9 with "sly"

        """,
    }
  })
}

test "a suggestion outside the text is refused, and the rest are merged" with scenarios {
  with_tool(() => {
    write_file("short", "The quick")
    expect run_command("short ann bob") == CommandResult {
      exit_code: 1,
      stdout: "The slow",
      stderr: "invalid: \"Bob\" replaces 16..19 with \"dog\": it reaches outside the base text\n",
    }
  })
}

test "a refusal can't send controls or direction marks to the terminal" with scenarios {
  with_tool(() => {
    text = `\u001b[2J\u007f\u009b\u202e\u2028é\\`
    entry = `{"start": 99, "end": 99, "text": "` + text + `"}`
    write_file("odd", `{"editor": "Di", "suggestions": [` + entry + `]}`)
    shown = `\u001b[2J\x7f\xc2\x9b\xe2\x80\xae\xe2\x80\xa8é\\`
    expect run_command("base odd").stderr
      == "invalid: \"Di\" inserts \"{shown}\" at 99: it reaches outside the base text\n"
  })
}

test "--json accounts for every suggestion" with scenarios {
  expected = `
    {"text":"The quick brown dog\n",
    "applied":[{"verdict":"applied",
      "in_base":{"start":16,"end":19},"in_merged":{"start":16,"end":19},"base_wording":"fox",
      "suggestions":[{"start":16,"end":19,"editor":"Bob","text":"dog"}]}],
    "conflicts":[{"verdict":"conflict",
      "in_base":{"start":4,"end":10},"in_merged":{"start":4,"end":10},"base_wording":"quick ",
      "suggestions":[{"start":4,"end":9,"editor":"Ann","text":"slow"},
        {"start":4,"end":10,"editor":"Cy","text":""}]}],
    "invalid":[{"suggestion":{"start":3,"end":2,"editor":"Di","text":""},"flaw":"backwards"}]}
    `

  one_line = expected.lines().map(line => line.trim()).join("")
  with_tool(() => {
    write_file("di", `{"editor": "Di", "suggestions": [{"start": 3, "end": 2, "text": ""}]}`)
    expect run_command("--json base di cy bob ann")
      == CommandResult { exit_code: 1, stdout: "{one_line}\n" }
  })
}

fn bad_input(message: Str) -> CommandResult {
  CommandResult { exit_code: 2, stderr: "merge-suggestions: {message}\n" }
}

test "input that can't be read stops the run before any output" with scenarios {
  with_tool(() => {
    write_file("latin1", [u8(0xe9)])
    write_file("nameless", `{"editor": "", "suggestions": []}`)
    expect run_command("x ann") == bad_input(`"x": no such file or folder`)
    expect run_command("base ann x") == bad_input(`"x": no such file or folder`)
    expect run_command("latin1 ann") == bad_input(`"latin1": it isn't UTF-8 text`)
    expect run_command("base ann nameless") == bad_input(`"nameless": "editor": can't be blank`)
    expect run_command("").exit_code == 2
  })
}

test "a reader that goes away ends the tool with 141" with scenarios {
  with_tool(() => {
    process = start_command("base ann")
    process.close_output()
    expect process.wait_for_exit(1m) == 141
  })
}

test "an editor who didn't count the byte-order mark is refused by her quotes" with scenarios {
  miscounted = `
    {"editor": "Ann", "suggestions": [
      {"start": 4, "end": 9, "text": "slow", "was": "quick"},
      {"start": 13, "end": 13, "text": "!", "follows": "fox"}
    ]}
    `

  counted = `
    {"editor": "Bob", "suggestions": [
      {"start": 5, "end": 10, "text": "sly", "was": "quick", "follows": "The "}
    ]}
    `

  with_tool(() => {
    write_file("marked", "\u{feff}The quick fox")
    write_file("miscounted", miscounted)
    write_file("counted", counted)
    expect run_command("marked miscounted counted") == CommandResult {
      exit_code: 1,
      stdout: "\u{feff}The sly fox",
      stderr: """
        invalid: "Ann" replaces 4..9 with "slow": the base text has other words there
        invalid: "Ann" inserts "!" at 13: the base text has other words there

        """,
    }
  })
}

test "--json shows each quote only where it was given" with scenarios {
  quoting = `
    {"editor": "Di", "suggestions": [
      {"start": 0, "end": 0, "text": "!", "was": ""},
      {"start": 4, "end": 9, "text": "", "follows": "A "}
    ]}
    `

  with_tool(() => {
    write_file("di", quoting)
    output = run_command("--json base di").stdout
    expect output.contains(`[{"start":0,"end":0,"editor":"Di","text":"!","was":""}]`)
    expect output.contains(
      `{"start":4,"end":9,"editor":"Di","text":"","follows":"A "},"flaw":"wrong_words"}`
    )
  })
}
