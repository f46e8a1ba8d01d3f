// Runs the real main on rounds of rulings.
import server/scenarios { CommandResult, run_command, write_file }
import ./scenes { Edit, dog, entry, fox, outline, with_files, write_rulings }

const two_lines = "One.\nThe quick fox"
const insertions: [Edit] = [("Ann", 15, 15, "sly "), ("Bob", 15, 15, "old "), ("Cy", 0, 3, "Two")]

test "a settled conflict is off standard error, and doesn't spoil the exit code" with scenarios {
  (mark, line) = each(("true", "The quick sly fox"), ("false", "The quick fox"))
  with_files(two_lines, insertions, () => {
    write_rulings([entry(insertions[..2], [mark, "false"])])
    expect run_command("--rulings rulings base Ann Bob Cy")
      == CommandResult { stdout: "Two.\n{line}" }
  })
}

test "a refused ruling gets a line after the conflicts and the invalid suggestions" with scenarios {
  with_files(two_lines, insertions + [("Di", 3, 2, "")], () => {
    write_rulings([entry(insertions[..2], ["true", "true"])])
    expect run_command("--rulings rulings base Ann Bob Cy Di") == CommandResult {
      exit_code: 1,
      stdout: "Two.\nThe quick fox",
      stderr: """
        conflict at 15: "One.\\nThe quick []fox"
          "Ann" inserts "sly " at 15
          "Bob" inserts "old " at 15
        invalid: "Di" deletes 3..2: it ends before it starts
        refused ruling at 15: what it accepts still conflicts

        """,
    }
  })
}

test "--json lists a settled passage apart from the open conflicts" with scenarios {
  expected = `
    {"text":"the small brown dog ran!",
    "applied":[{"verdict":"applied",
      "in_base":{"start":19,"end":19},"in_merged":{"start":23,"end":24},"base_wording":"",
      "suggestions":[{"start":19,"end":19,"editor":"Cy","text":"!"}]}],
    "conflicts":[],"invalid":[],
    "settled":[{"verdict":"settled",
      "in_base":{"start":0,"end":15},"in_merged":{"start":0,"end":19},
      "base_wording":"the big red dog",
      "accepted":[{"start":4,"end":7,"editor":"Bob","text":"small"},
        {"start":8,"end":11,"editor":"Cy","text":"brown"}],
      "rejected":[{"start":0,"end":15,"editor":"Ann","text":"it"}]}],
    "refused_rulings":[]}
    `

  one_line = expected.lines().map(line => line.trim()).join("")
  with_files("the big red dog ran", dog, () => {
    write_rulings([entry(dog[..3], ["false", "true", "true"])])
    expect run_command("--json --rulings rulings base Ann Bob Cy")
      == CommandResult { stdout: "{one_line}\n" }
  })
}

fn for_ann() -> List<Text> {
  [entry(fox[..2], ["true", "false"]), entry(fox[2..4], ["true", "false"])]
}

test "--json lists each refused ruling" with scenarios {
  repeated = `{"in_base":{"start":0,"end":3},"flaw":"repeated"}`
  with_files("The quick fox", fox, () => {
    write_rulings(for_ann() + [for_ann()[0]])
    run = run_command("--json --rulings rulings base Ann Bob")
    expect (run.exit_code, run.stderr) == (1, "")
    expect run.stdout.starts_with(`{"text":"The quick sly fox"`)
    expect run.stdout.ends_with("\"refused_rulings\":[{repeated},{repeated}]}\n")
  })
}

test "rulings whose conflicts are gone are stale, which alone makes the exit code 1"
    with scenarios {
  with_files("The quick fox", fox, () => {
    write_rulings(for_ann().reversed())
    expect run_command("--rulings rulings base Ann") == CommandResult {
      exit_code: 1,
      stdout: "A quick sly fox",
      stderr: """
        refused ruling at 0..3: no conflict has just these suggestions
        refused ruling at 10: no conflict has just these suggestions

        """,
    }
  })
}

test "a file with no rulings only adds two empty lists to --json" with scenarios {
  with_files(two_lines, insertions, () => {
    write_rulings([])
    expect run_command("--rulings rulings base Ann Bob Cy") == run_command("base Ann Bob Cy")

    without_rulings = run_command("--json base Ann Bob Cy")
    stdout =
      without_rulings.stdout.trim_suffix("}\n") + `,"settled":[],"refused_rulings":[]}` + "\n"
    expect run_command("--json --rulings rulings base Ann Bob Cy")
      == CommandResult { ..without_rulings, stdout }
  })
}

test "a bad file of rulings, or a second one, stops the run before any output" with scenarios {
  good = entry(insertions[..2], ["true", "false"])
  (written, options) = each(
    (good.replace("true", `"yes"`), ""),
    (good.replace("accept", "acept"), ""),
    (entry([], []), ""),
    (good, "--rulings rulings"),
  )

  with_files(two_lines, insertions, () => {
    write_rulings([written])
    run = run_command("--rulings rulings {options} base Ann Bob")
    expect (run.exit_code, run.stdout) == (2, "")
    expect run_command("--rulings x base Ann Bob") == CommandResult {
      exit_code: 2,
      stderr: "merge-suggestions: \"x\": no such file or folder\n",
    }
  })
}

test "a blank or half-marked worksheet, given back, changes nothing" with scenarios {
  with_files(two_lines, insertions, () => {
    without_rulings = run_command("base Ann Bob Cy")
    blank = run_command("--worksheet base Ann Bob Cy")
    expect blank == CommandResult {
      exit_code: 1,
      stderr: without_rulings.stderr,
      stdout: """
        \{"rulings": [
          \{"line": 2, "context": "One.\\nThe quick []fox", "wording": null, "suggestions": [
            \{"start": 15, "end": 15, "editor": "Ann", "text": "sly ", "accept": null},
            \{"start": 15, "end": 15, "editor": "Bob", "text": "old ", "accept": null}]}]}

        """,
    }

    half_marked = blank.stdout.replace(`"sly ", "accept": null`, `"sly ", "accept": true`)
    for contents in [blank.stdout, half_marked] {
      write_file("rulings", contents)
      expect run_command("--rulings rulings base Ann Bob Cy") == without_rulings
      expect run_command("--worksheet --rulings rulings base Ann Bob Cy").stdout == contents
    }
  })
}

const no_conflict = `"line": null, "context": "no conflict has just these suggestions"`

test "after a late file, the worksheet keeps the old rulings, and adds a blank one" with scenarios {
  with_files("The quick fox", fox, () => {
    write_rulings(for_ann())
    expect run_command("--rulings rulings base Ann Bob")
      == CommandResult { stdout: "A quick sly fox" }

    late = run_command("--rulings rulings base Ann Bob Dee")
    expect (late.exit_code, late.stdout) == (1, "A quick fox")
    expect late.stderr.ends_with("\nrefused ruling at 10: no conflict has just these suggestions\n")
    expect run_command("--worksheet --rulings rulings base Dee Bob Ann") == CommandResult {
      ..late,
      stdout: """
        \{"rulings": [
          \{"line": 1, "context": "[The] quick fox", "wording": null, "suggestions": [
            \{"start": 0, "end": 3, "editor": "Ann", "text": "A", "accept": true},
            \{"start": 0, "end": 3, "editor": "Bob", "text": "One", "accept": false}]},
          \{{no_conflict}, "wording": null, "suggestions": [
            \{"start": 10, "end": 10, "editor": "Ann", "text": "sly ", "accept": true},
            \{"start": 10, "end": 10, "editor": "Bob", "text": "old ", "accept": false}]},
          \{"line": 1, "context": "The quick []fox", "wording": null, "suggestions": [
            \{"start": 10, "end": 10, "editor": "Ann", "text": "sly ", "accept": null},
            \{"start": 10, "end": 10, "editor": "Bob", "text": "old ", "accept": null},
            \{"start": 10, "end": 10, "editor": "Dee", "text": "red ", "accept": null}]}]}

        """,
    }
  })
}

test "a ruling whose rival withdrew is reported until it's removed" with scenarios {
  with_files("The quick fox", fox[2..4], () => {
    write_rulings([entry(fox[2..4], ["false", "false"])])
    stale = CommandResult {
      exit_code: 1,
      stdout: "The quick sly fox",
      stderr: "refused ruling at 10: no conflict has just these suggestions\n",
    }

    expect run_command("--rulings rulings base Ann") == stale
    sheet = run_command("--worksheet --rulings rulings base Ann").stdout
    expect sheet == """
      \{"rulings": [
        \{{no_conflict}, "wording": null, "suggestions": [
          \{"start": 10, "end": 10, "editor": "Ann", "text": "sly ", "accept": false},
          \{"start": 10, "end": 10, "editor": "Bob", "text": "old ", "accept": false}]}]}

      """

    write_file("rulings", sheet)
    expect run_command("--rulings rulings base Ann") == stale

    write_rulings([entry(fox[2..4], ["null", "null"])])
    expect run_command("--worksheet --rulings rulings base Ann")
      == CommandResult { stdout: "\{\"rulings\": []}\n" }
  })
}

test "a wording stays on the worksheet when it's stale or repeated" with scenarios {
  with_files("The quick fox", fox[2..4], () => {
    worded = entry(fox[2..4], ["null", "null"], `"wily "`)
    write_rulings([worded])
    expect outline(run_command("--worksheet --rulings rulings base Ann Bob Ann").stdout)
      == [`null "wily " [null,null]`, `1 null [null,null,null]`]

    write_rulings([worded, entry(fox[2..4], ["false", "true"])])
    run = run_command("--worksheet --rulings rulings base Ann Bob")
    repeated = "refused ruling at 10: another ruling is on the same conflict\n"
    expect run.stderr.ends_with(repeated.repeat(2))
    expect outline(run.stdout).sorted() == [`1 "wily " [null,null]`, `1 null [false,true]`]
  })
}

test "a merge with no conflicts has an empty worksheet, and --json has none" with scenarios {
  with_files(two_lines, insertions, () => {
    expect run_command("--worksheet base Ann") == CommandResult { stdout: "\{\"rulings\": []}\n" }

    run = run_command("--worksheet --json base Ann Bob")
    expect (run.exit_code, run.stdout) == (2, "")
  })
}

test "stale entries between conflicts, or past the end, don't upset the lines" with scenarios {
  edits = [("Ann", 0, 1, "x"), ("Ann", 4, 5, "x"), ("Bob", 0, 1, "y"), ("Bob", 4, 5, "y")]
  with_files("a\nb\nc", edits, () => {
    write_rulings([entry([("Cy", 2, 3, "z")], ["false"]), entry([("Cy", 99, 99, "z")], ["true"])])
    run = run_command("--worksheet --rulings rulings base Ann Bob")
    expect run.exit_code == 1
    expect outline(run.stdout)
      == ["1 null [null,null]", "null null [false]", "3 null [null,null]", "null null [true]"]
    expect run.stderr.ends_with("""
      refused ruling at 2..3: no conflict has just these suggestions
      refused ruling at 99: no conflict has just these suggestions

      """)
  })
}
