// Runs the real main on rounds of rulings, and with a lead.
import json { Json }
import server/scenarios { CommandResult, run_command, write_file }
import ./main

// A suggestion, with its editor, start, end and text.
type Edit = (Str, Int, Int, Str)

fn fields_of(it: Edit) -> Text {
  "\"start\": {it.1}, \"end\": {it.2}, \"text\": {json.quote(it.3)}"
}

// Runs the scene with the file `base`, and a file for each editor that has the editor's name.
fn with_files(base: Str, edits: [Edit], scene: fn()) {
  scenarios.run(main.main, autostart: false, files: [("base", base.bytes)], () => {
    for editor, own in edits.group_by(it => it.0) {
      listed = own.map(it => "\{{fields_of(it)}}").join(", ")
      write_file(editor, "\{\"editor\": \"{editor}\", \"suggestions\": [{listed}]}")
    }

    scene()
  })
}

// The marks and the wording are JSON.
fn entry(edits: [Edit], marks: [Str], wording: Str = "null") -> Text {
  rows = List.filled_by(edits.size, i => {
    "\{\"editor\": \"{edits[i].0}\", {fields_of(edits[i])}, \"accept\": {marks[i]}}"
  })

  "\{\"wording\": {wording}, \"suggestions\": [{rows.join(", ")}]}"
}

fn write_rulings(entries: [Text]) {
  write_file("rulings", "\{\"rulings\": [{entries.join(", ")}]}")
}

const two_lines = "One.\nThe quick fox"
const insertions: [Edit] = [("Ann", 15, 15, "sly "), ("Bob", 15, 15, "old "), ("Cy", 0, 3, "Two")]

test "a settled conflict is off standard error, and doesn't spoil the exit code" with scenarios {
  (mark, line) = each(("true", "The quick sly fox"), ("false", "The quick fox"))
  with_files(two_lines, insertions, () => {
    write_rulings([entry(insertions[..2], [mark, "false"])])
    expect run_command("--rulings rulings base Ann Bob Cy")
      == CommandResult { stdout: "Two.\n{line}" }
  })
}

test "a refused ruling gets a line after the conflicts and the invalid suggestions" with scenarios {
  with_files(two_lines, insertions + [("Di", 3, 2, "")], () => {
    write_rulings([entry(insertions[..2], ["true", "true"])])
    expect run_command("--rulings rulings base Ann Bob Cy Di") == CommandResult {
      exit_code: 1,
      stdout: "Two.\nThe quick fox",
      stderr: """
        conflict at 15: "One.\\nThe quick []fox"
          "Ann" inserts "sly " at 15
          "Bob" inserts "old " at 15
        invalid: "Di" deletes 3..2: it ends before it starts
        refused ruling at 15: what it accepts still conflicts

        """,
    }
  })
}

const dog: [Edit] = [
  ("Ann", 0, 15, "it"),
  ("Bob", 4, 7, "small"),
  ("Cy", 8, 11, "brown"),
  ("Cy", 19, 19, "!"),
]

test "--json lists a settled passage apart from the open conflicts" with scenarios {
  expected = `
    {"text":"the small brown dog ran!",
    "applied":[{"verdict":"applied",
      "in_base":{"start":19,"end":19},"in_merged":{"start":23,"end":24},"base_wording":"",
      "suggestions":[{"start":19,"end":19,"editor":"Cy","text":"!"}]}],
    "conflicts":[],"invalid":[],
    "settled":[{"verdict":"settled",
      "in_base":{"start":0,"end":15},"in_merged":{"start":0,"end":19},
      "base_wording":"the big red dog",
      "accepted":[{"start":4,"end":7,"editor":"Bob","text":"small"},
        {"start":8,"end":11,"editor":"Cy","text":"brown"}],
      "rejected":[{"start":0,"end":15,"editor":"Ann","text":"it"}]}],
    "refused_rulings":[]}
    `

  one_line = expected.lines().map(line => line.trim()).join("")
  with_files("the big red dog ran", dog, () => {
    write_rulings([entry(dog[..3], ["false", "true", "true"])])
    expect run_command("--json --rulings rulings base Ann Bob Cy")
      == CommandResult { stdout: "{one_line}\n" }
  })
}

const fox: [Edit] = [
  ("Ann", 0, 3, "A"),
  ("Bob", 0, 3, "One"),
  ("Ann", 10, 10, "sly "),
  ("Bob", 10, 10, "old "),
  ("Dee", 10, 10, "red "),
]

fn for_ann() -> List<Text> {
  [entry(fox[..2], ["true", "false"]), entry(fox[2..4], ["true", "false"])]
}

test "--json lists each refused ruling" with scenarios {
  repeated = `{"in_base":{"start":0,"end":3},"flaw":"repeated"}`
  with_files("The quick fox", fox, () => {
    write_rulings(for_ann() + [for_ann()[0]])
    run = run_command("--json --rulings rulings base Ann Bob")
    expect (run.exit_code, run.stderr) == (1, "")
    expect run.stdout.starts_with(`{"text":"The quick sly fox"`)
    expect run.stdout.ends_with("\"refused_rulings\":[{repeated},{repeated}]}\n")
  })
}

test "rulings whose conflicts are gone are stale, which alone makes the exit code 1"
    with scenarios {
  with_files("The quick fox", fox, () => {
    write_rulings(for_ann().reversed())
    expect run_command("--rulings rulings base Ann") == CommandResult {
      exit_code: 1,
      stdout: "A quick sly fox",
      stderr: """
        refused ruling at 0..3: no conflict has just these suggestions
        refused ruling at 10: no conflict has just these suggestions

        """,
    }
  })
}

test "a file with no rulings only adds two empty lists to --json" with scenarios {
  with_files(two_lines, insertions, () => {
    write_rulings([])
    expect run_command("--rulings rulings base Ann Bob Cy") == run_command("base Ann Bob Cy")

    today = run_command("--json base Ann Bob Cy")
    stdout = today.stdout.trim_suffix("}\n") + `,"settled":[],"refused_rulings":[]}` + "\n"
    expect run_command("--json --rulings rulings base Ann Bob Cy")
      == CommandResult { ..today, stdout }
  })
}

test "a bad file of rulings, or a second one, stops the run before any output" with scenarios {
  good = entry(insertions[..2], ["true", "false"])
  (written, options) = each(
    (good.replace("true", `"yes"`), ""),
    (good.replace("accept", "acept"), ""),
    (entry([], []), ""),
    (good, "--rulings rulings"),
  )

  with_files(two_lines, insertions, () => {
    write_rulings([written])
    run = run_command("--rulings rulings {options} base Ann Bob")
    expect (run.exit_code, run.stdout) == (2, "")
    expect run_command("--rulings x base Ann Bob") == CommandResult {
      exit_code: 2,
      stderr: "merge-suggestions: \"x\": no such file or folder\n",
    }
  })
}

test "a blank or half-marked worksheet, given back, changes nothing" with scenarios {
  with_files(two_lines, insertions, () => {
    today = run_command("base Ann Bob Cy")
    blank = run_command("--worksheet base Ann Bob Cy")
    expect blank == CommandResult {
      exit_code: 1,
      stderr: today.stderr,
      stdout: """
        \{"rulings": [
          \{"line": 2, "context": "One.\\nThe quick []fox", "wording": null, "suggestions": [
            \{"start": 15, "end": 15, "editor": "Ann", "text": "sly ", "accept": null},
            \{"start": 15, "end": 15, "editor": "Bob", "text": "old ", "accept": null}]}]}

        """,
    }

    half_marked = blank.stdout.replace(`"sly ", "accept": null`, `"sly ", "accept": true`)
    for contents in [blank.stdout, half_marked] {
      write_file("rulings", contents)
      expect run_command("--rulings rulings base Ann Bob Cy") == today
      expect run_command("--worksheet --rulings rulings base Ann Bob Cy").stdout == contents
    }
  })
}

const no_conflict = `"line": null, "context": "no conflict has just these suggestions"`

test "after a late file, the worksheet keeps the old rulings, and adds a blank one" with scenarios {
  with_files("The quick fox", fox, () => {
    write_rulings(for_ann())
    expect run_command("--rulings rulings base Ann Bob")
      == CommandResult { stdout: "A quick sly fox" }

    late = run_command("--rulings rulings base Ann Bob Dee")
    expect (late.exit_code, late.stdout) == (1, "A quick fox")
    expect late.stderr.ends_with("\nrefused ruling at 10: no conflict has just these suggestions\n")
    expect run_command("--worksheet --rulings rulings base Dee Bob Ann") == CommandResult {
      ..late,
      stdout: """
        \{"rulings": [
          \{"line": 1, "context": "[The] quick fox", "wording": null, "suggestions": [
            \{"start": 0, "end": 3, "editor": "Ann", "text": "A", "accept": true},
            \{"start": 0, "end": 3, "editor": "Bob", "text": "One", "accept": false}]},
          \{{no_conflict}, "wording": null, "suggestions": [
            \{"start": 10, "end": 10, "editor": "Ann", "text": "sly ", "accept": true},
            \{"start": 10, "end": 10, "editor": "Bob", "text": "old ", "accept": false}]},
          \{"line": 1, "context": "The quick []fox", "wording": null, "suggestions": [
            \{"start": 10, "end": 10, "editor": "Ann", "text": "sly ", "accept": null},
            \{"start": 10, "end": 10, "editor": "Bob", "text": "old ", "accept": null},
            \{"start": 10, "end": 10, "editor": "Dee", "text": "red ", "accept": null}]}]}

        """,
    }
  })
}

test "a ruling whose rival withdrew is reported until it's removed" with scenarios {
  with_files("The quick fox", fox[2..4], () => {
    write_rulings([entry(fox[2..4], ["false", "false"])])
    stale = CommandResult {
      exit_code: 1,
      stdout: "The quick sly fox",
      stderr: "refused ruling at 10: no conflict has just these suggestions\n",
    }

    expect run_command("--rulings rulings base Ann") == stale
    sheet = run_command("--worksheet --rulings rulings base Ann").stdout
    expect sheet == """
      \{"rulings": [
        \{{no_conflict}, "wording": null, "suggestions": [
          \{"start": 10, "end": 10, "editor": "Ann", "text": "sly ", "accept": false},
          \{"start": 10, "end": 10, "editor": "Bob", "text": "old ", "accept": false}]}]}

      """

    write_file("rulings", sheet)
    expect run_command("--rulings rulings base Ann") == stale

    write_rulings([entry(fox[2..4], ["null", "null"])])
    expect run_command("--worksheet --rulings rulings base Ann")
      == CommandResult { stdout: "\{\"rulings\": []}\n" }
  })
}

data Row { accept: Bool? }
data Entry { line: Int?, wording: Text?, suggestions: List<Row> }
data Sheet is Json { rulings: List<Entry> }

// Each entry's line, wording and marks.
fn outline(worksheet: Str) -> List<Text> {
  json.decode<Sheet>(worksheet).rulings.map(it => {
    marks = it.suggestions.map(row => row.accept)
    "{json.encode(it.line)} {json.encode(it.wording)} {json.encode(marks)}"
  })
}

test "a wording stays on the worksheet when it's stale or repeated" with scenarios {
  with_files("The quick fox", fox[2..4], () => {
    worded = entry(fox[2..4], ["null", "null"], `"wily "`)
    write_rulings([worded])
    expect outline(run_command("--worksheet --rulings rulings base Ann Bob Ann").stdout)
      == [`null "wily " [null,null]`, `1 null [null,null,null]`]

    write_rulings([worded, entry(fox[2..4], ["false", "true"])])
    run = run_command("--worksheet --rulings rulings base Ann Bob")
    repeated = "refused ruling at 10: another ruling is on the same conflict\n"
    expect run.stderr.ends_with(repeated.repeat(2))
    expect outline(run.stdout).sorted() == [`1 "wily " [null,null]`, `1 null [false,true]`]
  })
}

test "a merge with no conflicts has an empty worksheet, and --json has none" with scenarios {
  with_files(two_lines, insertions, () => {
    expect run_command("--worksheet base Ann") == CommandResult { stdout: "\{\"rulings\": []}\n" }

    run = run_command("--worksheet --json base Ann Bob")
    expect (run.exit_code, run.stdout) == (2, "")
  })
}

const led: [Edit] = [("Ann", 10, 10, "sly "), ("Bob", 10, 10, "old "), ("Cy", 0, 3, "A")]

test "--lead settles that editor's conflicts, and can't be given twice" with scenarios {
  with_files("The quick fox", led, () => {
    expect run_command("--lead Ann base Ann Bob Cy") == CommandResult { stdout: "A quick sly fox" }
    expect run_command("--lead Bob base Ann Bob Cy") == CommandResult { stdout: "A quick old fox" }

    twice = run_command("--lead Ann --lead Bob base Ann Bob Cy")
    expect (twice.exit_code, twice.stdout) == (2, "")
  })
}

test "a lead who's in no conflict only adds two empty lists to --json" with scenarios {
  lead = each("Cy", "ann")
  with_files("The quick fox", led, () => {
    today = run_command("base Ann Bob Cy")
    expect (today.exit_code, today.stdout) == (1, "A quick fox")
    expect run_command("--lead {lead} base Ann Bob Cy") == today

    as_json = run_command("--json base Ann Bob Cy")
    stdout = as_json.stdout.trim_suffix("}\n") + `,"settled":[],"refused_rulings":[]}` + "\n"
    expect run_command("--json --lead {lead} base Ann Bob Cy")
      == CommandResult { ..as_json, stdout }
  })
}

test "--json reports what the lead won just as if a ruling had settled it" with scenarios {
  edits = dog[..3] + [("Bob", 12, 15, "cat"), dog[3]]
  with_files("the big red dog ran", edits, () => {
    write_rulings([entry(edits[..4], ["false", "true", "false", "true"])])
    run = run_command("--json --lead Bob base Ann Bob Cy")
    expect run.exit_code == 0 and run.stdout.starts_with(`{"text":"the small red cat ran!"`)
    expect run == run_command("--json --rulings rulings base Ann Bob Cy")
  })
}

test "only the conflict that the lead isn't in is reported, and on the worksheet" with scenarios {
  with_files("The quick fox", fox[..2] + [fox[3], ("Cy", 10, 10, "red ")], () => {
    run = run_command("--lead Ann base Ann Bob Cy")
    expect run == CommandResult {
      exit_code: 1,
      stdout: "A quick fox",
      stderr: """
        conflict at 10: "The quick []fox"
          "Bob" inserts "old " at 10
          "Cy" inserts "red " at 10

        """,
    }

    expect run_command("--worksheet --lead Ann base Ann Bob Cy") == CommandResult {
      ..run,
      stdout: """
        \{"rulings": [
          \{"line": 1, "context": "The quick []fox", "wording": null, "suggestions": [
            \{"start": 10, "end": 10, "editor": "Bob", "text": "old ", "accept": null},
            \{"start": 10, "end": 10, "editor": "Cy", "text": "red ", "accept": null}]}]}

        """,
    }
  })
}

test "rulings come before the lead, and stay on the worksheet as they were" with scenarios {
  open = CommandResult {
    exit_code: 1,
    stdout: "A quick fox",
    stderr: """
      conflict at 10: "The quick []fox"
        "Ann" inserts "sly " at 10
        "Bob" inserts "old " at 10

      """,
  }

  clash = "refused ruling at 10: what it accepts still conflicts\n"
  (marks, expected) = each(
    (["false", "true"], CommandResult { stdout: "A quick old fox" }),
    (["null", "null"], CommandResult { stdout: "A quick sly fox" }),
    (["false", "null"], open),
    (["null", "true"], open),
    (["true", "null"], open),
    (["true", "true"], CommandResult { ..open, stderr: open.stderr + clash }),
  )

  with_files("The quick fox", led, () => {
    write_rulings([entry(led[..2], marks)])
    expect run_command("--lead Ann --rulings rulings base Ann Bob Cy") == expected

    today = run_command("--worksheet --rulings rulings base Ann Bob Cy")
    expect today.stdout.contains("\"sly \", \"accept\": {marks[0]}")
    expect run_command("--worksheet --lead Ann --rulings rulings base Ann Bob Cy")
      == CommandResult { ..expected, stdout: today.stdout }
  })
}

test "a late file doesn't hand the lead a conflict that was ruled against them" with scenarios {
  round = "--lead Ann --rulings rulings base Ann Bob Dee"
  with_files("The quick fox", fox, () => {
    for_bob = entry(fox[2..4], ["false", "true"])
    write_rulings([for_bob])
    late = run_command(round)
    stale = "refused ruling at 10: no conflict has just these suggestions\n"
    expect (late.exit_code, late.stdout) == (1, "A quick fox")
    expect late.stderr.starts_with("conflict at 10:") and late.stderr.ends_with(stale)

    sheet = run_command("--worksheet {round}")
    expect outline(sheet.stdout) == ["null null [false,true]", "1 null [null,null,null]"]
    write_file("rulings", sheet.stdout)
    expect (run_command(round), run_command("--worksheet {round}")) == (late, sheet)

    again = entry(fox[2..], ["false", "true", "false"])
    write_rulings([for_bob, again])
    expect run_command(round)
      == CommandResult { exit_code: 1, stdout: "A quick old fox", stderr: stale }

    write_rulings([again])
    expect run_command(round) == CommandResult { stdout: "A quick old fox" }
  })
}
