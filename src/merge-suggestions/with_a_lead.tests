// Runs the real main with a lead editor.
import server/scenarios { CommandResult, run_command, write_file }
import ./scenes { Edit, dog, entry, fox, outline, with_files, write_rulings }

const led: [Edit] = [("Ann", 10, 10, "sly "), ("Bob", 10, 10, "old "), ("Cy", 0, 3, "A")]

test "--lead settles that editor's conflicts, and can't be given twice" with scenarios {
  with_files("The quick fox", led, () => {
    expect run_command("--lead Ann base Ann Bob Cy") == CommandResult { stdout: "A quick sly fox" }
    expect run_command("--lead Bob base Ann Bob Cy") == CommandResult { stdout: "A quick old fox" }

    twice = run_command("--lead Ann --lead Bob base Ann Bob Cy")
    expect (twice.exit_code, twice.stdout) == (2, "")
  })
}

test "a lead who's in no conflict only adds two empty lists to --json" with scenarios {
  lead = each("Cy", "ann")
  with_files("The quick fox", led, () => {
    without_lead = run_command("base Ann Bob Cy")
    expect (without_lead.exit_code, without_lead.stdout) == (1, "A quick fox")
    expect run_command("--lead {lead} base Ann Bob Cy") == without_lead

    as_json = run_command("--json base Ann Bob Cy")
    stdout = as_json.stdout.trim_suffix("}\n") + `,"settled":[],"refused_rulings":[]}` + "\n"
    expect run_command("--json --lead {lead} base Ann Bob Cy")
      == CommandResult { ..as_json, stdout }
  })
}

test "--json reports what the lead won just as if a ruling had settled it" with scenarios {
  edits = dog[..3] + [("Bob", 12, 15, "cat"), dog[3]]
  with_files("the big red dog ran", edits, () => {
    write_rulings([entry(edits[..4], ["false", "true", "false", "true"])])
    run = run_command("--json --lead Bob base Ann Bob Cy")
    expect run.exit_code == 0 and run.stdout.starts_with(`{"text":"the small red cat ran!"`)
    expect run == run_command("--json --rulings rulings base Ann Bob Cy")
  })
}

test "only the conflict that the lead isn't in is reported, and on the worksheet" with scenarios {
  with_files("The quick fox", fox[..2] + [fox[3], ("Cy", 10, 10, "red ")], () => {
    run = run_command("--lead Ann base Ann Bob Cy")
    expect run == CommandResult {
      exit_code: 1,
      stdout: "A quick fox",
      stderr: """
        conflict at 10: "The quick []fox"
          "Bob" inserts "old " at 10
          "Cy" inserts "red " at 10

        """,
    }

    expect run_command("--worksheet --lead Ann base Ann Bob Cy") == CommandResult {
      ..run,
      stdout: """
        \{"rulings": [
          \{"line": 1, "context": "The quick []fox", "wording": null, "suggestions": [
            \{"start": 10, "end": 10, "editor": "Bob", "text": "old ", "accept": null},
            \{"start": 10, "end": 10, "editor": "Cy", "text": "red ", "accept": null}]}]}

        """,
    }
  })
}

test "rulings come before the lead, and stay on the worksheet as they were" with scenarios {
  open = CommandResult {
    exit_code: 1,
    stdout: "A quick fox",
    stderr: """
      conflict at 10: "The quick []fox"
        "Ann" inserts "sly " at 10
        "Bob" inserts "old " at 10

      """,
  }

  clash = "refused ruling at 10: what it accepts still conflicts\n"
  (marks, expected) = each(
    (["false", "true"], CommandResult { stdout: "A quick old fox" }),
    (["null", "null"], CommandResult { stdout: "A quick sly fox" }),
    (["false", "null"], open),
    (["null", "true"], open),
    (["true", "null"], open),
    (["true", "true"], CommandResult { ..open, stderr: open.stderr + clash }),
  )

  with_files("The quick fox", led, () => {
    write_rulings([entry(led[..2], marks)])
    expect run_command("--lead Ann --rulings rulings base Ann Bob Cy") == expected

    without_lead = run_command("--worksheet --rulings rulings base Ann Bob Cy")
    expect without_lead.stdout.contains("\"sly \", \"accept\": {marks[0]}")
    expect run_command("--worksheet --lead Ann --rulings rulings base Ann Bob Cy")
      == CommandResult { ..expected, stdout: without_lead.stdout }
  })
}

test "a late file doesn't hand the lead a conflict that was ruled against them" with scenarios {
  round = "--lead Ann --rulings rulings base Ann Bob Dee"
  with_files("The quick fox", fox, () => {
    for_bob = entry(fox[2..4], ["false", "true"])
    write_rulings([for_bob])
    late = run_command(round)
    stale = "refused ruling at 10: no conflict has just these suggestions\n"
    expect (late.exit_code, late.stdout) == (1, "A quick fox")
    expect late.stderr.starts_with("conflict at 10:") and late.stderr.ends_with(stale)

    sheet = run_command("--worksheet {round}")
    expect outline(sheet.stdout) == ["null null [false,true]", "1 null [null,null,null]"]
    write_file("rulings", sheet.stdout)
    expect (run_command(round), run_command("--worksheet {round}")) == (late, sheet)

    again = entry(fox[2..], ["false", "true", "false"])
    write_rulings([for_bob, again])
    expect run_command(round)
      == CommandResult { exit_code: 1, stdout: "A quick old fox", stderr: stale }

    write_rulings([again])
    expect run_command(round) == CommandResult { stdout: "A quick old fox" }
  })
}

const contested_pair: [Edit] = [("Ann", 4, 9, ""), ("Bob", 4, 9, "big"), ("Ann", 9, 9, "slow")]

test "a wording for a run of linked passages comes before the lead" with scenarios {
  with_files("The quick fox", contested_pair, () => {
    write_rulings([entry(contested_pair, ["null", "null", "null"], `"swift"`)])
    expect run_command("--lead Ann --rulings rulings base Ann Bob")
      == CommandResult { stdout: "The swift fox" }
  })
}

test "a ruling that leaves out half of a pair is stale, and keeps the lead out" with scenarios {
  round = "--lead Bob --rulings rulings base Ann Bob"
  with_files("The quick fox", contested_pair, () => {
    write_rulings([entry(contested_pair[..2], ["false", "true"])])
    expect run_command(round) == CommandResult {
      exit_code: 1,
      stdout: "The quick fox",
      stderr: """
        conflict at 4..9: "The [quick] fox"
          "Ann" deletes 4..9
          "Bob" replaces 4..9 with "big"
          "Ann" inserts "slow" at 9
        refused ruling at 4..9: no conflict has just these suggestions

        """,
    }

    expect outline(run_command("--worksheet {round}").stdout)
      == ["null null [false,true]", "1 null [null,null,null]"]
  })
}
