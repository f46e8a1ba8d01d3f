#!/usr/bin/env python3
# Runs the built program, $PROGRAM, on rounds of fifty thousand rulings on four million characters,
# and on as many conflicts that a lead wins.
import json

from program import Program

COUNT = 50_000
WIDTH = 80
SIZE = COUNT * WIDTH

program = Program(time_limit=20)


# Writes the files, and returns the entries of their worksheet with all but Cy's accepted.
def overrule_cy(base, edits_by_editor):
    program.write("base", base)
    program.write_edits(edits_by_editor)
    entries = json.loads(program.run(edits_by_editor, "--worksheet").stdout)["rulings"]
    for entry in entries:
        for suggestion in entry["suggestions"]:
            suggestion["accept"] = suggestion["editor"] != "Cy"
    return entries


def rule(entries, *options):
    program.write("rulings", json.dumps({"rulings": entries}))
    return program.run(["Ann", "Bob", "Cy"], "--rulings", "rulings", *options)


def led_by(lead):
    done = program.run(["Ann", "Bob", "Cy"], "--lead", lead)
    assert (done.returncode, done.stderr) == (0, "")
    return done.stdout


def in_each_line(start, end, text):
    return [(offset + start, offset + end, text) for offset in range(0, SIZE, WIDTH)]


# Each line has a conflict between a fix and an insertion.
LINE = "Thé 🦊 sat on the the mat".ljust(WIDTH - 1, ".") + "\n"
entries = overrule_cy(LINE * COUNT, {
    "Ann": in_each_line(13, 17, ""),
    "Bob": in_each_line(17, 21, ""),
    "Cy": in_each_line(17, 17, "old "),
})
assert [entry["line"] for entry in entries] == list(range(1, COUNT + 1))
done = rule(entries[::-1])
assert (done.returncode, done.stderr) == (0, "")
assert done.stdout == LINE.replace("the the", "the") * COUNT
assert json.loads(rule(entries, "--worksheet").stdout)["rulings"] == entries

report = json.loads(rule(entries * 2, "--json").stdout)
assert (len(report["conflicts"]), len(report["refused_rulings"])) == (COUNT, 2 * COUNT)

assert led_by("Cy") == LINE.replace("the the", "the old the") * COUNT
half = entries[::2]
assert json.loads(rule(half, "--lead", "Cy", "--worksheet").stdout)["rulings"] == half
report = json.loads(rule(entries * 2, "--lead", "Cy", "--json").stdout)
assert (len(report["conflicts"]), len(report["refused_rulings"])) == (COUNT, 2 * COUNT)
assert len(json.loads(rule(half, "--lead", "Cy", "--json").stdout)["settled"]) == COUNT

# Without Bob's file those last rulings are stale, and are all kept.
done = program.run(["Ann", "Cy"], "--rulings", "rulings", "--worksheet")
kept = json.loads(done.stdout)["rulings"]
assert [it["suggestions"] for it in kept] == [it["suggestions"] for it in half]
assert all(it["line"] is None for it in kept)

# In a text of one letter, what each ruling accepts could be made anywhere.
entries = overrule_cy("a" * SIZE, {
    "Ann": in_each_line(0, 3, ""),
    "Bob": in_each_line(70, 73, ""),
    "Cy": in_each_line(0, 73, "b"),
})
done = rule(entries)
assert (done.returncode, done.stdout, done.stderr) == (0, "a" * (SIZE - 3 * COUNT), "")
assert led_by("Bob") == "a" * (SIZE - 3 * COUNT)

# One conflict covers all of that text, and has every suggestion.
entries = overrule_cy("a" * SIZE, {
    "Ann": in_each_line(0, 3, ""),
    "Bob": in_each_line(40, 40, "a"),
    "Cy": [(0, SIZE, "b")],
})
done = rule(entries)
assert (len(entries), done.returncode, done.stdout) == (1, 0, "a" * (SIZE - 2 * COUNT))
assert led_by("Ann") == "a" * (SIZE - 3 * COUNT)
