#!/usr/bin/env python3
# Runs the built program, $PROGRAM, on far more than a book's worth of text and suggestions.
from program import Program

SENTENCE = "Thé quick brown 🦊 jumps over the lazy dog.\n"
COUNT = 100_000

program = Program(time_limit=60)


def merge(edits_by_editor):
    program.write_edits(edits_by_editor)
    return program.run(edits_by_editor)


def in_each_sentence(start, end, text):
    offsets = range(0, COUNT * len(SENTENCE), len(SENTENCE))
    return [(offset + start, offset + end, text) for offset in offsets]


program.write("base", SENTENCE * COUNT)

# Each sentence has two overlapping deletions, a replacement and a conflict.
run = merge({
    "Ann": in_each_sentence(4, 12, "") + in_each_sentence(33, 37, "idle"),
    "Bob": in_each_sentence(33, 37, "old") + in_each_sentence(10, 16, ""),
    "Cy": in_each_sentence(18, 23, "vaults"),
})
assert run.returncode == 1
assert run.stdout == "Thé 🦊 vaults over the lazy dog.\n" * COUNT
assert len(run.stderr.splitlines()) == 3 * COUNT

# One chain of overlapping deletions runs from the first sentence to the last.
chain = in_each_sentence(0, len(SENTENCE) + 1, "")[:-1]
run = merge({"Ann": chain[::2], "Bob": chain[1::2]})
assert (run.returncode, run.stdout, run.stderr) == (0, SENTENCE[1:], "")

# Every suggestion overlaps every other.
run = merge({"Ann": [(0, COUNT * len(SENTENCE), str(n)) for n in range(COUNT)]})
assert run.returncode == 1
assert run.stdout == SENTENCE * COUNT
assert len(run.stderr.splitlines()) == 1 + COUNT

# In a text of one letter, every edit could be made anywhere, whatever its length.
SIZE = 4_000_000
program.write("base", "a" * SIZE)

# One editor means every one of these.
run = merge({"Ann": [(at, at + 1, "") for at in range(0, SIZE, 16)]
             + [(at, at, "aa") for at in range(8, SIZE, 16)]})
assert (run.returncode, run.stdout, run.stderr) == (0, "a" * (SIZE + SIZE // 16), "")

# The two ends of the text make one fix, and many such fixes make one conflict.
run = merge({"Ann": [(0, 7, "")], "Bob": [(SIZE - 7, SIZE, "")]})
assert (run.returncode, run.stdout, run.stderr) == (0, "a" * (SIZE - 7), "")

lengths = range(1, 250_001)
run = merge({"Ann": [(0, n, "") for n in lengths], "Bob": [(SIZE - n, SIZE, "") for n in lengths]})
assert (run.returncode, run.stdout) == (1, "a" * SIZE)
assert len(run.stderr.splitlines()) == 1 + 2 * len(lengths)

# Pairs link every passage into one run, which a single rival turns into one conflict.
starts = range(0, SIZE, 16)
tracked = [(at, at + 16, "") for at in starts] + [(at, at, "b") for at in starts]
run = merge({"Ann": tracked})
assert (run.returncode, run.stdout, run.stderr) == (0, "b" * len(starts), "")

run = merge({"Ann": tracked, "Bob": [(SIZE - 2, SIZE - 1, "c")]})
assert (run.returncode, run.stdout) == (1, "a" * SIZE)
assert len(run.stderr.splitlines()) == 2 + len(tracked)
