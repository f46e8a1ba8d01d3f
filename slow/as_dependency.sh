#!/bin/sh
# Adds the library to a new project, as a publishing tool's author would, and calls it from there.
set -eu

library=$PWD
scratch=$(mktemp -d)
trap 'rm -rf "$scratch"' EXIT

cd "$scratch"
stet new publisher tool empty
cd publisher
stet add "$library" press/merger

cat > src/main.stet <<'END'
import press/merger
import press/merger/rulings { Ruling }
import press/merger/suggestions { Suggestion }

fn main() {
  merged = merger.merge("The quick fox", [
    Suggestion.replace("Ann", 0, 3, "A"),
    Suggestion.insert("Ann", 10, "sly "),
    Suggestion.insert("Bob", 10, "old "),
  ])

  Console.print(merged.text)
  for conflict in merged.conflicts() { Console.print(conflict.editors().join(" and ")) }

  blank = merged.worksheet()[0].ruling
  ruling = Ruling.new(blank.marks, "sly old ")
  Console.print(merger.merge("The quick fox", blank.suggestions(), [ruling]).text)
}
END

stet run > out
printf 'A quick fox\nAnn and Bob\nThe quick sly old fox\n' | diff - out
