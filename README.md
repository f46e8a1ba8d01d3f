# Suggestion merger

A Stet library, with a small command, that merges several editors' suggestions into the base text
that they all marked up. Compatible edits are shifted into place. Overlapping edits whose outcome
would depend on their order are refused, and the base wording stays there.

## The command

    $ stet release -o out/merge-suggestions
    $ out/merge-suggestions demo/base.txt demo/ann.json demo/bob.json
    The brown fox jumps over the lazy dog!
    conflict at 26: "ry very quick brown []fox jumps over teh l"
      "Ann" inserts "sly " at 26
      "Bob" inserts "old " at 26

The merged text goes to standard output, and what was refused to standard error. With `--json`,
standard output gets one object instead, with the `text` and the lists `applied`, `conflicts` and
`invalid`, whose fields are the library's.

The base is UTF-8 text. Each editor's file is JSON, and all its fields are required:

    {"editor": "Ann", "suggestions": [{"start": 41, "end": 44, "text": "the"}]}

A suggestion puts `text` in place of the base text from `start` up to, but not including, `end`. An
insertion has `start` equal to `end`, and a deletion has an empty `text`.

The exit code is 0 if every suggestion was applied, 1 if any was refused, 2 for a wrong command line
or a file that can't be read or parsed, and 3 if the output couldn't be written.

## The library

It's src/merger.stet, with src/suggestions.stet and src/groups.stet, and does no input or output.

    import ./merger
    import ./suggestions { Suggestion }

    test "the README's example" {
      merged = merger.merge("The quick fox", [
        Suggestion.replace("Ann", 0, 3, "A"),
        Suggestion.insert("Ann", 10, "sly "),
        Suggestion.insert("Bob", 10, "old "),
      ])

      expect merged.text == "A quick fox"
      expect merged.conflicts()[0].editors() == ["Ann", "Bob"]
      expect merged.conflicts()[0].in_merged.start == 8
    }

`applied()` and `conflicts()` return passages. Each has its `suggestions`, its `base_wording`, its
place `in_base`, and its rebased place `in_merged`. `invalid` lists the suggestions that end before
they start, reach outside the text or insert nothing. Those are refused alone.

## How edits combine

- **Positions count Unicode code points from 0,** and always refer to the base text.
- **Two edits overlap** if they share a character, if one inserts strictly inside the other, or if
  both insert at the same spot.
- **Edits that merely touch are independent,** and keep the order of the base text. An insertion at
  the start of a replaced or deleted passage goes before it, and one at its end goes after it.
- **Edits joined by a chain of overlaps form one passage.** If they all ask for the same wording, as
  deletions do, it's written once in place of the whole passage. Otherwise they're all refused.
- **Replacing a passage with its own words asks to let it stand.** That conflicts with every
  overlapping edit but an identical one.

## What's proved, and what's only tested

`merge` always returns, unless memory runs out: it's proved to end, and never to panic. The command
is proved never to panic too. Proved of every result:
- Applying the accepted suggestions one at a time, in any order, gives exactly the merged text.
- Each conflict has two orders that give different texts, unless it's there to let a passage stand.
- Listing the suggestions in another order gives the very same result.
- Each suggestion is reported once, in `applied()`, `conflicts()` or `invalid`, and it's invalid
  exactly for the three reasons above. `is_clean()` is true exactly if all of them were applied.
- `editors()` names everyone with a suggestion in the passage and nobody else, sorted, once each.
- Each passage is exactly one chain of overlaps, and is a conflict exactly if its suggestions ask for
  different wordings, or one lets a passage stand that another overlaps only in part. So no editor
  overrules another, what's let stand is kept, and a conflict holds up nothing outside it.
- The merged text has the suggested wording in each applied passage, and the base wording in each
  conflict, at the places reported. The text before, between and after the passages is unchanged.

Proved of the command:
- It merges the base file's text with every suggestion of every file, as the file gives it. If a file
  can't be read or parsed, nothing goes to standard output.
- Standard output is exactly the merged text, or with `--json`, an object that reads back as the text
  and the three lists. Without `--json`, each refused suggestion has a line that names its editor.
- After a merge is printed, the exit code is 0 if it was clean and otherwise 1. A failed run exits
  with neither.

Only tested:
- That the proofs' idea of applying an edit, in src/in_turn.stet, agrees with a second model. The
  library is compared with that one too, in every order of every three edits of a three-letter text
  with three wordings, and of random sets of up to five.
- The command line, the JSON field names, the rest of the report's wording, and which failure exits
  with 2 and which with 3. The command's two reports are compared with the model on random files.
- Size. Half a million suggestions on four million characters take about a second and 300 MB.
