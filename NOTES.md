# Notes

## Rules that must always hold
- Overlapping suggestions are applied only if every order of applying them gives the same text. A
  later edit overwrites an earlier one that it overlaps, but a fix that's already made isn't made
  again, and letting a passage stand writes nothing unless there's a change to undo.
- The order in which editors, suggestions or rulings are listed never changes the result.
- No suggestion goes missing: each is reported once, as applied, accepted, rejected, in an open
  conflict or invalid.
- An open conflict names its editors and its passage, and the base wording there is left intact.
- An open conflict holds up no unrelated edit. An invalid suggestion, such as one that misquotes the
  base, changes nothing and holds up nothing.
- An applied edit lands on the words it was aimed at, and text that nobody edited never changes.
- An applied passage reads as each of its editors wanted. Only deletions can add up to more. If
  their passage ends with white space and lies between two characters that aren't, it reads as at
  least one of them wanted.
- If several editors each make one suggestion, and each alone would give the same text, the merge is
  clean and gives that text.
- Both halves of a pair are applied, or both are in the same conflict.
- A settled passage reads as its ruling's wording, if there's one, and otherwise as it would if its
  accepted suggestions were the only ones in the merge. Where the lead won, all of theirs are
  accepted, and everyone else's are rejected.
- Conflicts are found first, then rulings are judged, and the lead comes last. So the lead overrides
  no ruling, and has no effect on which are refused, or why. A ruling decides only the suggestions
  that it lists, and changes no text outside its own conflict. One that's undecided or refused
  changes nothing, and holds up no ruling on another conflict. A ruling's one other effect is that,
  if it's marked, the lead never wins a conflict that has any of its suggestions.
- Naming a lead changes no text outside the conflicts that they have a suggestion in.
- The worksheet never loses a mark or a wording.

## Other rules that a user would notice
- One editor's suggestions can conflict with each other.
- Editors are told apart by their exact names, so two files with the same name are one editor's.
- The base is never normalized. A byte-order mark and a combining accent each count as one position,
  and CR LF as two.
- A suggestion file that has an unknown field or a blank editor's name counts as one that can't be
  parsed. The library itself takes any name, even a blank one.
- A quote that's `null` counts as not given. An empty one is given, and is checked.
- Suggestions that two different rulings accept are never one fix.
- A suggestion that's in a conflict twice has two marks, and they may differ.
- A ruling may accept one half of a pair and reject the other.
- Refused rulings with the same span are listed as stale, then repeated, then clash.
- In a rulings file, `line` and `context` may hold any JSON value, and a blank editor's name only
  makes its entry stale.
- Giving `--rulings` twice is a wrong command line, since one of the files would be ignored.
