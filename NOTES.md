# Notes

## Open questions
- **What if the lead's own suggestions in a conflict conflict with each other?** The ticket has them
  all accepted and made, but if the lead inserts both "sly " and "old " at one spot, the text would
  depend on their order, against rule 1. Giving two overlapping passages the same wording would go
  against rule 8. So that conflict stays open, with nobody's suggestions rejected, until a ruling
  settles it. The lead still wins their other conflicts.

## Rules that must always hold
1. Overlapping suggestions are applied only if every order of applying them gives the same text. A
   later edit overwrites an earlier one that it overlaps, but a fix that's already made isn't made
   again, and letting a passage stand writes nothing unless there's a change to undo.
2. The order in which editors, suggestions or rulings are listed never changes the result.
3. No suggestion goes missing: each is reported once, as applied, accepted, rejected, in an open
   conflict or invalid.
4. An open conflict names its editors and its passage, and the base wording there is left intact.
5. An open conflict, or a faulty suggestion, doesn't hold up an unrelated edit.
6. An applied edit lands on the words it was aimed at, and text that nobody edited never changes.
7. A suggestion that misquotes the base changes nothing, and holds up nothing.
8. An applied passage reads as each of its editors wanted. Only deletions can add up to more.
   If their passage ends with white space and lies between two characters that aren't, it reads as
   at least one of them wanted.
9. If several editors each make one suggestion, and each alone would give the same text, the merge
   is clean and gives that text.
10. A ruling never decides a suggestion that it doesn't list, and changes no text outside its own
    conflict. Conflicts are found before any ruling. Rule 18 is the one exception.
11. A passage that's settled by marks reads as it would if the suggestions that its ruling accepts
    were the only ones in the merge. One that's settled by a wording reads as that wording.
12. A ruling that's undecided or refused changes nothing, and holds up no ruling on another
    conflict. Rule 18 is the one exception.
13. The lead never overrides a ruling that settles a conflict, and has no effect on which rulings
    are refused, or why.
14. Naming a lead changes no text outside the conflicts that they have a suggestion in.
15. A passage that the lead won reads as it would if their suggestions in it were the only ones in
    the merge. Those are all accepted, and everyone else's are rejected.
16. Both halves of a pair are applied, or both are in the same conflict.
17. The worksheet never loses a mark or a wording.
18. The lead never wins a conflict that has a suggestion of a marked entry.

## Other rules that a user would notice
- One editor's suggestions can conflict with each other.
- Editors are told apart by their exact names, so two files with the same name are one editor's.
- The base is never normalized. A byte-order mark and a combining accent each count as one position,
  and CR LF as two.
- A suggestion file that's malformed, has an unknown field or has a blank editor's name stops the
  command before any output, since the conflicts can't be known without it.
- A quote that's `null` counts as not given. An empty one is given, and is checked.
- The library itself takes any editor's name, even a blank one.
- Each ruling is judged alone. Suggestions that two different rulings accept are never one fix.
- A suggestion that's in a conflict twice has two marks, and they may differ.
- Refused rulings with the same span are listed as stale, then repeated, then clash.
- In a rulings file, `line` and `context` may hold any JSON value, and a blank editor's name only
  makes its entry stale.
- Giving `--rulings` twice is a wrong command line, since one of the files would be ignored.
- A ruling may accept one half of a pair and reject the other.
- In a conflict that the lead won, another editor's suggestion is rejected even if it's the same as
  the lead's, or could have been made beside it.
- A blank entry makes a decided one on the same conflict repeated. The next worksheet drops the
  blank one, so the decided one then counts.
