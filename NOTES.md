# Notes

## Open questions
- **Two editors insert the same words at the same spot: once or twice?** The spec refuses only
  *different* insertions there. We write the words once, since two editors who add the same missing
  comma don't want two commas.
- **What does applying an edit do to an overlapping one that was applied before it?** The spec
  doesn't say, and "every order gives the same text" depends on it. We take it that the later edit
  overwrites the earlier one's wording. So overlapping suggestions merge when they all ask for the
  same wording, and a deletion that overlaps a replacement at all is a conflict.
- **Should the same wording merge when the passages differ?** We merge it, so the result can be a
  text that neither editor wanted. If one shortens the first "very very" of "very very very good" to
  "very", and another the last, it becomes "very good". We could refuse all but deletions there.
- **Does a suggestion to let a passage stand merge with an overlapping one in the same words?** Only
  if both are about the very same passage. Otherwise we refuse them, though every order gives one
  text. Merging them would turn "ha ha ha" into "ha ha" when two editors each let a "ha ha" stand.
- **How far does a conflict reach?** We refuse every suggestion that's joined to it by a chain of
  overlaps, even one that agrees with its own neighbor. Applying that one would change part of a
  refused suggestion's passage, where the spec wants the base wording left intact.

## Rules that must always hold
1. Overlapping suggestions are applied only if every order of applying them gives the same text.
2. The order in which editors or suggestions are listed never changes the result.
3. No suggestion goes missing: each is reported once, as applied or as refused.
4. A conflict names its editors and its passage, and the base wording there is left intact.
5. A conflict, or a faulty suggestion, doesn't hold up an unrelated edit.
6. An applied edit lands on the words it was aimed at, and text that nobody edited never changes.
7. A suggestion that misquotes the base changes nothing, and holds up nothing.

## Other rules that a user would notice
- One editor's suggestions are treated like anyone else's, so they can conflict with each other. Two
  files may name the same editor.
- Replacing a passage with its own words is a suggestion to let it stand, and conflicts with an
  overlapping change.
- The base is never normalized. A byte-order mark and a combining accent each count as one position,
  and CR LF as two.
- A suggestion file that's malformed, has an unknown field or has a blank editor's name stops the
  command before any output, since the conflicts can't be known without it.
- A quote that's `null` counts as not given. An empty one is given, and is checked.
- The library itself takes any editor's name, even a blank one.
