# Notes

## Open questions
- **Two editors insert the same words at the same spot: once or twice?** The spec refuses only
  *different* insertions there. We write the words once, since two editors who add the same missing
  comma don't want two commas.
- **What does applying an edit do to an overlapping one that was applied before it?** The spec
  doesn't say, and "every order gives the same text" depends on it. We take it that the later edit
  overwrites the earlier one's wording. So a deletion that overlaps a replacement is a conflict.
- **How far does a conflict reach?** We refuse every suggestion that's joined to it by a chain of
  overlaps, even one that agrees with its own neighbor. Applying that one would change part of a
  refused suggestion's passage, where the spec wants the base wording left intact.

## Rules that must always hold
1. Overlapping suggestions are applied only if every order of applying them gives the same text.
2. The order in which editors or suggestions are listed never changes the result.
3. No suggestion goes missing: each is reported once, as applied or as refused.
4. A conflict names its editors and its passage, and the base wording there is left intact.
5. A conflict, or a faulty suggestion, doesn't hold up an unrelated edit.
6. An applied edit lands on the words it was aimed at, and text that nobody edited never changes.
7. A suggestion that misquotes the base changes nothing, and holds up nothing.
8. An applied passage reads as each of its editors wanted. Only deletions can add up to more.

## Other rules that a user would notice
- One editor's suggestions are treated like anyone else's, so they can conflict with each other. Two
  files may name the same editor.
- Replacing a passage with its own words is a suggestion to let it stand, and conflicts with an
  overlapping change.
- The base is never normalized. A byte-order mark and a combining accent each count as one position,
  and CR LF as two.
- A suggestion file that's malformed, has an unknown field or has a blank editor's name stops the
  command before any output, since the conflicts can't be known without it.
- A quote that's `null` counts as not given. An empty one is given, and is checked.
- The library itself takes any editor's name, even a blank one.
