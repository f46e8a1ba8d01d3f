# Reviews

## 2027-01-06, at 88c6855

**No bug found.** Some cases follow the rules and could still hurt a user. They're listed below.

### What was tried
- 24,000 random merges through the built command, as text, JSON and worksheet, against a new model
  of README.md's rules. They had rulings, leads, quotes, duplicates, extreme positions, repetitive
  text and control characters. All agreed, and each worksheet, given back, led to the same text.
- 3,000 known revisions cut into edits, sent by one editor, by two alike, or shared between two.
  Each gave the known text.
- Files that were empty, cut short, malformed, not UTF-8, given twice or reached by a link. Piping
  the command into itself, closed, full and stalled outputs, and odd command lines.
- Library calls with an empty base, a blank lead, and one suggestion marked both ways.
- Four million characters with up to half a million suggestions: in repetitive text, all at one
  spot, and from 10,000 files. The most was 2.6 s and 700 MB, with a quarter of a million rulings.

### For the owner to decide
Each was seen, and the worst come first. The base is `The quick fox` unless another is given. In 2
and 3, Ann inserts `sly ` at 10, Bob inserts `old ` there, and every run has `--lead Ann`.

1. **A replacement that's sent as a deletion and an insertion can be half made.** Ann deletes 4..9
   and inserts `slow` at 9, and Bob replaces 4..9 with `slow`, so both want `The slow fox`. Edits
   that touch are independent, so the text is `The quickslow fox`, exit 1. With `--lead Bob` it's
   `The slowslow fox`, exit 0. It's that without a lead too, if Bob instead inserts `slow` at 4 and
   deletes 4..9. Should one editor's touching edits count as one?
2. **A late file can hand an overruled conflict back to the lead.** A ruling accepts Bob's and
   rejects Ann's. Then Dee inserts `red ` at 10. `--worksheet --rulings` reports the stale ruling,
   exit 1, but prints `{"rulings": []}`, so there's no entry to rule on again. Merging with that file
   gives `The quick sly fox`, exit 0. Should a conflict that a stale ruling overlaps stay on the
   worksheet?
3. **The lead wins against a half-marked ruling, without warning.** If Ann's is marked `false` and
   Bob's is left null, or Bob's is `true` and Ann's is left null, the entry is undecided. The text is
   `The quick sly fox`, exit 0. Should an entry with any mark keep the lead out?
4. **Editors who want the same text can get another, if one of them makes the fix twice.** In
   `very very very good`, Ann deletes 0..5 and 5..10, and Bob deletes 5..10 and 10..15. Each file
   alone gives `very good`, and together they give `good`, exit 0. Should that be a conflict?
5. **A fix that's bundled with another change is made twice,** as README.md says. In
   `on the the mat`, Ann deletes 3..7 and Bob replaces 7..14 with `rug`: `on rug`, exit 0.
6. **Without quotes, the wrong base goes unnoticed,** as README.md says. Each of these exits with 0.
   Should there be a way to require quotes?
   - If the base begins with a byte-order mark, replacing 4..9 with `slow` gives `Theslowk fox`.
   - The ruling of 2, replayed on the base `A very slow hen`, gives `A very sloold w hen`.
   - If the name is forgotten, as in `--lead base.txt ann.json bob.json`, Bob's edits are merged
     into Ann's JSON. A run with no suggestion files at all prints the base.
7. **The lead's own suggestions can keep their conflict open,** which is the question in NOTES.md.
   If Ann inserts both `sly ` and `big ` at 10, `--lead Ann` leaves the base wording, with the
   conflict reported and exit 1. Nothing is lost, but the ticket has every such conflict settled.
