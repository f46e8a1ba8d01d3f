# Reviews

## 2027-01-06, at 88c6855

**No bug found.** Some cases follow the rules and could still hurt a user. They're listed below.

### What was tried
- 24,000 random merges through the built command, as text, JSON and worksheet, against a new model
  of README.md's rules. They had rulings, leads, quotes, duplicates, extreme positions, repetitive
  text and control characters. All agreed, and each worksheet, given back, led to the same text.
- 3,000 known revisions cut into edits, sent by one editor, by two alike, or shared between two.
  Each gave the known text.
- Files that were empty, cut short, malformed, not UTF-8, given twice or reached by a link. Piping
  the command into itself, closed, full and stalled outputs, and odd command lines.
- Library calls with an empty base, a blank lead, and one suggestion marked both ways.
- Four million characters with up to half a million suggestions: in repetitive text, all at one
  spot, and from 10,000 files. The most was 2.6 s and 700 MB, with a quarter of a million rulings.

### For the owner to decide
Each was seen, and the worst come first. The base is `The quick fox` unless another is given. In 2
and 3, Ann inserts `sly ` at 10, Bob inserts `old ` there, and every run has `--lead Ann`.

1. **A replacement that's sent as a deletion and an insertion can be half made.** Ann deletes 4..9
   and inserts `slow` at 9, and Bob replaces 4..9 with `slow`, so both want `The slow fox`. Edits
   that touch are independent, so the text is `The quickslow fox`, exit 1. With `--lead Bob` it's
   `The slowslow fox`, exit 0. It's that without a lead too, if Bob instead inserts `slow` at 4 and
   deletes 4..9. Should one editor's touching edits count as one?
2. **A late file can hand an overruled conflict back to the lead.** A ruling accepts Bob's and
   rejects Ann's. Then Dee inserts `red ` at 10. `--worksheet --rulings` reports the stale ruling,
   exit 1, but prints `{"rulings": []}`, so there's no entry to rule on again. Merging with that file
   gives `The quick sly fox`, exit 0. Should a conflict that a stale ruling overlaps stay on the
   worksheet?
3. **The lead wins against a half-marked ruling, without warning.** If Ann's is marked `false` and
   Bob's is left null, or Bob's is `true` and Ann's is left null, the entry is undecided. The text is
   `The quick sly fox`, exit 0. Should an entry with any mark keep the lead out?
4. **Editors who want the same text can get another, if one of them makes the fix twice.** In
   `very very very good`, Ann deletes 0..5 and 5..10, and Bob deletes 5..10 and 10..15. Each file
   alone gives `very good`, and together they give `good`, exit 0. Should that be a conflict?
5. **A fix that's bundled with another change is made twice,** as README.md says. In
   `on the the mat`, Ann deletes 3..7 and Bob replaces 7..14 with `rug`: `on rug`, exit 0.
6. **Without quotes, the wrong base goes unnoticed,** as README.md says. Each of these exits with 0.
   Should there be a way to require quotes?
   - If the base begins with a byte-order mark, replacing 4..9 with `slow` gives `Theslowk fox`.
   - The ruling of 2, replayed on the base `A very slow hen`, gives `A very sloold w hen`.
   - If the name is forgotten, as in `--lead base.txt ann.json bob.json`, Bob's edits are merged
     into Ann's JSON. A run with no suggestion files at all prints the base.
7. **The lead's own suggestions can keep their conflict open,** which is the question in NOTES.md.
   If Ann inserts both `sly ` and `big ` at 10, `--lead Ann` leaves the base wording, with the
   conflict reported and exit 1. Nothing is lost, but the ticket has every such conflict settled.

## 2027-01-06, second review, at 2a0e93c

**No bug found.** This review looked where the first didn't, and has six more cases for the owner.

### What was tried
- Odd JSON in suggestion and rulings files: repeated keys, fractions, huge numbers, half a surrogate
  pair, a byte-order mark, UTF-16, two documents in one file and deep nesting. Each was read rightly
  or refused with exit 2. So were leads with names like `none`, `-x` and `a=b`.
- Every Unicode character in the base, a name, a wording and a quote, through the worksheet and
  back. Nothing was altered, and standard error had its control characters escaped.
- 4,000 pairs of edits in repeating texts of up to 20,000 characters, with stray letters at the
  edges of the blocks that src/repeats.stet compares. About half were one fix, and all were right.
- A base that was replaced by renaming while in use, or came through a pipe. The worksheet's `line`
  with four kinds of line ending. slow/as_dependency.sh, which passed.
- Other large shapes: a book with every paragraph doubled, 20 editors who each replace the whole
  book, 250,000 nested deletions, 100,000 long wordings that are nearly equal, 200,000 repeated or
  stale rulings, and a text that almost repeats. Each took under 2 s. Half a million deletions in
  forty million characters of one letter took 6 s.
- Everyday editing: moving a sentence, deleting a word with its space, adding an ending, and
  resending or withdrawing a file. That gave the cases below.

### For the owner to decide
Each was seen, and follows the written rules. The worst come first, numbered on from the first
review's. The base is `The quick fox` unless another is given.

8. **A moved sentence can vanish.** In `One. Two. Three. `, Ann moves the first sentence to the end,
   by deleting 0..5 and inserting `One. ` at 17. Bob inserts `Four. ` at 17. With `--lead Bob`, the
   text is `Two. Three. Four. `, exit 0, and the worksheet is empty, though nobody wanted `One.`
   gone. Without a lead it's gone too, but the conflict is reported. If Bob instead replaces 0..3
   with `Uno` and leads, it's there twice: `Uno. Two. Three. One. `, exit 0. Should an editor be
   able to tie suggestions together?
9. **Overlapping deletions can run two words together.** In `The very quick brown fox`, Ann deletes
   ` very` at 3..8, and Bob deletes `very quick ` at 4..15. Each leaves a space, but the merge is
   `Thebrown fox`, exit 0. Likewise, if Ann deletes 3..9 and resends that as 4..10, her two files
   give `Thefox`, exit 0. Should such deletions conflict, or be named among README.md's limits?
10. **An ending that's added to a word outlives the word.** Bob inserts `est` at 9, with
    `"follows": "quick"`. If Ann deletes 3..9, the text is `Theest fox`, exit 0. If she replaces
    4..9 with `big`, it's `The bigest fox`, exit 0. Should an insertion conflict with a change to
    the words that it quotes?
11. **Different insertions at one spot are both made, if one is sent as a replacement.** Ann
    replaces 10..13 with `fox,`, and Bob inserts `;` at 13. The text is `The quick fox,;`, exit 0.
    Should they conflict, as two plain insertions do?
12. **A rejected suggestion comes back when its rival's file is left out.** A ruling rejects both
    Ann's `sly ` and Bob's `old ` at 10. Without Bob's file, the ruling is reported as stale, exit
    1, and the next worksheet drops it. Merging with that gives `The quick sly fox`, exit 0. Giving
    Ann's file twice makes a ruling there stale too, and the next worksheet loses its typed wording.
    Should the worksheet keep stale entries until they're removed by hand?
13. **An edit can part a letter from its combining accent, even with a quote.** The base is `cafe`,
    U+0301 and ` au lait`. Replacing 0..4 with `the`, with `"was": "cafe"`, gives `thé au lait`,
    exit 0. Should a position just before a combining mark be invalid?
