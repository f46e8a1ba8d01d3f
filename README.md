# Suggestion merger

Several editors mark up their own copies of one manuscript, and someone has to put their suggestions
together. This program does that. It makes the edits that fit together, and makes a fix only once if
several editors suggest it. Where edits conflict, it keeps the original words and tells you who
wanted what. You can then settle each conflict with a ruling, or name a lead editor who wins it.

It's a command, and also a library for programs that are written in Stet.

## Merging suggestions

Build the command from the top of this folder.

    stet build src/merge-suggestions -o out/merge-suggestions

Give it the *base*, which is the text that all the editors marked up, and then each editor's file of
suggestions. The folder demo/ has a small example.

    $ cat demo/base.txt
    The very very quick brown fox jumps over teh lazy dog.
    $ out/merge-suggestions demo/base.txt demo/ann.json demo/bob.json
    The brown fox jumps over the lazy dog!
    conflict at 26: "ry very quick brown []fox jumps over teh l"
      "Ann" inserts "sly " at 26
      "Bob" inserts "old " at 26

The first line is the merged text, which goes to standard output. It has both editors' overlapping
deletions, Ann's spelling fix and Bob's exclamation mark. The other lines go to standard error, and
say what was refused. Ann and Bob want different words before "fox", so neither is put in. The exit
code is 1 here, and is 0 when nothing is refused.

The base is UTF-8 text. Each editor's file is JSON, and all these fields are required:

    {"editor": "Ann", "suggestions": [{"start": 41, "end": 44, "text": "the"}]}

A suggestion puts `text` in place of the base text from `start` up to, but not including, `end`.
Positions count Unicode code points from 0, and always refer to the base. An insertion has `start`
equal to `end`, and a deletion has an empty `text`.

A suggestion may also quote the base, so that it's refused if its positions were miscounted. `was`
is exactly the base text from `start` to `end`. `follows` is text that ends exactly at `start`, so
an insertion can be checked too. Quotes don't affect how edits combine.

    {"start": 41, "end": 44, "text": "the", "was": "teh", "follows": "over "}

A suggestion is *invalid* if it ends before it starts, reaches outside the text, inserts nothing or
misquotes the base. It's refused alone, for the first of these flaws that it has.

## Settling conflicts with rulings

A *ruling* is the managing editor's decision on a conflict. Rulings are kept in a file, and replayed
each time that the merge is run.

**Get the worksheet.** `--worksheet` prints an entry for each conflict, in place of the text. The
conflicts are still reported on standard error.

    $ out/merge-suggestions --worksheet demo/base.txt demo/ann.json demo/bob.json > sheet.json
    conflict at 26: "ry very quick brown []fox jumps over teh l"
      "Ann" inserts "sly " at 26
      "Bob" inserts "old " at 26
    $ cat sheet.json
    {"rulings": [
      {"line": 1, "context": "ry very quick brown []fox jumps over teh l", "wording": null, "suggestions": [
        {"start": 26, "end": 26, "editor": "Ann", "text": "sly ", "accept": null},
        {"start": 26, "end": 26, "editor": "Bob", "text": "old ", "accept": null}]}]}

**Fill it in.** `line` and `context` only help you find the passage in the base. You have three
choices for each entry.
- Set every `accept` to `true` or `false`. The passage then reads as it would if the accepted
  suggestions were the only ones in the merge, so rejecting them all keeps the base wording.
- Give a `wording`, even an empty one. It replaces the whole passage, which is in brackets in
  `context`, and rejects all its suggestions.
- Leave it *undecided*, with no wording and some `accept` null or missing. It settles nothing, and
  is never refused.

**Merge with it.** Here `sed` stands in for your text editor, and accepts Ann's suggestion and
rejects Bob's. The exit code is now 0.

    $ sed -e '/Ann/s/null/true/' -e '/Bob/s/null/false/' sheet.json > rulings.json
    $ out/merge-suggestions --rulings rulings.json demo/base.txt demo/ann.json demo/bob.json
    The brown sly fox jumps over the lazy dog!

**When a late file arrives,** run it again with the same rulings. Conflicts are found before any
ruling, and an entry *belongs* to the one that has exactly its suggestions, quotes included, as many
times each. So Dee reopens the conflict that she joins, and rulings on any others still hold.

    $ out/merge-suggestions --rulings rulings.json demo/base.txt demo/*.json
    The brown fox jumps over the lazy dog!
    conflict at 26: "ry very quick brown []fox jumps over teh l"
      "Ann" inserts "sly " at 26
      "Bob" inserts "old " at 26
      "Dee" inserts "red " at 26
    refused ruling at 26: no conflict has just these suggestions

**Start the next round** with both options. The new worksheet keeps your rulings, and has a blank
entry for each conflict that needs one. Write it to a new file, since the shell would empty the old
one before it's read.

    out/merge-suggestions --worksheet --rulings rulings.json demo/base.txt demo/*.json > next.json

## Settling conflicts with a lead editor

With `--lead NAME`, each conflict that the lead has a suggestion in is settled their way. All their
suggestions in it are accepted and made. Everyone else's are rejected, even one that's the same as
the lead's, or could have been made beside it.

    $ out/merge-suggestions --lead Ann demo/base.txt demo/*.json
    The brown sly fox jumps over the lazy dog!

## How far you can trust it

Stet's compiler proves the main rules for every input. The order in which editors are listed never
matters, no suggestion goes missing, and an open conflict keeps the base wording. Without rulings or
a lead, making the applied edits one at a time, in any order, gives the merged text. It's also
proved that the command can't panic. The command line, most of the layout of what's printed, and the
speed are only tested. The last section has the whole list, and says where the proofs stop.

## Limits

The merger compares positions and characters, and doesn't know what the text means. So read the
merged text, even when nothing was refused.

- **A move is two unrelated suggestions, so a sentence can vanish or be doubled.** If Ann moves a
  sentence, and her insertion conflicts with Bob's, her deletion is still made. With `--lead Bob`,
  the sentence is gone and the exit code is 0. If it's her deletion that loses, it's there twice.
- **Different editors' edits that touch are both made,** unless they're the same fix. If Ann deletes
  " quick" from "The quick fox", and Bob adds "est" to that word, the text is "Theest fox", even if
  he quotes the word. If she replaces "fox" with "fox,", and he inserts ";" after it, the text ends
  with "fox,;".
- **Spacing isn't checked,** apart from one rule for overlapping deletions, which is under "How
  edits combine". A single edit, or edits that only touch, can join two words or leave two spaces.
- **An edit can part a letter from its combining accent,** even if it quotes the base. If "café" is
  written as "cafe" and U+0301, replacing "cafe" with "the" gives "thé".
- **Editors who each make one fix twice can together make it more often.** If Ann deletes the first
  two words of "very very very good", one at a time, and Bob deletes the second and the third, each
  wants "very good". The merged text is "good".
- **A fix that's bundled with another change in one suggestion isn't recognized.** If Ann deletes
  the first "the" of "on the the mat", and Bob replaces "the mat" with "rug", both go: "on rug".
- **A suggestion without quotes isn't checked.** If its positions were counted in another draft, or
  without the byte-order mark, it lands on the wrong words and the merge is still called clean.
- **A ruling knows its conflict only by its suggestions.** If the base itself is changed, and the
  same suggestions without quotes still conflict there, the ruling is replayed on the new words.
- **A rejected suggestion is applied once its rival's file is left out,** since it's then in no
  conflict. Only the stale ruling warns of it.
- **A forgotten name after `--lead` isn't noticed.** The base file's name is taken for the lead's,
  and the first editor's file is taken for the base.
- **A program that calls the library can't have `must not panic` in its file.** It's proved that
  `merge` can't panic, but that caller still fails `stet release`. The toolchain's advice is to
  write `must only panic explicitly`.

## Using the library

The library is merger.stet, suggestions.stet and rulings.stet, and does no input or output. Add it
to your own project with `stet add DIR press/merger`, where DIR is this folder and `press` is a
scope of your choice.

    import press/merger
    import press/merger/suggestions { Suggestion }

    test "the README's example" {
      merged = merger.merge("The quick fox", [
        Suggestion.replace("Ann", 0, 3, "A"),
        Suggestion.insert("Ann", 10, "sly "),
        Suggestion.insert("Bob", 10, "old "),
      ])

      expect merged.text == "A quick fox"
      expect merged.conflicts()[0].editors() == ["Ann", "Bob"]
      expect merged.conflicts()[0].in_merged.start == 8
    }

`applied()` and `conflicts()` return passages. Each has its `suggestions`, its `base_wording`, its
place `in_base`, and its rebased place `in_merged`. `invalid` lists each invalid suggestion with its
flaw. To quote the base, write
`Suggestion { ..Suggestion.delete("Ann", 4, 10), was: "quick ", follows: "The " }`.

`merge` takes rulings as a third argument. A ruling has at least one mark, and may have a wording.

    import press/merger/rulings { Mark, Ruling }

    test "the README's ruling" {
      sly = Suggestion.insert("Ann", 10, "sly ")
      aged = Suggestion.insert("Bob", 10, "old ")
      ruling = Ruling.new([
        Mark { suggestion: sly, accept: true },
        Mark { suggestion: aged, accept: false },
      ])

      merged = merger.merge("The quick fox", [sly, aged], [ruling])
      expect merged.text == "The quick sly fox"
      expect merged.settled[0].rejected == [aged]
    }

A settled passage has the verdict `:settled`, and isn't among the `conflicts()`. `settled` and
`refused_rulings` are as in `--json`, and `merged.worksheet(rulings)` returns the worksheet's
entries. Each has a kept or blank `ruling`, and its `conflict`. Test `has_conflict` before you use
that passage. If it's false, the ruling belongs to no conflict, and `conflict` is only a stand-in
with the ruling's suggestions and span, which may lie outside the base.

The lead is a fourth argument, which can be given by its label. A passage that they won is settled
too, and has their name in `won_by`.

    test "the README's lead" {
      listed = [Suggestion.insert("Ann", 10, "sly "), Suggestion.insert("Bob", 10, "old ")]
      merged = merger.merge("The quick fox", listed, lead: "Bob")
      expect merged.text == "The quick old fox"
      expect merged.passages[0].won_by == "Bob"
    }

## The fine points

### How edits combine

- **Two edits overlap** if they share a character, if one inserts strictly inside the other, or if
  both insert at the same spot.
- **The same fix is made once.** Suggestions that would each, alone, change the base into the same
  text are *one fix* if they have more than one span among them, whether they overlap, touch or lie
  apart. So two editors who each delete a different "the" of "the the" leave one. But if one editor
  has two of those spans, that editor means both, and none of them count as one fix.
- **A fix is one passage,** from its earliest start to its latest end. Anything else that overlaps
  that passage or one of its suggestions, even a deletion or another fix's passage, puts them all in
  one conflict.
- **Other edits that merely touch are independent,** and keep the order of the base text. An
  insertion at the start of a replaced or deleted passage goes before it, and one at its end goes
  after it. The exception is a pair, as below.
- **Any other chain of overlaps is one passage too.** It's applied if its edits are all deletions,
  or all have the same span and wording, which is written once, or all let their passages stand.
  Otherwise they're all refused, even if they put the same wording in place of different passages.
- **Deletions that would join two words are a conflict all the same.** That's when they overlap and
  aren't one fix, none of them covers their whole passage, and that passage ends with white space
  and lies between two characters that aren't white space. White space is a space, tab, CR or LF.
- **Replacing a passage with its own words asks to let it stand.** That leaves the base wording, and
  conflicts with any overlapping change.
- **A deletion and the same editor's insertion at either end of it are a *pair*,** if both are
  valid. That's how tracked changes record a replacement. Once the passages have been found and
  judged as above, two that hold the halves of a pair are *linked*. A run of linked passages is
  applied if none is a conflict and all have the same editors. Otherwise it's all one conflict.

### Worksheets and refused rulings

An entry is *marked* if it has a wording, or any `accept` that isn't null. The next worksheet is made
as follows.
- Every marked entry is kept, with its marks and wording, even a stale or repeated one. So a refused
  ruling is reported until you mend or remove it.
- A kept entry that belongs to no conflict has a null `line`, and the `context` "no conflict has
  just these suggestions".
- A conflict that no marked entry belongs to gets one blank entry, though one that the lead won may
  be left out, as below. Other entries are dropped. So a ruling that was repeated only by a blank
  entry counts in the next round.
- Entries are sorted by span. Within one span, those of no conflict come first.

A decided entry is refused for the first of these flaws. It then settles nothing, and holds up no
other ruling.

| Flaw | When |
|-|-|
| `stale` | No conflict has just its suggestions. |
| `repeated` | Another entry is on the same conflict, even one that agrees or is undecided. |
| `clash` | What it accepts still conflicts, or it accepts a suggestion and gives a wording too. |

A rulings file that has an unknown field, or an entry without suggestions, counts as one that can't
be parsed.

### The lead

- **The name has to match exactly.** One that's in no conflict settles nothing, and is no error.
  Giving `--lead` twice is a wrong command line.
- **Rulings come first,** and are refused just as without a lead. The lead gets only the conflicts
  that they leave open. Applied passages and invalid suggestions stay as they are.
- **The lead doesn't win a conflict if a marked entry lists any of its suggestions,** quotes
  included, even an entry that's undecided or refused. It stays open until a ruling settles it.
- **A conflict stays open if the lead's own suggestions in it conflict,** as two different
  insertions at one spot do, since they can't all be made. It needs a ruling.
- **What the lead won is reported like what a ruling settled.** It isn't on standard error, and
  doesn't spoil exit 0.
- **The worksheet leaves out a conflict that the lead won,** unless an entry of the rulings belongs
  to it. The lead fills in no marks. To overrule them, take that conflict's entry from a worksheet
  made without `--lead`.

### Output and exit codes

With `--json`, standard output gets one object in place of the text and the report on standard
error. The object has the `text` and the lists `applied`, `conflicts` and `invalid`, whose fields
are the library's. It shows only the quotes that were given.

With `--rulings` or `--lead`, `conflicts` has only the open ones, and there are two more lists.
`settled` has passages with `accepted` and `rejected` in place of `suggestions`, and
`refused_rulings` has each one's `in_base` and `flaw`.

`--worksheet` leaves standard error and the exit code as they'd be without it. It can't be used with
`--json`.

The exit code is 0 if there's no open conflict, invalid suggestion or refused ruling, and
otherwise 1. It's 2 for a wrong command line or a file that can't be read or parsed, and 3 if the
output or the list of refusals couldn't be written. If the reader of standard output goes away, as
with `| head`, it's 141.

## What's proved, and what's only tested

`stet prove --thorough` checks the proofs, and `stet test --thorough --scripts` runs the tests.

These are proved of `merge` without rulings or a lead, for every base text and list of suggestions:
- Making the applied suggestions one at a time, in any order, gives exactly the merged text.
- A conflict's suggestions can be made in two orders that give different texts. Five kinds of
  conflict are refused even if the order doesn't matter: one with a fix in it, one where a passage
  that's let stand overlaps a different passage, one that gives different passages one wording,
  deletions that would join two words, and a run of linked passages.
- If each editor makes just one suggestion, and all are valid and would each give the same text, the
  merge is clean and gives that text.
- `is_clean()` is true exactly if every suggestion was applied.

These are proved of every `merge`, with or without rulings and a lead:
- It can't panic or loop forever.
- Listing the suggestions, the rulings or a ruling's marks in another order gives the very same
  result.
- Each suggestion is reported once, in `applied()`, `settled`, `conflicts()` or `invalid`.
- A suggestion is invalid exactly if it ends before it starts, reaches outside the text, inserts
  nothing or misquotes the base. Leaving out those that misquote gives the same text and passages.
- `is_clean()` is true exactly if there's no open conflict, invalid suggestion or refused ruling.
- Suggestions are grouped into passages, and each passage is applied or a conflict, just as "How
  edits combine" says. So unless a ruling or the lead decides it, no editor overrules another and
  what's let stand is kept. A conflict holds up nothing outside it.
- Both halves of a pair are applied, or both are in the same conflict, open or settled.
- An applied passage reads as each of its suggestions would alone, except that overlapping deletions
  that aren't one fix remove the whole passage. An open conflict keeps the base wording.
- If an applied passage ends with white space in the base, and lies between two characters that
  aren't white space, it reads as at least one of its suggestions would alone.
- Each passage is at the places reported, and the text outside the passages is unchanged.
- `editors()` names everyone with a suggestion in the passage and nobody else, sorted, once each.

These are proved of rulings and the lead:
- A ruling settles a conflict exactly if it's the only one that belongs to it, is decided, and isn't
  a clash. The passage then reads as the ruling's wording, or as if the accepted suggestions were
  the only ones. Each suggestion is reported as accepted or rejected, as the ruling says.
- Each decided ruling that settles nothing is refused once, with its span and its first flaw, and no
  other is. The refusals are sorted by span.
- The lead wins a conflict exactly if the rulings leave it open, no marked entry lists any of its
  suggestions, and the lead has suggestions in it that don't conflict with each other. The passage
  then reads as if those were the only ones. They're reported as accepted, and all the others as
  rejected.
- The lead never overrides a ruling that settles a conflict, or changes which rulings are refused.
- Rulings and the lead change nothing else. The same suggestions are invalid, and each passage that
  they don't settle has the same suggestions, verdict and words.
- The library's `worksheet` has each marked ruling that it's given, unchanged and as many times,
  with the conflict that it belongs to, if there's one. Its only other entries are one blank for
  each conflict that no marked ruling belongs to, unless the lead won it and no ruling belongs to
  it. They're sorted by span, and within one span, those of no conflict come first.

These are proved of the command:
- It can't panic.
- It merges the base file's text with every suggestion of every file, as the file gives it, with
  every entry of the rulings file, and with the lead that was named. If a file can't be read or
  parsed, nothing goes to standard output.
- A run that can't read its input, or write its output or its list of refusals, never exits with 0
  or 1. A run that finishes exits with 0 if the merge is clean, and otherwise 1.
- After a finished run without `--worksheet`, standard output is exactly the merged text, or with
  `--json`, an object that reads back as the text and the lists.
- After a finished run without `--json`, standard error has a line for each refused ruling, and one
  that names the editor of each suggestion that's invalid or in an open conflict.

The proofs stop here:
- Passages that no pair links are judged apart, so a clean merge can still be a text that no editor
  wanted. "Limits" has such cases.
- "One at a time" means what src/proofs/in_turn.stet says: an edit overwrites its own passage, and
  the whole of each earlier edit that it overlaps. But a fix that's already made isn't made again,
  and letting a passage stand writes nothing unless there's an earlier change there to undo.
- The proofs assume that memory doesn't run out. They trust the operating system, and the claims of
  Stet's standard library, including its JSON.

The rest is only tested:
- The library and src/proofs/in_turn.stet are each compared with a second model, which tries every
  order. The library gets every three edits of some three-letter texts with three wordings, and
  random sets of up to five, on repetitive texts and with quotes too. The command's two reports and
  its exit code are compared with that model on random files without quotes.
- Rulings and the lead are compared with a slow model too, on random edits with up to three rulings.
- Tests check that the order of a worksheet's other ties doesn't depend on the order of the rulings.
- Tests check all that `--worksheet` prints: that it has every entry and reads back as the same
  rulings, and its layout, `line` and `context`.
- Tests check `Suggestion.insert`, `delete` and `replace`, and which reason is given for an invalid
  suggestion that isn't refused as a misquote.
- Tests check the command line, which files count as malformed, and that a run with good files
  finishes.
- Tests check the rest of the report on standard error: the positions, excerpts and wordings that it
  shows, its order, and how control characters are escaped.
- Tests check the JSON field names, that a quote is only shown if it was given, and which failure
  exits with 2 or 3.
- Scripts run the command on large inputs. Half a million suggestions on four million characters
  take a second or two and up to about 500 MB, even if the text is one letter repeated, or a lead
  wins a quarter of a million conflicts. Fifty thousand rulings take about a second. These figures
  were measured by hand.
