// Lemmas for the claim that a worksheet loses no ruling, and makes none up.

part of merger

// In whatever order they're put, the blank entries and the kept ones can be told apart again.
proof fn entries_stay_apart(
  entries: [WorksheetEntry],
  blank: [WorksheetEntry],
  kept: [WorksheetEntry],
) {
  require is_permutation(entries, blank + kept)
  require every entry in blank { not entry.ruling.is_marked() }
  require every entry in kept { entry.ruling.is_marked() }

  claim is_permutation(
    entries.map(entry => entry.ruling).filter(it => it.is_marked()),
    kept.map(entry => entry.ruling),
  )

  claim is_permutation(
    entries.filter(entry => not entry.ruling.is_marked()).map(entry => entry.conflict),
    blank.map(entry => entry.conflict),
  )

  spec marked = entries.filter(entry => entry.ruling.is_marked())
  spec unmarked = entries.filter(entry => not entry.ruling.is_marked())
  prove is_permutation(marked, kept) by {
    permutation_filter(entries, blank + kept, entry => entry.ruling.is_marked())
    filter_none(blank, entry => entry.ruling.is_marked())
  }

  prove is_permutation(unmarked, blank)

  marked_rulings_of(entries)

  // Each half keeps its items under the map that the claims apply to it.
  permutation_map(marked, kept, entry => entry.ruling)
  permutation_map(unmarked, blank, entry => entry.conflict)
}

proof fn marked_rulings_of(entries: [WorksheetEntry]) {
  claim entries.map(entry => entry.ruling).filter(it => it.is_marked())
    == entries.filter(entry => entry.ruling.is_marked()).map(entry => entry.ruling)

  if entries.size > 0 { marked_rulings_of(entries[..entries.size - 1]) }
}
