// Makes the entries of a worksheet.

part of merger

// True if the entry has the conflict that its ruling belongs to, or a stand-in if there's none.
pub spec fn WorksheetEntry.is_placed_among(self, passages: [Passage]) -> Bool {
  is_permutation(@ruling.marks.map(it => it.suggestion), @conflict.suggestions)
    and if @has_conflict {
      passages.has(@conflict) and @conflict.verdict != :applied
    } else {
      @conflict.in_base == @ruling.span() and every it in passages {
        it.verdict == :applied or not @ruling.belongs_to(it.suggestions)
      }
    }
}

pub spec fn WorksheetEntry.may_come_before(self, other: WorksheetEntry) -> Bool {
  (mine, theirs) = (@conflict.in_base, other.conflict.in_base)
  if mine == theirs { return other.has_conflict or not @has_conflict }
  mine.start < theirs.start or (mine.start == theirs.start and mine.end < theirs.end)
}

fn WorksheetEntry.sort_key(self) -> (Int, Int, Bool) {
  (@conflict.in_base.start, @conflict.in_base.end, @has_conflict)
}

pub spec fn Passage.needs_a_blank_entry(self, rulings: [Ruling]) -> Bool {
  has_entry = any it in rulings { it.belongs_to(@suggestions) }
  has_marked_entry = any it in rulings { it.belongs_to(@suggestions) and it.is_marked() }
  @verdict != :applied and not has_marked_entry and (@won_by is none or has_entry)
}

fn blank_entries(passages: [Passage], docket: Docket) -> List<WorksheetEntry> {
  proved require every passage in passages { passage.suggestions.size > 0 }

  claim result.map(entry => entry.conflict)
    == passages.filter(it => it.needs_a_blank_entry(docket.rulings))
  claim every entry in result {
    entry.has_conflict and entry.is_placed_among(passages) and not entry.ruling.is_marked()
  }

  listed = passages.filter(it => {
    it.verdict != :applied
      and (it.won_by is none or docket.has_any_on(it.suggestions))
      and not docket.has_marked_on(it.suggestions)
  })

  listed.map(conflict => WorksheetEntry { conflict, ruling: blank_ruling(conflict.suggestions) })
}

fn blank_ruling(listed: [Suggestion]) -> Ruling {
  proved require listed.size > 0

  claim is_permutation(result.marks.map(it => it.suggestion), listed) and not result.is_marked()

  marks = listed.map(suggestion => Mark { suggestion })
  prove marks.map(it => it.suggestion) == listed
  Ruling.new(marks)
}

fn kept_entries(passages: [Passage], kept: [Ruling]) -> List<WorksheetEntry> {
  claim result.map(entry => entry.ruling) == kept
  claim every entry in result { entry.is_placed_among(passages) }

  if kept.is_empty() { return [] }

  var index_of = Map<[Suggestion], Int>()
  for at, passage in passages {
    if passage.verdict != :applied { index_of[passage.suggestions[..]] = at }
  }

  kept.map(ruling => match index_of.get(ruling.suggestions()) {
    some(at) => WorksheetEntry { conflict: passages[at], ruling }
    none => WorksheetEntry { conflict: stand_in_for(ruling), ruling, has_conflict: false }
  })
}

fn stand_in_for(ruling: Ruling) -> Passage {
  Passage {
    verdict: :conflict,
    in_base: ruling.span(),
    in_merged: Span { start: 0, end: 0 },
    base_wording: "",
    suggestions: ruling.suggestions(),
  }
}

// In whatever order they're put, the blank entries and the kept ones can be told apart again.
proof fn entries_stay_apart(
  entries: [WorksheetEntry],
  blank: [WorksheetEntry],
  kept: [WorksheetEntry],
) {
  require is_permutation(entries, blank + kept)
  require every entry in blank { not entry.ruling.is_marked() }
  require every entry in kept { entry.ruling.is_marked() }

  claim is_permutation(
    entries.map(entry => entry.ruling).filter(it => it.is_marked()),
    kept.map(entry => entry.ruling),
  )

  claim is_permutation(
    entries.filter(entry => not entry.ruling.is_marked()).map(entry => entry.conflict),
    blank.map(entry => entry.conflict),
  )

  spec marked = entries.filter(entry => entry.ruling.is_marked())
  spec unmarked = entries.filter(entry => not entry.ruling.is_marked())
  prove is_permutation(marked, kept) by {
    permutation_filter(entries, blank + kept, entry => entry.ruling.is_marked())
    filter_none(blank, entry => entry.ruling.is_marked())
  }

  prove is_permutation(unmarked, blank)

  marked_rulings_of(entries)
  permutation_map(marked, kept, entry => entry.ruling)
  permutation_map(unmarked, blank, entry => entry.conflict)
}

proof fn marked_rulings_of(entries: [WorksheetEntry]) {
  claim entries.map(entry => entry.ruling).filter(it => it.is_marked())
    == entries.filter(entry => entry.ruling.is_marked()).map(entry => entry.ruling)

  if entries.size > 0 { marked_rulings_of(entries[..entries.size - 1]) }
}
