// Makes the worksheet, on which the managing editor fills in the next round of rulings.

part of merger

// A ruling for the managing editor to fill in or review, and the conflict that it belongs to, open
// or settled.
pub data WorksheetEntry {
  conflict: Passage,
  ruling: Ruling,

  // If the ruling belongs to no conflict, `conflict` is only a stand-in. It has the ruling's
  // suggestions and span, which may lie outside the base, and no wording or place in the text.
  has_conflict: Bool = true,
}

// Returns every marked ruling as it is, even if it's stale or repeated, and a blank one for each
// conflict that has none. A conflict that the lead won is left out, unless a ruling belongs to it.
// The entries are sorted by span, and within one span, those of no conflict come first.
// allow(slow-guard): it goes through the passages anyway
pub fn Merge.worksheet(self, rulings: [Ruling] = []) -> List<WorksheetEntry> {
  require every passage in @passages { passage.suggestions.size > 0 }

  // No mark or wording is lost, and none is made up.
  claim is_permutation(
    result.map(entry => entry.ruling).filter(it => it.is_marked()),
    rulings.filter(it => it.is_marked()),
  )

  claim is_permutation(
    result.filter(entry => not entry.ruling.is_marked()).map(entry => entry.conflict),
    @passages.filter(it => it.needs_a_blank_entry(rulings)),
  )

  claim every entry in result { entry.is_placed_among(@passages) }
  claim every j in 0..result.size {
    every i in 0..j { result[i].may_come_before(result[j]) }
  }

  var entries = blank_entries(@passages, Docket.new(rulings))
  spec blank = entries
  entries.append(kept_entries(@passages, marked_among(rulings)))
  spec kept = entries[blank.size..]
  entries.sort_by(entry => entry.sort_key())
  proof entries_stay_apart(entries, blank, kept)
  entries
}

// True if the entry has the conflict that its ruling belongs to, or a stand-in if there's none.
pub spec fn WorksheetEntry.is_placed_among(self, passages: [Passage]) -> Bool {
  is_permutation(@ruling.marks.map(it => it.suggestion), @conflict.suggestions)
    and if @has_conflict {
      passages.has(@conflict) and @conflict.verdict != :applied
    } else {
      @conflict.in_base == @ruling.span() and every it in passages {
        it.verdict == :applied or not @ruling.belongs_to(it.suggestions)
      }
    }
}

pub spec fn WorksheetEntry.may_come_before(self, other: WorksheetEntry) -> Bool {
  (mine, theirs) = (@conflict.in_base, other.conflict.in_base)
  if mine == theirs { return other.has_conflict or not @has_conflict }
  mine.start < theirs.start or (mine.start == theirs.start and mine.end < theirs.end)
}

fn WorksheetEntry.sort_key(self) -> (Int, Int, Bool) {
  (@conflict.in_base.start, @conflict.in_base.end, @has_conflict)
}

pub spec fn Passage.needs_a_blank_entry(self, rulings: [Ruling]) -> Bool {
  has_entry = any it in rulings { it.belongs_to(@suggestions) }
  has_marked_entry = any it in rulings { it.belongs_to(@suggestions) and it.is_marked() }
  @verdict != :applied and not has_marked_entry and (@won_by is none or has_entry)
}

fn blank_entries(passages: [Passage], docket: Docket) -> List<WorksheetEntry> {
  proved require every passage in passages { passage.suggestions.size > 0 }

  claim result.map(entry => entry.conflict)
    == passages.filter(it => it.needs_a_blank_entry(docket.rulings))
  claim every entry in result {
    entry.has_conflict and entry.is_placed_among(passages) and not entry.ruling.is_marked()
  }

  listed = passages.filter(it => {
    it.verdict != :applied
      and (it.won_by is none or docket.has_own_ruling(it.suggestions))
      and not docket.has_own_marked_ruling(it.suggestions)
  })

  listed.map(conflict => WorksheetEntry { conflict, ruling: blank_ruling(conflict.suggestions) })
}

fn blank_ruling(listed: [Suggestion]) -> Ruling {
  proved require listed.size > 0

  claim is_permutation(result.marks.map(it => it.suggestion), listed) and not result.is_marked()

  marks = listed.map(suggestion => Mark { suggestion })
  prove marks.map(it => it.suggestion) == listed
  Ruling.new(marks)
}

fn kept_entries(passages: [Passage], kept: [Ruling]) -> List<WorksheetEntry> {
  claim result.map(entry => entry.ruling) == kept
  claim every entry in result { entry.is_placed_among(passages) }

  if kept.is_empty() { return [] }

  var index_of = Map<[Suggestion], Int>()
  for at, passage in passages {
    if passage.verdict != :applied { index_of[passage.suggestions[..]] = at }
  }

  kept.map(ruling => match index_of.get(ruling.suggestions()) {
    some(at) => WorksheetEntry { conflict: passages[at], ruling }
    none => WorksheetEntry { conflict: stand_in_for(ruling), ruling, has_conflict: false }
  })
}

fn stand_in_for(ruling: Ruling) -> Passage {
  Passage {
    verdict: :conflict,
    in_base: ruling.span(),
    in_merged: Span { start: 0, end: 0 },
    base_wording: "",
    suggestions: ruling.suggestions(),
  }
}
