// Makes the entries of a worksheet.

part of merger

// True if the entry has the conflict that its ruling belongs to, or a stand-in if there's none.
pub spec fn WorksheetEntry.is_placed_among(self, passages: [Passage]) -> Bool {
  is_permutation(@ruling.marks.map(it => it.suggestion), @conflict.suggestions)
    and if @has_conflict {
      passages.has(@conflict) and @conflict.verdict != :applied
    } else {
      @conflict.in_base == @ruling.span() and every it in passages {
        it.verdict == :applied or not @ruling.belongs_to(it.suggestions)
      }
    }
}

pub fn WorksheetEntry.sort_key(self) -> (Int, Int, Bool) {
  (@conflict.in_base.start, @conflict.in_base.end, @has_conflict)
}

pub spec fn Passage.needs_a_blank_entry(self, rulings: [Ruling]) -> Bool {
  has_entry = any it in rulings { it.belongs_to(@suggestions) }
  has_marked_entry = any it in rulings { it.belongs_to(@suggestions) and it.is_marked() }
  @verdict != :applied and not has_marked_entry and (@won_by is none or has_entry)
}

fn blank_entries(passages: [Passage], docket: Docket) -> List<WorksheetEntry> {
  claim result.map(entry => entry.conflict)
    == passages.filter(it => it.needs_a_blank_entry(docket.rulings))
  claim every entry in result {
    entry.has_conflict and entry.is_placed_among(passages) and not entry.ruling.is_marked()
  }

  listed = passages.filter(it => {
    it.verdict != :applied
      and (it.won_by is none or docket.has_any_on(it.suggestions))
      and not docket.has_marked_on(it.suggestions)
  })

  listed.map(conflict => {
    ruling = Ruling.new(conflict.suggestions.map(suggestion => Mark { suggestion }))
    WorksheetEntry { conflict, ruling }
  })
}

fn kept_entries(passages: [Passage], kept: [Ruling]) -> List<WorksheetEntry> {
  claim result.map(entry => entry.ruling) == kept
  claim every entry in result { entry.is_placed_among(passages) }

  if kept.is_empty() { return [] }

  var index_of = Map<[Suggestion], Int>()
  for at, passage in passages {
    if passage.verdict != :applied { index_of[passage.suggestions[..]] = at }
  }

  kept.map(ruling => match index_of.get(ruling.suggestions()) {
    some(at) => WorksheetEntry { conflict: passages[at], ruling }
    none => WorksheetEntry { conflict: stand_in_for(ruling), ruling, has_conflict: false }
  })
}

fn stand_in_for(ruling: Ruling) -> Passage {
  Passage {
    verdict: :conflict,
    in_base: ruling.span(),
    in_merged: Span { start: 0, end: 0 },
    base_wording: "",
    suggestions: ruling.suggestions(),
  }
}
