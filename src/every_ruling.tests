// Compares the library with a slow model of rulings and the lead, which is built on the model in
// merge_model. It merges what's accepted over the whole base, and calls none of the library's
// logic.
import ./testing/drawn_edits { FewTracked, FewTweaks }
import ./testing/merge_model { outcome_of, text_of_order }
import ../merger
import ../rulings { Mark, RefusedRuling, Ruling, RulingFlaw }
import ../suggestions { Span, Suggestion }

// A ruling as it was written, with its marks in any order.
data Entry { marks: List<Mark>, wording: Text? }

fn Entry.listed(self) -> List<Suggestion> { @marks.map(it => it.suggestion) }

fn Entry.accepted(self) -> List<Suggestion> {
  Entry { ..self, marks: @marks.filter(it => it.accept == true) }.listed()
    .sorted_by(it => it.sort_key())
}

fn Entry.is_decided(self) -> Bool {
  @wording is not none or not @marks.any(it => it.accept is none)
}

fn Entry.is_marked(self) -> Bool {
  @wording is not none or not @marks.all(it => it.accept is none)
}

fn Entry.belongs_to(self, chain: [Suggestion]) -> Bool {
  (@listed() + chain).all(one => @listed().count(it => it == one) == chain.count(it => it == one))
}

fn span_of(chain: [Suggestion]) -> Span {
  Span {
    start: chain.map(it => it.start).min() else panic("it isn't empty"),
    end: chain.map(it => it.end).max() else panic("it isn't empty"),
  }
}

fn flaw_in(base: Str, conflicts: [List<Suggestion>], all: [Entry], entry: Entry) -> RulingFlaw? {
  if not entry.is_decided() { return none }

  chain = conflicts.first_where(it => entry.belongs_to(it)) else return :stale
  if all.count(it => it.belongs_to(chain)) > 1 { return :repeated }
  if entry.wording is not none and entry.accepted().size > 0 { return :clash }
  if outcome_of(base, entry.accepted()).conflicts.size > 0 { :clash } else { none }
}

// What stands in the span, in a text that's the same as the base outside it. The base is ASCII.
fn within(base: Str, span: Span, text: Str) -> Text {
  text.strip_prefix(base[..span.start])?.strip_suffix(base[span.end..])
    else panic("the text outside the span has changed")
}

data Rewrite { span: Span, wording: Text }

fn expect_as_the_model(base: Str, listed: [Suggestion], entries: [Entry], lead: Str? = none) {
  unsettled = outcome_of(base, listed)
  valid = listed.filter(it => not unsettled.invalid.has(it))
  var rewrites = unsettled.applied.map(chain => {
    span = span_of(chain)
    Rewrite { span, wording: within(base, span, text_of_order(base, valid, chain)) }
  })

  var open = copy unsettled.conflicts, refused = List<RefusedRuling>()
  var settled = List<(Span, List<Suggestion>, Text)>()
  for entry in entries.filter(it => it.is_decided()) {
    span = span_of(entry.listed())
    if flaw_in(base, unsettled.conflicts, entries, entry) is some(flaw) {
      refused.push(RefusedRuling { in_base: span, flaw })
      continue
    }

    wording = entry.wording else within(base, span, outcome_of(base, entry.accepted()).text)
    rewrites.push(Rewrite { span, wording })
    settled.push((span, entry.accepted(), wording))
    open.retain(chain => not entry.belongs_to(chain))
  }

  var won = List<List<Suggestion>>()
  for chain in open {
    own = chain.filter(it => it.editor == lead)
    alone = outcome_of(base, own)
    if own.is_empty() or alone.conflicts.size > 0 { continue }
    if entries.any(it => it.is_marked() and it.listed().any(one => chain.has(one))) { continue }

    span = span_of(chain)
    wording = within(base, span, alone.text)
    rewrites.push(Rewrite { span, wording })
    settled.push((span, own, wording))
    won.push(chain)
  }

  open.retain(chain => not won.has(chain))

  var text = Text(base)
  for _, it in reverse rewrites.sorted_by(it => (it.span.start, it.span.end)) {
    text = "{text[..it.span.start]}{it.wording}{text[it.span.end..]}"
  }

  rulings = entries.map(ruling_of)
  merged = merger.merge(base, listed, rulings, lead)
  expect merged.text == text
  expect merged.applied().map(it => it.suggestions) == unsettled.applied
  expect merged.conflicts().map(it => it.suggestions) == open
  expect merged.invalid.map(it => it.suggestion) == unsettled.invalid
  expect merged.refused_rulings
    == refused.sorted_by(it => (it.in_base.start, it.in_base.end, Int(it.flaw)))
  expect merged.settled.map(
    it => (it.in_base, it.accepted, Text(text[it.in_merged.start..it.in_merged.end]))
  ) == settled.sorted_by(it => (it.0.start, it.0.end))
  expect merged.settled.all(
    it => unsettled.conflicts.has((it.accepted + it.rejected).sorted_by(one => one.sort_key()))
  )
  expect merged.is_clean() == (open.size + unsettled.invalid.size + refused.size == 0)

  next_round = merged.worksheet(rulings).map(it => it.ruling)
  kept = entries.filter(it => it.is_marked())
  blank = unsettled.conflicts
    .filter(chain => not kept.any(it => it.belongs_to(chain)))
    .filter(chain => not won.has(chain) or entries.any(it => it.belongs_to(chain)))
    .map(chain => Entry { marks: chain.map(suggestion => Mark { suggestion }), wording: none })
  sheet = (kept + blank).map(ruling_of)
  for one in sheet + next_round {
    expect next_round.count(it => it == one) == sheet.count(it => it == one)
  }

  expect next_round.map(it => it.suggestions()).is_sorted_by(chain => {
    (span_of(chain).start, span_of(chain).end, unsettled.conflicts.has(chain))
  })

  // Giving the worksheet back loses no decision. It only gains one if a blank entry, now dropped,
  // had made a ruling repeated.
  again = merger.merge(base, listed, next_round, lead)
  expect again.passages == merger.merge(base, listed, kept.map(ruling_of), lead).passages
  had_blank_twin = entries.any(a => not a.is_marked() and kept.any(b => a.belongs_to(b.listed())))
  expect again.passages == merged.passages or had_blank_twin
  expect again.worksheet(next_round).map(it => it.ruling) == next_round

  backward = entries.reversed().map(it => ruling_of(Entry { ..it, marks: it.marks.reversed() }))
  expect merger.merge(base, listed.reversed(), backward, lead) == merged
  expect merged.worksheet(backward) == merged.worksheet(rulings)
}

fn ruling_of(entry: Entry) -> Ruling { Ruling.new(entry.marks, entry.wording) }

// Accepts the suggestions whose bits are set, and rejects the rest.
fn marks_from_bits(chain: [Suggestion], bits: Int) -> List<Mark> {
  List.filled_by(chain.size, i => Mark { suggestion: chain[i], accept: (bits >> i) % 2 == 1 })
}

fn edits_of_three_letters() -> List<Suggestion> {
  var edits = List<Suggestion>()
  for start in 0..=3 {
    for end in start..=3 {
      for text in ["", "a"] { edits.push(Suggestion.replace("Ann", start, end, text)) }
    }
  }

  edits
}

test "every way to mark a conflict that covers a short text is as the model says" {
  base = each("aaa", "aba")
  edits = edits_of_three_letters()
  for i in 0..edits.size {
    for j in i..edits.size {
      listed = [
        edits[i],
        Suggestion { ..edits[j], editor: "Bob" },
        Suggestion.replace("Cy", 0, 3, "x"),
      ]
      for chain in outcome_of(base, listed).conflicts {
        for bits in 0..1 << chain.size {
          expect_as_the_model(base, listed, [
            Entry { marks: marks_from_bits(chain, bits), wording: none },
          ])
        }
      }
    }
  }
}

test "every two edits by the lead, with every one by a rival, are as the model says" {
  base = each("aaa", "aba")
  edits = edits_of_three_letters()
  for i in 0..edits.size {
    for j in i..edits.size {
      for rival in edits {
        listed = [edits[i], edits[j], Suggestion { ..rival, editor: "Bob" }]
        expect_as_the_model(base, listed, [], "Ann")
      }
    }
  }
}

// How a drawn ruling departs from plain marks on all of a passage's suggestions.
type Twist = plain | one_unmarked | worded | one_dropped | one_doubled | one_quoted
type Bits = Int where 0 <= it < 32
type Which = Int where 0 <= it <= 2
data Drawn { which: Which, bits: Bits, twist: Twist }
type FewDrawn = List<Drawn> where it.size <= 3

fn Drawn.entry(self, chain: [Suggestion]) -> Entry {
  var entry = Entry { marks: marks_from_bits(chain, @bits), wording: none }
  match @twist {
    :plain => {}
    :one_unmarked => entry.marks[0].accept = none
    :worded => entry = Entry {
      marks: marks_from_bits(chain, @bits % 2),
      wording: "w".repeat(@bits % 3),
    }
    :one_dropped => if chain.size > 1 { entry.marks.remove(0) }
    :one_doubled => entry.marks.push(entry.marks[0])
    :one_quoted => entry.marks[0].suggestion.follows = ""
  }

  entry
}

fn expect_with_any_lead(base: Str, listed: [Suggestion], drawn: [Drawn]) {
  unsettled = outcome_of(base, listed)
  chains = unsettled.conflicts + unsettled.applied
  entries = drawn.filter_map(it => it.entry(try chains.get(it.which % max(chains.size, 1))))
  expect_as_the_model(base, listed, entries)
  for lead in Set.of(listed.map(it => it.editor)) {
    expect_as_the_model(base, listed, entries, lead)
  }
}

test "random rulings on random edits are as the model says, with any lead or none" (
  tweaks: FewTweaks,
  drawn: FewDrawn,
) {
  base = each("aaaaaaa", "abababa", "aab ab a")

  // This rival makes sure that most runs have a conflict to rule on.
  var listed = tweaks.first_items(4).map(it => it.suggestion())
  if listed.first() is some(first) { listed.push(Suggestion { ..first, editor: "Ed", text: "x" }) }
  expect_with_any_lead(base, listed, drawn)
}

test "so are those on replacements that are sent in halves" (tracked: FewTracked, drawn: FewDrawn) {
  expect_with_any_lead("aabxy", tracked.flat_map(it => it.suggestions()).first_items(5), drawn)
}
