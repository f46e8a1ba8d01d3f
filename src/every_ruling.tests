// Compares the library with the slow model of rulings, the lead and the worksheet.
import ./drawn_edits { FewTracked, FewTweaks }
import ./merge_model { outcome_of }
import ./ruling_model { Decision, Entry, Round, round_of, span_of }
import ../merger { Merge }
import ../rulings { Mark, Ruling }
import ../suggestions { Suggestion }

fn expect_as_the_model(base: Str, listed: [Suggestion], entries: [Entry], lead: Str? = none) {
  expected = round_of(base, listed, entries, lead)
  rulings = entries.map(ruling_of)
  merged = merger.merge(base, listed, rulings, lead)
  expect_merge(merged, expected)
  expect_worksheet(merged.worksheet(rulings).map(it => it.ruling), expected)
  expect_no_decision_lost(base, listed, entries, lead, merged)
  expect_order_ignored(base, listed, entries, lead, merged)
}

fn expect_merge(merged: Merge, expected: Round) {
  unsettled = expected.unsettled
  expect merged.text == expected.text
  expect merged.applied().map(it => it.suggestions) == unsettled.applied
  expect merged.conflicts().map(it => it.suggestions) == expected.open
  expect merged.invalid.map(it => it.suggestion) == unsettled.invalid
  expect merged.refused_rulings == expected.refused
  expect merged.is_clean()
    == (expected.open.size + unsettled.invalid.size + expected.refused.size == 0)

  decisions = merged.settled.map(it => {
    wording = expected.text[it.in_merged.start..it.in_merged.end]
    Decision { span: it.in_base, accepted: it.accepted, wording }
  })

  expect decisions == expected.settled
  expect merged.settled.all(
    it => unsettled.conflicts.has((it.accepted + it.rejected).sorted_by(one => one.sort_key()))
  )
}

fn expect_worksheet(next_round: [Ruling], expected: Round) {
  sheet = expected.worksheet.map(ruling_of)
  for one in sheet + next_round {
    expect next_round.count(it => it == one) == sheet.count(it => it == one)
  }

  expect next_round.map(it => it.suggestions()).is_sorted_by(chain => {
    (span_of(chain).start, span_of(chain).end, expected.unsettled.conflicts.has(chain))
  })
}

// Giving the worksheet back loses no decision. It only gains one if a blank entry, now dropped, had
// made a ruling repeated.
fn expect_no_decision_lost(
  base: Str,
  listed: [Suggestion],
  entries: [Entry],
  lead: Str?,
  merged: Merge,
) {
  next_round = merged.worksheet(entries.map(ruling_of)).map(it => it.ruling)
  kept = entries.filter(it => it.is_marked())
  again = merger.merge(base, listed, next_round, lead)
  expect again.passages == merger.merge(base, listed, kept.map(ruling_of), lead).passages
  had_blank_twin = entries.any(a => not a.is_marked() and kept.any(b => a.belongs_to(b.listed())))
  expect again.passages == merged.passages or had_blank_twin
  expect again.worksheet(next_round).map(it => it.ruling) == next_round
}

fn expect_order_ignored(
  base: Str,
  listed: [Suggestion],
  entries: [Entry],
  lead: Str?,
  merged: Merge,
) {
  backward = entries.reversed().map(it => ruling_of(Entry { ..it, marks: it.marks.reversed() }))
  expect merger.merge(base, listed.reversed(), backward, lead) == merged
  expect merged.worksheet(backward) == merged.worksheet(entries.map(ruling_of))
}

fn ruling_of(entry: Entry) -> Ruling { Ruling.new(entry.marks, entry.wording) }

// Accepts the suggestions whose bits are set, and rejects the rest.
fn marks_from_bits(chain: [Suggestion], bits: Int) -> List<Mark> {
  List.filled_by(chain.size, i => Mark { suggestion: chain[i], accept: (bits >> i) % 2 == 1 })
}

fn edits_of_three_letters() -> List<Suggestion> {
  var edits = List<Suggestion>()
  for start in 0..=3 {
    for end in start..=3 {
      for text in ["", "a"] { edits.push(Suggestion.replace("Ann", start, end, text)) }
    }
  }

  edits
}

test "every way to mark a conflict that covers a short text is as the model says" {
  base = each("aaa", "aba")
  edits = edits_of_three_letters()
  for i in 0..edits.size {
    for j in i..edits.size {
      listed = [
        edits[i],
        Suggestion { ..edits[j], editor: "Bob" },
        Suggestion.replace("Cy", 0, 3, "x"),
      ]
      for chain in outcome_of(base, listed).conflicts {
        for bits in 0..1 << chain.size {
          expect_as_the_model(base, listed, [
            Entry { marks: marks_from_bits(chain, bits), wording: none },
          ])
        }
      }
    }
  }
}

test "every two edits by the lead, with every one by a rival, are as the model says" {
  base = each("aaa", "aba")
  edits = edits_of_three_letters()
  for i in 0..edits.size {
    for j in i..edits.size {
      for rival in edits {
        listed = [edits[i], edits[j], Suggestion { ..rival, editor: "Bob" }]
        expect_as_the_model(base, listed, [], "Ann")
      }
    }
  }
}

// How a drawn ruling departs from plain marks on all of a passage's suggestions.
type Twist = plain | one_unmarked | worded | one_dropped | one_doubled | one_quoted
type Bits = Int where 0 <= it < 32
type Which = Int where 0 <= it <= 2
data Drawn { which: Which, bits: Bits, twist: Twist }
type FewDrawn = List<Drawn> where it.size <= 3

fn Drawn.entry(self, chain: [Suggestion]) -> Entry {
  var entry = Entry { marks: marks_from_bits(chain, @bits), wording: none }
  match @twist {
    :plain => {}
    :one_unmarked => entry.marks[0].accept = none
    :worded => entry = Entry {
      marks: marks_from_bits(chain, @bits % 2),
      wording: "w".repeat(@bits % 3),
    }
    :one_dropped => if chain.size > 1 { entry.marks.remove(0) }
    :one_doubled => entry.marks.push(entry.marks[0])
    :one_quoted => entry.marks[0].suggestion.follows = ""
  }

  entry
}

fn expect_with_any_lead(base: Str, listed: [Suggestion], drawn: [Drawn]) {
  unsettled = outcome_of(base, listed)
  chains = unsettled.conflicts + unsettled.applied
  entries = drawn.filter_map(it => it.entry(try chains.get(it.which % max(chains.size, 1))))
  expect_as_the_model(base, listed, entries)
  for lead in Set.of(listed.map(it => it.editor)) {
    expect_as_the_model(base, listed, entries, lead)
  }
}

test "random rulings on random edits are as the model says, with any lead or none" (
  tweaks: FewTweaks,
  drawn: FewDrawn,
) {
  base = each("aaaaaaa", "abababa", "aab ab a")

  // This rival makes sure that most runs have a conflict to rule on.
  var listed = tweaks.first_items(4).map(it => it.suggestion())
  if listed.first() is some(first) { listed.push(Suggestion { ..first, editor: "Ed", text: "x" }) }
  expect_with_any_lead(base, listed, drawn)
}

test "so are those on replacements that are sent in halves" (tracked: FewTracked, drawn: FewDrawn) {
  expect_with_any_lead("aabxy", tracked.flat_map(it => it.suggestions()).first_items(5), drawn)
}
