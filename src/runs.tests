import ../merger { merge }
import ./helpers { expect_clean, fox, ruling_with }

const quick = Span { start: 4, end: 9 }
const big = Suggestion.replace("Bob", 4, 9, "big")

// Replaces "quick" as tracked changes do, with the insertion at either end of the deletion.
fn tracked(editor: Str, at: Int, text: Str) -> List<Suggestion> {
  [Suggestion.delete(editor, 4, 9), Suggestion.insert(editor, at, text)]
}

fn slow() -> List<Suggestion> { tracked("Ann", 9, "slow") }

test "a conflict over one half of a pair takes in the other" {
  merged = merge(fox, slow() + [big, Suggestion.replace("Cy", 0, 3, "A")])
  expect (merged.text, merged.is_clean()) == ("A quick fox", false)
  expect merged.conflicts().map(it => (it.suggestions, it.in_base, it.in_merged))
    == [([slow()[0], big, slow()[1]], quick, Span { start: 2, end: 7 })]
}

test "the lead wins or beats both halves of a pair" {
  listed = slow() + [big, Suggestion.replace("Cy", 0, 3, "A")]
  expect_clean(merge(fox, listed, lead: "Bob"), "A big fox")
  expect_clean(merge(fox, listed, lead: "Ann"), "A slow fox")
}

test "a pair is two applied passages, if both have the same editors" {
  merged = merge(fox, slow() + each([], tracked("Bob", 9, "slow"), slow()[..1].list()))
  expect_clean(merged, "The slow fox")
  expect merged.applied().map(it => it.in_base) == [quick, Span { start: 9, end: 9 }]
}

test "an edit that only touches a pair is independent of it" {
  hyphen = Suggestion.replace(each("Ann", "Bob"), 9, 10, "-")
  expect_clean(merge(fox, slow() + [hyphen]), "The slow-fox")
  expect merge(fox, slow() + [big, hyphen]).text == "The quick-fox"
}

test "linked passages are one conflict if one of them is, or if their editors differ" {
  listed = slow() + each(
    tracked("Bob", 4, "slow"),
    tracked("Bob", 9, "big"),
    [Suggestion.delete("Bob", 4, 9)],
    [Suggestion.replace("Bob", 4, 9, "slow")],
  )

  merged = merge(fox, listed)
  expect (merged.text, merged.is_clean()) == (fox, false)
  expect merged.conflicts().map(it => (it.in_base, it.suggestions))
    == [(quick, listed.sorted_by(it => it.sort_key()))]
}

test "a run goes on through an insertion that's in two pairs" {
  listed = slow() + [Suggestion.delete("Ann", 9, 13), Suggestion.replace("Bob", 10, 13, "hen")]
  merged = merge(fox, listed)
  expect merged.text == fox
  expect merged.conflicts().map(it => it.suggestions) == [listed]
}

test "an invalid suggestion is no half of a pair" {
  merged = merge(fox, [Suggestion { ..slow()[0], was: "brown" }, slow()[1], big])
  expect (merged.text, merged.conflicts().size, merged.invalid.size) == ("The bigslow fox", 0, 1)
}

test "a ruling settles a run like any other conflict" {
  listed = slow() + [Suggestion.delete("Bob", 4, 9)]
  (accepted, text, flaws) = each(
    (slow(), "The slow fox", ""),
    (listed[2..].list(), "The  fox", ""),
    (listed[1..2].list(), "The quickslow fox", ""),
    (listed, fox, "clash"),
  )

  ruling = ruling_with(accepted, rejected: listed.filter(it => not accepted.has(it)))
  merged = merge(fox, listed, [ruling])
  expect (merged.text, merged.refused_rulings.map(it => it.flaw.name).join("")) == (text, flaws)
}
