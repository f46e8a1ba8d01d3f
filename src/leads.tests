import ../merger { Merge, Settled, merge }
import ./helpers { aged, expect_clean, fox, next_round, ruling_with, sly }

const a_fox = Suggestion.replace("Cy", 0, 3, "A")

test "a conflict is settled the lead's way, and applied passages stay" {
  expect_clean(merge(fox, [sly, aged, a_fox], lead: "Ann"), "A quick sly fox")
  expect_clean(merge(fox, [sly, aged, a_fox], lead: "Bob"), "A quick old fox")
}

test "a lead whose exact name is in no conflict changes nothing" {
  lead = each("Cy", "ann", "Ann ", "An", "")
  expect merge(fox, [sly, aged, a_fox], [], lead) == merge(fox, [sly, aged, a_fox])
}

test "all the lead's suggestions in a conflict are made, and shift what comes after them" {
  pronoun = Suggestion.replace("Ann", 0, 15, "it")
  small = Suggestion.replace("Bob", 4, 7, "small")
  brown = Suggestion.replace("Cy", 8, 11, "brown")
  cat = Suggestion.replace("Bob", 12, 15, "cat")
  bang = Suggestion.insert("Cy", 19, "!")
  listed = [pronoun, small, cat, brown, bang]

  merged = merge("the big red dog ran", listed, lead: "Bob")
  expect_clean(merged, "the small red cat ran!")
  expect merged.settled == [
    Settled {
      verdict: :settled,
      in_base: Span { start: 0, end: 15 },
      in_merged: Span { start: 0, end: 17 },
      base_wording: "the big red dog",
      accepted: [small, cat],
      rejected: [pronoun, brown],
    },
  ]

  expect merged.passages.map(it => it.won_by) == ["Bob", none]
  expect merged.applied().map(it => (it.suggestions, it.in_merged))
    == [([bang], Span { start: 21, end: 22 })]
  expect_clean(merge("the big red dog ran", listed, lead: "Ann"), "it ran!")
}

const rivals: [Suggestion] = [
  Suggestion.replace("Ann", 0, 3, "A"),
  Suggestion.replace("Bob", 0, 3, "One"),
  aged,
  Suggestion.insert("Cy", 10, "red "),
]

test "a conflict that the lead isn't in stays open" {
  merged = merge(fox, rivals, lead: "Ann")
  expect (merged.text, merged.is_clean()) == ("A quick fox", false)
  expect merged.conflicts().map(it => (it.editors(), it.in_merged))
    == [(["Bob", "Cy"], Span { start: 8, end: 8 })]
}

test "the lead can let a passage stand, but not by an invalid suggestion" {
  stand = Suggestion.replace("Ann", 4, 9, "quick")
  cut = Suggestion.delete("Bob", 4, 10)
  kept = merge(fox, [stand, cut], lead: "Ann")
  expect_clean(kept, fox)
  expect kept.settled.map(it => (it.accepted, it.rejected)) == [([stand], [cut])]

  misquoting = Suggestion { ..stand, was: "slow" }
  merged = merge(fox, [misquoting, cut], lead: "Ann")
  expect (merged.text, merged.is_clean()) == ("The fox", false)
  expect merged == merge(fox, [misquoting, cut])
}

test "a conflict stays open if the lead's own suggestions in it conflict" {
  own = each(
    [sly, Suggestion.insert("Ann", 10, "red ")],
    [Suggestion.replace("Ann", 4, 11, "x"), Suggestion.replace("Ann", 9, 13, "x")],
    [Suggestion.replace("Ann", 4, 9, "quick"), Suggestion.delete("Ann", 4, 13)],
  )

  merged = merge(fox, rivals[..3] + own, lead: "Ann")
  expect (merged.text, merged.is_clean()) == ("A quick fox", false)
  expect merged.conflicts().map(it => (it.editors(), it.suggestions.size)) == [(["Ann", "Bob"], 3)]
}

test "the lead's overlapping deletions add up, and what they say twice is made once" {
  cuts = [Suggestion.delete("Ann", 4, 8), Suggestion.delete("Ann", 6, 11)]
  expect_clean(merge(fox, cuts + [aged], lead: "Ann"), "The ox")
  expect_clean(merge(fox, [sly, aged, sly], lead: "Ann"), "The quick sly fox")
}

test "another editor's way of making the lead's fix is rejected, and the fix is made once" {
  first_the = Suggestion.delete("Ann", 3, 7)
  others = [Suggestion.insert("Cy", 7, "old "), Suggestion.delete("Bob", 7, 11)].list()
  merged = merge("on the the mat", others + [first_the], lead: "Ann")
  expect_clean(merged, "on the mat")
  expect merged.settled.map(it => (it.accepted, it.rejected)) == [([first_the], others)]
}

fn led_by_ann(rulings: [Ruling]) -> Merge { merge(fox, [sly, aged, a_fox], rulings, "Ann") }

test "a ruling that settles a conflict comes before the lead" {
  (ruling, text) = each(
    (ruling_with(accepted: [aged], rejected: [sly]), "A quick old fox"),
    (ruling_with(rejected: [sly, aged]), "A quick fox"),
    (ruling_with(unmarked: [sly, aged], wording: "red "), "A quick red fox"),
  )

  expect_clean(led_by_ann([ruling]), text)
  expect led_by_ann([ruling]) == merge(fox, [sly, aged, a_fox], [ruling])
}

test "a blank ruling leaves its conflict to the lead" {
  expect led_by_ann([ruling_with(unmarked: [sly, aged])]) == led_by_ann([])
}

test "a half-marked ruling keeps the lead out, and isn't refused" {
  (one, other) = each((sly, aged), (aged, sly))
  half = each(
    ruling_with(accepted: [one], unmarked: [other]),
    ruling_with(rejected: [one], unmarked: [other]),
  )
  merged = led_by_ann([half])
  expect (merged.text, merged.conflicts().size) == ("A quick fox", 1)
  expect merged == merge(fox, [sly, aged, a_fox])
}

test "a refused ruling keeps the lead out, and is refused all the same" {
  for_bob = ruling_with(accepted: [aged], rejected: [sly])
  (rulings, flaw) = each(
    ([ruling_with(accepted: [sly, aged])].list(), "clash"),
    ([for_bob, ruling_with(unmarked: [sly, aged])].list(), "repeated"),
    ([ruling_with(accepted: [aged])].list(), "stale"),
    ([ruling_with(unmarked: [aged], wording: "")].list(), "stale"),
  )

  merged = led_by_ann(rulings)
  expect (merged.text, merged.is_clean()) == ("A quick fox", false)
  expect merged.conflicts().map(it => it.suggestions) == [[sly, aged]]
  expect merged.refused_rulings.map(it => it.flaw.name) == [flaw]
}

test "a mark on a suggestion with other quotes doesn't keep the lead out" {
  quoted = Suggestion { ..sly, follows: "quick " }
  expect led_by_ann([ruling_with(rejected: [quoted])]).text == "A quick sly fox"
}

test "a marked ruling keeps the lead out of just the conflicts that it lists a suggestion of" {
  listed = rivals[..3] + [sly]
  expect merge(fox, listed, [ruling_with(rejected: [aged])], "Ann").text == "A quick fox"

  on_both = ruling_with(rejected: [aged], unmarked: [rivals[1]])
  expect merge(fox, listed, [on_both], "Ann").text == fox
}

test "a worksheet leaves out what the lead won, and fills in no marks" {
  expect merge(fox, rivals, lead: "Ann").worksheet().map(it => it.ruling)
    == [ruling_with(unmarked: rivals[2..])]
}

test "a worksheet has a conflict that the lead won only if a ruling belongs to it" {
  blank = ruling_with(unmarked: [sly, aged])
  half = ruling_with(accepted: [aged], unmarked: [sly])
  only = each(blank, half, ruling_with(accepted: [sly, aged]))
  expect next_round([sly, aged, a_fox], [only], "Ann") == [only]
  expect next_round([sly, aged, a_fox], [blank, only], "Ann") == [only]
  expect next_round([sly, aged, a_fox], [ruling_with(unmarked: [aged])], "Ann").is_empty()
}

test "a worksheet has a conflict that a ruling settled, even if it isn't given that ruling" {
  merged = led_by_ann([ruling_with(accepted: [sly], rejected: [aged])])
  expect merged.worksheet().map(it => it.ruling) == [ruling_with(unmarked: [sly, aged])]
}
