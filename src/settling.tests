import ../merger { Merge, Settled, merge }
import ./helpers { aged, expect_clean, fox, next_round, ruling_with, sly }

const dog = "the big red dog ran"
const pronoun = Suggestion.replace("Ann", 0, 15, "it")
const small = Suggestion.replace("Bob", 4, 7, "small")
const brown = Suggestion.replace("Cy", 8, 11, "brown")
const bang = Suggestion.insert("Cy", 19, "!")

test "accepted suggestions are merged, and shift what comes after them" {
  ruling = ruling_with(accepted: [brown, small], rejected: [pronoun])
  merged = merge(dog, [pronoun, small, brown, bang], [ruling])
  expect_clean(merged, "the small brown dog ran!")
  expect merged.conflicts().is_empty()
  expect merged.settled == [
    Settled {
      verdict: :settled,
      in_base: Span { start: 0, end: 15 },
      in_merged: Span { start: 0, end: 19 },
      base_wording: "the big red dog",
      accepted: [small, brown],
      rejected: [pronoun],
    },
  ]

  expect merged.applied().map(it => (it.suggestions, it.in_merged))
    == [([bang], Span { start: 23, end: 24 })]
}

test "rejecting every suggestion keeps the base wording" {
  expect_clean(merge(dog, [pronoun, small], [ruling_with(rejected: [pronoun, small])]), dog)
}

test "a wording replaces the whole passage, and rejects all its suggestions" {
  wording = each("a hound", "")
  ruling = ruling_with(unmarked: [pronoun, small, brown], wording: wording)
  merged = merge(dog, [pronoun, small, brown, bang], [ruling])
  expect_clean(merged, "{wording} ran!")
  expect merged.settled.map(it => (it.accepted, it.rejected)) == [([], [pronoun, small, brown])]
}

test "an undecided ruling settles nothing" {
  half = ruling_with(accepted: [pronoun], unmarked: [small])
  expect merge(dog, [pronoun, small], [each(half, ruling_with(unmarked: [pronoun, small]))])
    == merge(dog, [pronoun, small])
}

const mat = "on the the mat"
const first_the = Suggestion.delete("Ann", 3, 7)
const second_the = Suggestion.delete("Bob", 7, 11)
const old_the = Suggestion.insert("Cy", 7, "old ")

test "accepted suggestions that are one fix are made once" {
  listed = [first_the, second_the, old_the]
  merged = merge(mat, listed, [ruling_with(accepted: [first_the, second_the], rejected: [old_the])])
  expect_clean(merged, "on the mat")
  expect merged.settled.map(it => (it.in_base, it.in_merged))
    == [(Span { start: 3, end: 11 }, Span { start: 3, end: 7 })]

  for_cy = ruling_with(accepted: [first_the, old_the], rejected: [second_the])
  expect_clean(merge(mat, listed, [for_cy]), "on old the mat")
}

test "accepted suggestions are one fix even if only a rejected one kept them from it" {
  others = [Suggestion.delete("Ann", 7, 11), Suggestion.replace("Cy", 0, 14, "here")]
  ruling = ruling_with(accepted: [first_the, second_the], rejected: others)
  expect_clean(merge(mat, ruling.suggestions(), [ruling]), "on the mat")
}

test "suggestions that different rulings accept aren't one fix" {
  rulings = [
    ruling_with(accepted: [Suggestion.delete("Ann", 0, 1)], rejected: [
      Suggestion.replace("Cy", 0, 1, "x"),
    ]),
    ruling_with(accepted: [Suggestion.delete("Bob", 3, 4)], rejected: [
      Suggestion.delete("Ann", 3, 4),
      Suggestion.replace("Cy", 3, 4, "y"),
    ]),
  ]

  expect_clean(merge("aaaa", rulings.flat_map(it => it.suggestions()), rulings), "aa")
}

test "a suggestion that's there twice can be accepted once and rejected once" {
  ruling = ruling_with(accepted: [small], rejected: [small, pronoun])
  merged = merge(dog, [small, pronoun, small], [ruling])
  expect_clean(merged, "the small red dog ran")
  expect merged.settled.map(it => (it.accepted, it.rejected)) == [([small], [pronoun, small])]
}

fn refusals(merged: Merge) -> List<Text> {
  merged.refused_rulings.map(it => "{it.flaw.name} {it.in_base.start}..{it.in_base.end}")
}

test "a ruling clashes if what it accepts conflicts, or if it has a wording too" {
  ruling = each(
    ruling_with(accepted: [pronoun, small], rejected: [brown]),
    ruling_with(accepted: [small], unmarked: [pronoun, brown], wording: "a hound"),
  )

  merged = merge(dog, [pronoun, small, brown, bang], [ruling])
  expect merged.text == "the big red dog ran!"
  expect merged.conflicts().size == 1
  expect refusals(merged) == ["clash 0..15"]
}

const a_fox = Suggestion.replace("Ann", 0, 3, "A")
const one_fox = Suggestion.replace("Bob", 0, 3, "One")

fn for_ann() -> List<Ruling> {
  [
    ruling_with(accepted: [a_fox], rejected: [one_fox]),
    ruling_with(accepted: [sly], rejected: [aged]),
  ]
}

test "a late suggestion reopens its own conflict, and no other" {
  listed = [a_fox, one_fox, sly, aged].list()
  expect_clean(merge(fox, listed, for_ann()), "A quick sly fox")

  merged = merge(fox, listed + [Suggestion.insert("Dee", 10, "red ")], for_ann())
  expect merged.text == "A quick fox"
  expect merged.conflicts().map(it => (it.editors(), it.in_merged))
    == [(["Ann", "Bob", "Dee"], Span { start: 8, end: 8 })]
  expect refusals(merged) == ["stale 10..10"]
}

test "a ruling is stale unless it has the same quotes, and each suggestion as many times" {
  listed = each([sly, aged, aged].list(), [sly, Suggestion { ..aged, was: "" }])
  merged = merge(fox, listed, [ruling_with(accepted: [sly], rejected: [aged])])
  expect (merged.text, refusals(merged)) == (fox, ["stale 10..10"])
}

test "a ruling can't reject suggestions that aren't in conflict" {
  against = ruling_with(rejected: [sly])
  merged = merge(fox, [sly], [against, against, ruling_with(unmarked: [sly])])
  expect (merged.text, merged.is_clean()) == ("The quick sly fox", false)
  expect refusals(merged) == ["stale 10..10", "stale 10..10"]
}

test "a second ruling on a conflict leaves it open, even if it agrees or is undecided" {
  (second, refused) = each((for_ann()[0], 2), (ruling_with(unmarked: [a_fox, one_fox]), 1))
  merged = merge(fox, [a_fox, one_fox, sly, aged], for_ann() + [second])
  expect merged.text == "The quick sly fox"
  expect merged.conflicts().map(it => it.in_base) == [Span { start: 0, end: 3 }]
  expect refusals(merged) == List.filled(refused, "repeated 0..3")
}

test "refused rulings are sorted by span, and then by flaw" {
  wild = Suggestion.delete("Di", Int.max_value(), Int.min_value())
  rulings = [
    ruling_with(accepted: [wild]),
    ruling_with(accepted: [sly, aged]),
    ruling_with(accepted: [sly]),
    ruling_with(accepted: [a_fox, one_fox]),
    ruling_with(unmarked: [a_fox, one_fox]),
  ].list()

  expect refusals(merge(fox, [a_fox, one_fox, sly, aged], each(rulings, rulings.reversed())))
    == ["repeated 0..3", "stale 10..10", "clash 10..10", "stale {wild.start}..{wild.end}"]
}

test "a worksheet keeps a conflict's only ruling, whatever it says" {
  half = ruling_with(accepted: [sly], unmarked: [aged])
  only = each(
    for_ann()[1],
    ruling_with(accepted: [sly, aged]),
    ruling_with(unmarked: [sly, aged], wording: ""),
    half,
  )
  expect next_round([a_fox, sly, aged], [only]) == [only]
}

test "a worksheet keeps stale and repeated rulings, and a conflict that has none comes blank" {
  listed = [a_fox, one_fox, sly, aged, aged]
  blank = [ruling_with(unmarked: [a_fox, one_fox]), ruling_with(unmarked: [sly, aged, aged])]
  expect next_round(listed, for_ann() + [for_ann()[0]])
    == [for_ann()[0], for_ann()[0], for_ann()[1], blank[1]]
  expect next_round(listed, []) == blank
}

test "a worksheet drops a blank entry that's stale, or is beside another" {
  blank = [
    ruling_with(unmarked: [a_fox, one_fox]),
    ruling_with(unmarked: [sly, aged]),
    ruling_with(unmarked: [sly]),
  ].list()
  expect next_round([a_fox, one_fox, sly, aged], blank + blank + [for_ann()[1]])
    == [blank[0], for_ann()[1]]
}

test "a worksheet is sorted by span, even outside the text, whatever the order of the rulings" {
  early = ruling_with(accepted: [Suggestion.delete("Di", Int.min_value(), Int.max_value())])
  late = ruling_with(accepted: [Suggestion.delete("Di", Int.max_value(), Int.min_value())])
  tied = [
    ruling_with(accepted: [sly]),
    ruling_with(rejected: [sly]),
    ruling_with(unmarked: [sly], wording: ""),
    ruling_with(unmarked: [sly], wording: "x"),
  ]
  rulings = [late, for_ann()[1], early].list() + tied

  sheet = next_round([sly, aged], rulings)
  expect (sheet[0], sheet[5..]) == (early, [for_ann()[1], late])
  expect next_round([sly, aged], rulings.reversed()) == sheet
}
