// The proofs in any_order.stet are only as good as `text_after`, so these tests check what it says.
import ../drawn_edits { FewTweaks }
import ../merge_model

spec fn in_order(base: Str, edits: [Suggestion]) -> [Char] {
  text_after(chars_of(base), edits, edits)
}

test "a later edit is shifted past an earlier one, or overwrites it" {
  longer = Suggestion.replace("Ann", 0, 2, "XYZ")
  claim in_order("abcd", [longer, Suggestion.delete("Bob", 2, 3)]) == chars_of("XYZd")
  claim in_order("abcd", [longer, Suggestion.replace("Bob", 1, 3, "!")]) == chars_of("!d")
  claim in_order("abcd", [Suggestion.replace("Bob", 1, 3, "!"), longer]) == chars_of("XYZd")
}

type Start = Int where 0 <= it <= 5
type Length = Int where 0 <= it <= 3
type FewSpans = List<(Start, Length)> where it.size <= 5

test "any edits in any order give the same text as the tests' own model" (spans: FewSpans) {
  edits = List.filled_by(spans.size, i => {
    (start, length) = spans[i]
    Suggestion.replace("Ann", start, start + length, "<{i}>")
  })

  claim in_order("abcdefgh", edits) == chars_of(merge_model.apply_in_turn("abcdefgh", edits))
}

test "so do edits that repeat a fix, or let a passage stand" (tweaks: FewTweaks) {
  base = "aaababaa"
  edits = tweaks.map(it => it.suggestion())
  claim in_order(base, edits) == chars_of(merge_model.text_of_order(base, edits, edits))
}
