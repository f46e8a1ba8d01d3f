// Compares the library with the slow model that tries every order.
import ../merger
import ../suggestions { Suggestion }
import ./drawn_edits { Editor, FewTracked, FewTweaks, Letter, spelled }
import ./merge_model { orders, outcome_of }

fn expect_as_the_model(base: Str, listed: [Suggestion]) {
  expected = outcome_of(base, listed)
  merged = merger.merge(base, listed)
  expect merged.text == expected.text
  expect merged.applied().map(passage => passage.suggestions) == expected.applied
  expect merged.conflicts().map(passage => passage.suggestions) == expected.conflicts
  expect merged.invalid.map(it => it.suggestion) == expected.invalid
  expect merged.is_clean() == (expected.applied.sum(chain => chain.size) == listed.size)
  for order in orders(listed) { expect merger.merge(base, order) == merged }
}

test "every three edits of a short text merge as the model says" {
  var edits = List<Suggestion>()
  for start in 0..=3 {
    for end in start..=3 {
      for text in ["", "a", "XY"] { edits.push(Suggestion { start, end, editor: "Ann", text }) }
    }
  }

  for i in 0..edits.size {
    for j in i..edits.size {
      for k in j..edits.size { expect_as_the_model("abc", [edits[i], edits[j], edits[k]]) }
    }
  }
}

table Wording | text: Str {
  nothing     | ""
  letter      | "a"
  longer      | "Ü🦊"
}

type Start = Int where -1 <= it <= 8
type Length = Int where -1 <= it <= 4
data Drawn { editor: Editor, start: Start, length: Length, wording: Wording }

// Five edits already have 120 orders.
type FewDrawn = List<Drawn> where it.size <= 5

test "random edits, some of them invalid, merge as the model says" (drawn: FewDrawn) {
  expect_as_the_model("aéc🐺efg", drawn.map(it => {
    Suggestion.replace(it.editor.name, it.start, it.start + it.length, it.wording.text)
  }))
}

// What an editor quotes: nothing, or the words that are `shift` places from the right ones.
type Shift = Int where -1 <= it <= 1
type ShortLength = Int where 0 <= it <= 3
data Quoting { drawn: Drawn, was_shift: Shift?, follows_shift: Shift?, follows_length: ShortLength }
type FewQuoting = List<Quoting> where it.size <= 4

fn words_near(base: Str, start: Int, end: Int) -> Text {
  Text.from_chars(base.char_list().slice(start, end) else ['?'])
}

test "random edits that quote the base, rightly or not, merge as the model says" (all: FewQuoting) {
  base = "\u{feff}aa🐺aé🐺"
  expect_as_the_model(base, all.map(it => {
    (start, end) = (it.drawn.start, it.drawn.start + it.drawn.length)
    from = start - it.follows_length
    Suggestion {
      ..Suggestion.replace(it.drawn.editor.name, start, end, it.drawn.wording.text),
      was: it.was_shift.map(shift => words_near(base, start + shift, end + shift)),
      follows: it.follows_shift.map(shift => words_near(base, from + shift, start + shift)),
    }
  }))
}

type Word = List<Letter> where it.size <= 7

// Every suggestion that turns `base` into `wanted`, each from a different editor.
fn ways_to_get(base: Str, wanted: Str) -> List<Suggestion> {
  var ways = List<Suggestion>()
  for start in 0..=base.size {
    for end in start..=base.size {
      text = wanted.strip_prefix(base[..start])?.strip_suffix(base[end..]) else continue
      if start < end or text != "" {
        ways.push(Suggestion.replace("{ways.size}", start, end, text))
      }
    }
  }

  ways
}

test "editors who each want the same text get it" (
  word: Word,
  at: Start,
  cut: ShortLength,
  added: Word,
) {
  base = spelled(word)
  start = at.clamp(0, base.size)
  wanted = "{base[..start]}{spelled(added.first_items(2))}{base[min(start + cut, base.size)..]}"
  ways = ways_to_get(base, wanted)
  pairs = ways.flat_map(one => ways.map(other => [one, other].list()))
  for listed in pairs + [ways] {
    merged = merger.merge(base, listed)
    expect (merged.text, merged.is_clean()) == (wanted, true)
  }
}

test "random edits of a repetitive text merge as the model says" (tweaks: FewTweaks) {
  base = each("aaaaaa", "ababab", "aabaab")
  expect_as_the_model(base, tweaks.map(it => it.suggestion()))
}

test "every three deletions from a text of short words merge as the model says" {
  base = each("a b\tc ", "a a\r\nb")
  var cuts = List<Suggestion>()
  for start in 0..base.size {
    for end in start + 1..=base.size { cuts.push(Suggestion.delete("Ann", start, end)) }
  }

  for i in 0..cuts.size {
    for j in i..cuts.size {
      for k in j..cuts.size {
        expect_as_the_model(base, [cuts[i], Suggestion { ..cuts[j], editor: "Bob" }, cuts[k]])
      }
    }
  }
}

test "random replacements, whole or in halves, merge as the model says" (tracked: FewTracked) {
  base = each("aabab", "vwxyz")
  expect_as_the_model(base, tracked.flat_map(it => it.suggestions()).first_items(5))
}

test "every three editors' edits of a repetitive text merge as the model says" {
  base = each("aaa", "aba")
  var edits = List<Suggestion>()
  for start in 0..=3 {
    for end in start..=3 {
      for text in ["", "a", "ab"] { edits.push(Suggestion.replace("Ann", start, end, text)) }
    }
  }

  for i in 0..edits.size {
    for j in i..edits.size {
      for k in j..edits.size {
        bobs = Suggestion { ..edits[j], editor: "Bob" }
        expect_as_the_model(base, [edits[i], bobs, Suggestion { ..edits[k], editor: "Cy" }])
      }
    }
  }
}
