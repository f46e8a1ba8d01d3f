// What an editor suggests, and when two suggestions are about the same text.

pub module

// The characters from `start` up to, but not including, `end`. Positions count Unicode code points
// from 0. An empty span is the spot just before the character at `start`.
pub data Span { start: Int, end: Int }

// True if the spans share a character, if one is a spot strictly inside the other, or if they are
// the same spot. Spans that merely touch don't overlap.
pub fn Span.overlaps(self, other: Span) -> Bool {
  // For real spans, that's the same as saying that neither lies wholly before the other.
  claim if @start <= @end and other.start <= other.end {
    result == not (@precedes(other) or other.precedes(self))
  }

  (@start < other.end and other.start < @end) or self == other
}

pub spec fn Span.precedes(self, other: Span) -> Bool { @end <= other.start and self != other }

// An editor's request to put `text` in place of the base text from `start` to `end`. It may quote
// the base text, so that it's refused if its positions were miscounted.
pub data Suggestion {
  start: Int,
  end: Int,
  editor: Text,
  text: Text,
  was: Text? = none,      // The base text from `start` to `end`.
  follows: Text? = none,  // Base text that ends at `start`.
}

// This has every field, so different suggestions never tie. The position has to come first.
pub fn Suggestion.sort_key(self) -> (Int, Int, Str, Str, (Bool, Str), (Bool, Str)) {
  (@start, @end, @editor, @text, quote_key(@was), quote_key(@follows))
}

pub spec fn is_in_standard_order(suggestions: [Suggestion]) -> Bool {
  every j in 0..suggestions.size {
    every i in 0..j { suggestions[i].sort_key() <= suggestions[j].sort_key() }
  }
}

fn quote_key(quote: Str?) -> (Bool, Str) {
  if quote is some(words) { (true, words) } else { (false, "") }
}

pub fn Suggestion.insert(editor: Str, at: Int, text: Str) -> Suggestion {
  Suggestion { start: at, end: at, editor, text }
}

pub fn Suggestion.delete(editor: Str, start: Int, end: Int) -> Suggestion {
  Suggestion { start, end, editor, text: "" }
}

pub fn Suggestion.replace(editor: Str, start: Int, end: Int, text: Str) -> Suggestion {
  Suggestion { start, end, editor, text }
}

pub fn Suggestion.span(self) -> Span {
  // The merger's claims rely on this function as much as its code does.
  claim result.start == @start and result.end == @end

  Span { start: @start, end: @end }
}

pub spec fn chars_of(text: Str) -> [Char] { text.chars.remaining() }

// The text that the suggestion would give if it were the only one.
pub spec fn Suggestion.text_alone(self, base: [Char]) -> [Char] {
  with_wording(base, @span(), chars_of(@text))
}

pub spec fn with_wording(base: [Char], span: Span, wording: [Char]) -> [Char] {
  if 0 <= span.start <= span.end <= base.size {
    base[..span.start] + wording + base[span.end..]
  } else {
    base
  }
}

// True if the suggestion replaces a passage with its own words, which asks to let it stand.
pub spec fn Suggestion.lets_stand(self, base: [Char]) -> Bool {
  base.slice(@start, @end) is some(original) and original == chars_of(@text)
}

// True if the base text doesn't have the words that the suggestion quotes, where it says they are.
pub spec fn Suggestion.misquotes(self, base: [Char]) -> Bool {
  (@was is some(was) and not is_found_at(base, chars_of(was), @start, @end))
    or (@follows is some(follows)
      and not is_found_at(base, chars_of(follows), @start - chars_of(follows).size, @start))
}

spec fn is_found_at(base: [Char], words: [Char], start: Int, end: Int) -> Bool {
  base.slice(start, end) is some(found) and found == words
}

// Why a suggestion can't be applied, whatever the other editors suggest.
pub table Flaw | message: Str {
  backwards    | "it ends before it starts"
  outside_text | "it reaches outside the base text"
  empty        | "it neither removes nor adds anything"
  wrong_words  | "the base text has other words there"
}

// Returns none if the suggestion makes sense for this base text.
pub fn Suggestion.flaw(self, base: [Char]) -> Flaw? {
  spec is_an_edit = 0 <= @start <= @end <= base.size and (@start < @end or @text != "")
  claim (result is none) == (is_an_edit and not @misquotes(base))
  claim (result == :wrong_words) == (is_an_edit and @misquotes(base))

  if @end < @start { return :backwards }
  if @start < 0 or @end > base.size { return :outside_text }
  if @start == @end and @text.is_empty() { return :empty }
  if @was is some(was) and base[@start..@end] != was.char_list() { return :wrong_words }
  if @follows is some(follows) and not base[..@start].ends_with(follows.char_list()) {
    return :wrong_words
  }

  none
}
