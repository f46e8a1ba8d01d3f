// Tells which suggestions would give the same text, without building that text for each of them.
import ../suggestions { Span, Suggestion, with_wording }

// What a suggestion really changes: the shortest edit that gives its text, placed as late as it can
// go. Each text has only one, so two suggestions give the same text exactly if theirs are equal.
pub data Difference { span: Span, wording: List<Char> }

pub spec fn Difference.text(self, base: [Char]) -> [Char] { with_wording(base, @span, @wording) }

// True if it starts at the first character that changes, and no unchanged ones are at its end.
pub spec fn Difference.is_tight(self, base: [Char]) -> Bool {
  (start, end) = (@span.start, @span.end)
  0 <= start <= end <= base.size
    and base.get(start) != @text(base).get(start)
    and (start == end or @wording.is_empty() or base[end - 1] != @wording[@wording.size - 1])
}

// Returns none if the suggestion would leave the text as it is.
pub fn difference(base: [Char], suggestion: Suggestion) -> Difference? {
  proved require 0 <= suggestion.start <= suggestion.end <= base.size

  claim match result {
    some(found) => found.is_tight(base) and found.text(base) == suggestion.text_alone(base)
    none => suggestion.text_alone(base) == base
  }

  wording = suggestion.text.char_list()
  kept = wording.common_prefix(base[suggestion.start..]).size
  start = suggestion.start + kept
  if kept < wording.size { return trimmed(base, start, suggestion.end, wording[kept..]) }
  if start == suggestion.end { return none }

  // It only removes or repeats base text, so it can slide along for as long as that text recurs.
  slide = base[start..].common_prefix(base[suggestion.end..]).size
  trimmed(base, start + slide, suggestion.end + slide, [])
}

// The new text first differs from the base at `start`, where it goes on with `wording` and then the
// base from `resume`.
fn trimmed(base: [Char], start: Int, resume: Int, wording: [Char]) -> Difference {
  proved require 0 <= start <= base.size and 0 <= resume <= base.size
  proved require base.get(start) != (wording + base[resume..]).get(0)

  claim result.is_tight(base) and result.text(base) == base[..start] + wording + base[resume..]

  if resume < start {
    return Difference { span: Span { start, end: start }, wording: wording + base[resume..start] }
  }

  kept = wording.common_suffix(base[start..resume]).size
  Difference { span: Span { start, end: resume - kept }, wording: wording[..wording.size - kept] }
}
