// Tells which suggestions would give the same text, without building that text for each of them.
import ./repeats { Repeats }
import ../suggestions { Span, Suggestion, with_wording }

// What a suggestion really changes: the shortest edit that gives its text, placed as late as it can
// go. Each text has only one, so two suggestions give the same text exactly if theirs are equal.
pub data Difference { span: Span, wording: List<Char> }

pub spec fn Difference.text(self, base: [Char]) -> [Char] { with_wording(base, @span, @wording) }

// True if it starts at the first character that changes, and no unchanged ones are at its end.
pub spec fn Difference.is_tight(self, base: [Char]) -> Bool {
  (start, end) = (@span.start, @span.end)
  0 <= start <= end <= base.size
    and base.get(start) != @text(base).get(start)
    and (start == end or @wording.is_empty() or base[end - 1] != @wording[@wording.size - 1])
}

// True if this is the suggestion's difference, or is none where it leaves the text as it is.
pub spec fn is_difference_of(base: [Char], suggestion: Suggestion, found: Difference?) -> Bool {
  match found {
    some(it) => it.is_tight(base) and it.text(base) == suggestion.text_alone(base)
    none => suggestion.text_alone(base) == base
  }
}

pub fn find(base: [Char], valid: [Suggestion]) -> List<Difference?> {
  // The `proved require` makes each caller prove this, but it never runs. A thorough test run
  // passes a damaged base, and needs the plain one to tell that from a bug in this function.
  require every it in valid { 0 <= it.start <= it.end <= base.size }
  proved require every it in valid { 0 <= it.start <= it.end <= base.size }

  claim result.size == valid.size
  claim every i, suggestion in valid { is_difference_of(base, suggestion, result[i]) }

  // Nothing slides backward, so the text before the first suggestion is never searched.
  first = valid.min_by(it => it.start) else return []
  var repeats = Repeats.new(base[first.start..]), found = List<Difference?>()
  for suggestion in valid { found.push(difference(base, edit repeats, suggestion)) }
  found
}

fn difference(base: [Char], edit repeats: Repeats, suggestion: Suggestion) -> Difference? {
  proved require 0
    <= base.size - repeats.text.size
    <= suggestion.start
    <= suggestion.end
    <= base.size
  proved require repeats.text == base[base.size - repeats.text.size..]

  claim repeats.text == old repeats.text and is_difference_of(base, suggestion, result)

  wording = suggestion.text.char_list()
  kept = wording.common_prefix(base[suggestion.start..]).size
  start = suggestion.start + kept
  if kept < wording.size { return trimmed(base, start, suggestion.end, wording[kept..]) }
  if start == suggestion.end { return none }

  // It only removes or repeats base text, so it can slide along for as long as that text recurs.
  skipped = base.size - repeats.text.size
  slide = repeats.match_length(start - skipped, suggestion.end - skipped)
  trimmed(base, start + slide, suggestion.end + slide, [])
}

// The new text first differs from the base at `start`, where it goes on with `wording` and then the
// base from `resume`.
fn trimmed(base: [Char], start: Int, resume: Int, wording: [Char]) -> Difference {
  proved require 0 <= start <= base.size and 0 <= resume <= base.size
  proved require base.get(start) != (wording + base[resume..]).get(0)

  claim result.is_tight(base) and result.text(base) == base[..start] + wording + base[resume..]

  if resume < start {
    return Difference { span: Span { start, end: start }, wording: wording + base[resume..start] }
  }

  kept = wording.common_suffix(base[start..resume]).size
  Difference { span: Span { start, end: resume - kept }, wording: wording[..wording.size - kept] }
}
