// Says what it means to apply edits one at a time, which is what "every order gives the same text"
// is about. It's only for proofs, and shares only the meaning of "one fix" with the merger.
import ../fixes
import ../../suggestions { Span, Suggestion, chars_of }

// A part of the base text that has been overwritten, and the words that stand there now.
pub data Rewrite { span: Span, text: Text }

// The text after the edits have been applied in the order given. Which of them are one fix depends
// on all the `valid` suggestions.
pub spec fn text_after(base: [Char], valid: [Suggestion], edits: [Suggestion]) -> [Char] {
  text_up_to(base, rewrites_after(made(base, valid, edits)), base.size)
}

// The edits that have something to write when their turn comes.
pub spec fn made(base: [Char], valid: [Suggestion], edits: [Suggestion]) -> [Suggestion] {
  last = edits.last() else return []
  earlier = edits[..edits.size - 1]
  if is_needless(base, valid, earlier, last) { return made(base, valid, earlier) }
  made(base, valid, earlier) + [last]
}

// A fix that's already made isn't made again. Letting a passage stand writes nothing, unless
// there's an earlier change there to undo.
pub spec fn is_needless(
  base: [Char],
  valid: [Suggestion],
  earlier: [Suggestion],
  next: Suggestion,
) -> Bool {
  is_made = any it in earlier { fixes.are_one_fix(base, valid, it, next) }
  is_changed = any it in earlier { it.span().overlaps(next.span()) and not it.lets_stand(base) }
  is_made or (next.lets_stand(base) and not is_changed)
}

// The parts that the edits have overwritten, in the order of the text.
pub spec fn rewrites_after(edits: [Suggestion]) -> [Rewrite] {
  last = edits.last() else return []
  apply(rewrites_after(edits[..edits.size - 1]), last)
}

// An edit overwrites its own passage, and the whole of each earlier rewrite that it overlaps.
pub spec fn apply(earlier: [Rewrite], change: Suggestion) -> [Rewrite] {
  earlier.filter(it => it.span.precedes(change.span()))
    + [Rewrite { span: reach(earlier, change.span()), text: change.text }]
    + earlier.filter(it => change.span().precedes(it.span))
}

pub spec fn reach(earlier: [Rewrite], span: Span) -> Span {
  hit = earlier.filter(it => it.span.overlaps(span))
  if hit.is_empty() { return span }
  Span { start: min(span.start, hit[0].span.start), end: max(span.end, hit[hit.size - 1].span.end) }
}

// The base text as far as `end`, with each rewrite in its place.
pub spec fn text_up_to(base: [Char], rewrites: [Rewrite], end: Int) -> [Char] {
  last = rewrites.last() else return base.slice(0, end) else []
  text_up_to(base, rewrites[..rewrites.size - 1], last.span.start)
    + chars_of(last.text)
    + (base.slice(last.span.end, end) else [])
}

pub spec fn covers(outer: Span, inner: Span) -> Bool {
  outer.start <= inner.start <= inner.end <= outer.end and outer.overlaps(inner)
}

pub spec fn are_in_order(rewrites: [Rewrite]) -> Bool {
  every j in 0..rewrites.size {
    rewrites[j].span.start <= rewrites[j].span.end
      and every i in 0..j { rewrites[i].span.precedes(rewrites[j].span) }
  }
}

pub spec fn is_overwritten(rewrites: [Rewrite], span: Span) -> Bool {
  any rewrite in rewrites { covers(rewrite.span, span) }
}

// An edit reaches over all that it overlaps, and stays clear of the rest.
proof fn reach_is_exact(earlier: [Rewrite], span: Span) {
  require are_in_order(earlier) and span.start <= span.end

  claim covers(reach(earlier, span), span)
  claim every it in earlier {
    if it.span.overlaps(span) { covers(reach(earlier, span), it.span) }
  }

  claim every it in earlier {
    if it.span.precedes(span) { it.span.precedes(reach(earlier, span)) }
  }

  claim every it in earlier {
    if span.precedes(it.span) { reach(earlier, span).precedes(it.span) }
  }
}

proof fn apply_keeps_order(earlier: [Rewrite], change: Suggestion) {
  require are_in_order(earlier) and change.start <= change.end

  claim are_in_order(apply(earlier, change))

  reach_is_exact(earlier, change.span())
}

proof fn apply_forgets_nothing(earlier: [Rewrite], change: Suggestion, span: Span) {
  require are_in_order(earlier) and change.start <= change.end
  require span == change.span() or is_overwritten(earlier, span)

  claim is_overwritten(apply(earlier, change), span)

  reach_is_exact(earlier, change.span())
}

pub proof fn each_edit_is_written(edits: [Suggestion]) {
  require every it in edits { it.start <= it.end }

  claim are_in_order(rewrites_after(edits))
  claim every it in edits { is_overwritten(rewrites_after(edits), it.span()) }

  if edits.last() is some(last) {
    spec rest = edits[..edits.size - 1]
    each_edit_is_written(rest)
    apply_keeps_order(rewrites_after(rest), last)
    prove every it in edits { is_overwritten(rewrites_after(edits), it.span()) } by {
      apply_forgets_nothing(rewrites_after(rest), last, it.span())
    }
  }
}

// Of each fix just one suggestion is made, and every other change is.
pub proof fn what_is_made(base: [Char], valid: [Suggestion], edits: [Suggestion]) {
  spec done = made(base, valid, edits)
  claim every it in done { edits.has(it) }
  claim every a in done {
    every b in done {
      if fixes.are_one_fix(base, valid, a, b) { a == b }
    }
  }

  claim every it in edits {
    done.has(it)
      or it.lets_stand(base)
      or any other in done { fixes.are_one_fix(base, valid, other, it) }
  }

  claim every it in done {
    if it.lets_stand(base) {
      any other in edits {
        other.span().overlaps(it.span()) and not other.lets_stand(base)
      }
    }
  }

  if edits.size > 0 { what_is_made(base, valid, edits[..edits.size - 1]) }
}
