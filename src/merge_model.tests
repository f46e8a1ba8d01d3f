// A slow model of a merge without rulings or a lead. It takes the rules at their word, and gets its
// text by applying suggestions one at a time, in every order. It calls none of the library's logic.
import ../suggestions { Suggestion }

// The model numbers the base text's gaps and characters alike. The gap at position p is slot 2p,
// and the character after it is slot 2p + 1. A cell is what now stands in a run of slots.
data Cell { first: Int, last: Int, text: Text }

fn cell_of(change: Suggestion) -> Cell {
  margin = if change.start == change.end { 0 } else { 1 }
  Cell { first: 2 * change.start + margin, last: 2 * change.end - margin, text: change.text }
}

fn share_a_slot(a: Cell, b: Cell) -> Bool { max(a.first, b.first) <= min(a.last, b.last) }

// Each edit finds where its slots are by now, and overwrites whatever stands there.
pub fn apply_in_turn(base: Str, edits: [Suggestion]) -> Text {
  var cells: List<Cell> = [Cell { first: 0, last: 0, text: "" }]
  for at, character in base.char_list() {
    cells.push(Cell { first: 2 * at + 1, last: 2 * at + 1, text: "{character}" })
    cells.push(Cell { first: 2 * at + 2, last: 2 * at + 2, text: "" })
  }

  for written in edits.map(cell_of) {
    low = cells.find_where(cell => share_a_slot(cell, written)) else panic("it's in the text")
    high = cells.find_last_where(cell => share_a_slot(cell, written)) else panic("it's in the text")
    widened = Cell { first: cells[low].first, last: cells[high].last, text: written.text }
    cells.remove_range(low, high + 1)
    cells.insert(low, widened)
  }

  cells.map(cell => cell.text).join("")
}

pub fn orders(edits: [Suggestion]) -> List<List<Suggestion>> {
  if edits.is_empty() { return [[]] }

  var found = List<List<Suggestion>>()
  for at, last in edits {
    for order in orders(edits[..at] + edits[at + 1..]) { found.push(order + [last]) }
  }

  found
}

fn overlap(a: Suggestion, b: Suggestion) -> Bool { share_a_slot(cell_of(a), cell_of(b)) }
fn same_span(a: Suggestion, b: Suggestion) -> Bool { a.start == b.start and a.end == b.end }
fn stands(base: Str, it: Suggestion) -> Bool { apply_in_turn(base, [it]) == base }

// Returns all the suggestions of the fix that this one is in, or an empty list.
fn fix_of(base: Str, valid: [Suggestion], suggestion: Suggestion) -> List<Suggestion> {
  wanted = apply_in_turn(base, [suggestion])
  alike = valid.filter(it => apply_in_turn(base, [it]) == wanted)
  has_two_spans = alike.any(it => not same_span(it, suggestion))
  means_both = alike.any(a => alike.any(b => a.editor == b.editor and not same_span(a, b)))
  if wanted != base and has_two_spans and not means_both { alike } else { [] }
}

// A fix that's already made isn't made again. Letting a passage stand writes nothing, unless
// there's an earlier change there to undo.
pub fn text_of_order(base: Str, valid: [Suggestion], order: [Suggestion]) -> Text {
  var made = List<Suggestion>()
  for at, next in order {
    if fix_of(base, valid, next).any(it => order[..at].has(it)) { continue }
    is_changed = order[..at].any(it => overlap(it, next) and not stands(base, it))
    if is_changed or not stands(base, next) { made.push(next) }
  }

  apply_in_turn(base, made)
}

fn possible_texts(base: Str, valid: [Suggestion], edits: [Suggestion]) -> Set<Text> {
  Set.of(orders(edits).map(order => text_of_order(base, valid, order)))
}

// What a suggestion lays claim to: itself, and if it's in a fix, the others and their passage.
fn stakes(base: Str, valid: [Suggestion], suggestion: Suggestion) -> List<Suggestion> {
  fix = fix_of(base, valid, suggestion)
  start = fix.map(it => it.start).min() else return [suggestion]
  end = fix.map(it => it.end).max() else panic("it has a start")
  fix + [Suggestion.delete("", start, end)]
}

// Returns the edits that a chain of overlaps joins to `seed`, including itself.
fn entangled_with(base: Str, valid: [Suggestion], seed: Suggestion) -> List<Suggestion> {
  staked = valid.map(it => (it, stakes(base, valid, it)))
  var found = staked.filter(it => it.0 == seed)
  for _ in valid {
    taken = found.flat_map(it => it.1)
    found = staked.filter(it => it.1.any(a => taken.any(b => overlap(a, b))))
  }

  found.map(it => it.0)
}

// True if the deletions would take the last white space from between two words, as none does alone.
fn join_words(base: Str, cuts: [Suggestion]) -> Bool {
  start = cuts.map(it => it.start).min() else panic("a chain isn't empty")
  end = cuts.map(it => it.end).max() else panic("a chain isn't empty")
  is_white = base.char_list().map(it => " \t\r\n".contains("{it}"))
  (is_white.get(start - 1), is_white.get(end - 1), is_white.get(end)) == (false, true, false)
    and cuts.all(it => apply_in_turn(base, [it]) != apply_in_turn(base, cuts))
}

fn is_applied(base: Str, valid: [Suggestion], chain: [Suggestion]) -> Bool {
  if chain.any(it => fix_of(base, valid, it).size > 0) {
    return fix_of(base, valid, chain[0]).size == chain.size
  }

  (chain.all(it => it.text == "") and not join_words(base, chain))
    or chain.all(it => same_span(it, chain[0]) and it.text == chain[0].text)
    or chain.all(it => stands(base, it))
}

fn is_pair(cut: Suggestion, added: Suggestion) -> Bool {
  cut.editor == added.editor
    and cut.text == ""
    and added.start == added.end
    and [cut.start, cut.end].has(added.start)
}

// Returns the chains that a run of pairs links to `seed`, including itself.
fn linked_with(chains: [List<Suggestion>], seed: [Suggestion]) -> List<List<Suggestion>> {
  var run = chains.filter(chain => chain == seed)
  for _ in chains {
    taken = run.flat_map(chain => chain)
    run = chains.filter(chain => {
      chain.any(a => taken.any(b => a == b or is_pair(a, b) or is_pair(b, a)))
    })
  }

  run
}

fn editors_of(chain: [Suggestion]) -> Set<Text> { Set.of(chain.map(it => it.editor)) }

fn misquotes(base: Str, it: Suggestion) -> Bool {
  before = Text.from_chars(base.char_list()[..it.start])
  within = Text.from_chars(base.char_list()[it.start..it.end])
  (it.was is some(was) and was != within) or not before.ends_with(it.follows else "")
}

fn in_order(edits: [Suggestion]) -> List<Suggestion> { edits.sorted_by(it => it.sort_key()) }

// What the spec asks for. Each chain of overlaps is sorted, and so is each list.
pub data Outcome {
  text: Text,
  applied: List<List<Suggestion>>,
  conflicts: List<List<Suggestion>>,
  invalid: List<Suggestion>,
}

pub fn outcome_of(base: Str, listed: [Suggestion]) -> Outcome {
  edits = listed.filter(it => {
    0 <= it.start <= it.end <= base.char_count()
      and (it.start < it.end or it.text != "")
      and not misquotes(base, it)
  })

  var chains = edits.map(it => in_order(entangled_with(base, edits, it)))
  chains.sort_by(chain => chain[0].sort_key())
  chains.dedup()
  applied = chains.filter(chain => {
    linked_with(chains, chain)
      .all(it => is_applied(base, edits, it) and editors_of(it) == editors_of(chain))
  })

  var conflicts = chains
    .filter(chain => not applied.has(chain))
    .map(chain => in_order(linked_with(chains, chain).flat_map(it => it)))
  conflicts.dedup()

  texts = possible_texts(base, edits, applied.flat_map(chain => chain)).keys()
  expect texts.size == 1
  Outcome {
    text: texts[0],
    applied,
    conflicts,
    invalid: in_order(listed.filter(it => not edits.has(it))),
  }
}
