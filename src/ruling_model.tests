// A slow model of rulings, the lead and the worksheet, which is built on the one in merge_model. It
// merges what's accepted over the whole base, and calls none of the library's logic.
import ./merge_model { Outcome, outcome_of, text_of_order }
import ../rulings { Mark, RefusedRuling, RulingFlaw }
import ../suggestions { Span, Suggestion }

// A ruling as it was written, with its marks in any order.
pub data Entry { marks: List<Mark>, wording: Text? }

pub fn Entry.listed(self) -> List<Suggestion> { @marks.map(it => it.suggestion) }

fn Entry.accepted(self) -> List<Suggestion> {
  Entry { ..self, marks: @marks.filter(it => it.accept == true) }.listed()
    .sorted_by(it => it.sort_key())
}

fn Entry.is_decided(self) -> Bool {
  @wording is not none or not @marks.any(it => it.accept is none)
}

pub fn Entry.is_marked(self) -> Bool {
  @wording is not none or not @marks.all(it => it.accept is none)
}

pub fn Entry.belongs_to(self, chain: [Suggestion]) -> Bool {
  (@listed() + chain).all(one => @listed().count(it => it == one) == chain.count(it => it == one))
}

pub fn span_of(chain: [Suggestion]) -> Span {
  Span {
    start: chain.map(it => it.start).min() else panic("it isn't empty"),
    end: chain.map(it => it.end).max() else panic("it isn't empty"),
  }
}

fn flaw_in(base: Str, conflicts: [List<Suggestion>], all: [Entry], entry: Entry) -> RulingFlaw? {
  if not entry.is_decided() { return none }

  chain = conflicts.first_where(it => entry.belongs_to(it)) else return :stale
  if all.count(it => it.belongs_to(chain)) > 1 { return :repeated }
  if entry.wording is not none and entry.accepted().size > 0 { return :clash }
  if outcome_of(base, entry.accepted()).conflicts.size > 0 { :clash } else { none }
}

// What stands in the span, in a text that's the same as the base outside it. The base is ASCII.
fn within(base: Str, span: Span, text: Str) -> Text {
  text.strip_prefix(base[..span.start])?.strip_suffix(base[span.end..])
    else panic("the text outside the span has changed")
}

// A passage that's applied or settled, with the suggestions that are made and how it then reads.
pub data Decision { span: Span, accepted: List<Suggestion>, wording: Text }

fn applied_in(base: Str, listed: [Suggestion], unsettled: Outcome) -> List<Decision> {
  valid = listed.filter(it => not unsettled.invalid.has(it))
  unsettled.applied.map(chain => {
    span = span_of(chain)
    wording = within(base, span, text_of_order(base, valid, chain))
    Decision { span, accepted: chain, wording }
  })
}

fn Entry.decision(self, base: Str) -> Decision {
  span = span_of(@listed())
  wording = @wording else within(base, span, outcome_of(base, @accepted()).text)
  Decision { span, accepted: @accepted(), wording }
}

// Returns none if the lead doesn't win this conflict, which the rulings have left open.
fn leads_decision(base: Str, chain: [Suggestion], entries: [Entry], lead: Str?) -> Decision? {
  own = chain.filter(it => it.editor == lead)
  alone = outcome_of(base, own)
  if own.is_empty() or alone.conflicts.size > 0 { return none }
  if entries.any(it => it.is_marked() and it.listed().any(one => chain.has(one))) { return none }

  span = span_of(chain)
  Decision { span, accepted: own, wording: within(base, span, alone.text) }
}

fn in_order(decisions: [Decision]) -> List<Decision> {
  decisions.sorted_by(it => (it.span.start, it.span.end))
}

fn text_after(base: Str, decisions: [Decision]) -> Text {
  var text = Text(base)
  for _, it in reverse in_order(decisions) {
    text = "{text[..it.span.start]}{it.wording}{text[it.span.end..]}"
  }

  text
}

fn refusals_of(base: Str, conflicts: [List<Suggestion>], entries: [Entry]) -> List<RefusedRuling> {
  refused = entries.filter_map(it => {
    RefusedRuling { in_base: span_of(it.listed()), flaw: try flaw_in(base, conflicts, entries, it) }
  })

  refused.sorted_by(it => (it.in_base.start, it.in_base.end, Int(it.flaw)))
}

fn worksheet_of(
  conflicts: [List<Suggestion>],
  won: [List<Suggestion>],
  entries: [Entry],
) -> List<Entry> {
  kept = entries.filter(it => it.is_marked())
  blank = conflicts
    .filter(chain => not kept.any(it => it.belongs_to(chain)))
    .filter(chain => not won.has(chain) or entries.any(it => it.belongs_to(chain)))
    .map(chain => Entry { marks: chain.map(suggestion => Mark { suggestion }), wording: none })
  kept + blank
}

// What the rules ask for in one round.
pub data Round {
  unsettled: Outcome,  // The merge without the rulings or the lead.
  text: Text,
  open: List<List<Suggestion>>,
  settled: List<Decision>,
  refused: List<RefusedRuling>,
  worksheet: List<Entry>,  // These are in no particular order.
}

pub fn round_of(base: Str, listed: [Suggestion], entries: [Entry], lead: Str?) -> Round {
  unsettled = outcome_of(base, listed)
  conflicts = unsettled.conflicts
  upheld = entries.filter(it => it.is_decided() and flaw_in(base, conflicts, entries, it) is none)
  unruled = conflicts.filter(chain => not upheld.any(it => it.belongs_to(chain)))
  won = unruled.filter(chain => leads_decision(base, chain, entries, lead) is not none)
  settled = upheld.map(it => it.decision(base))
    + won.filter_map(chain => leads_decision(base, chain, entries, lead))

  Round {
    unsettled,
    text: text_after(base, applied_in(base, listed, unsettled) + settled),
    open: unruled.filter(chain => not won.has(chain)),
    settled: in_order(settled),
    refused: refusals_of(base, conflicts, entries),
    worksheet: worksheet_of(conflicts, won, entries),
  }
}
