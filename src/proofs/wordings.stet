// Small facts about wordings, for proofs.
import ../../suggestions { Span, chars_of, with_wording }

pub proof fn different_characters(one: Str, other: Str) {
  require one != other

  claim chars_of(one) != chars_of(other)

  utf8_back(one, other)
  prove one.char_list().map(c => Int(u32(c))) != other.char_list().map(c => Int(u32(c)))
}

// Different wordings for one span give different texts.
pub proof fn wording_is_kept(base: [Char], span: Span, one: [Char], other: [Char]) {
  require 0 <= span.start <= span.end <= base.size

  claim (with_wording(base, span, one) == with_wording(base, span, other)) == (one == other)
}
