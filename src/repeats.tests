type Position = Int where 0 <= it <= 6000
type Period = Int where 1 <= it <= 7
type Slips = List<Position> where it.size <= 2
type Queries = List<(Position, Position)> where it.size <= 8

test "a match in a text that repeats, but for a few slips, is as long as a plain scan says" (
  period: Period,
  slips: Slips,
  queries: Queries,
) {
  text =
    List.filled_by(6000, i => if slips.has(i) { 'x' } else if i % period == 0 { 'a' } else { 'b' })
  var repeats = Repeats.new(text)
  for (one, other) in queries {
    in_step = other - other % period + one % period
    for at in [other, min(in_step, text.size)] {
      expect repeats.match_length(one, at) == text[one..].common_prefix(text[at..]).size
    }
  }
}

test "a match may end anywhere in a block, and few rows are named" {
  text = "a".repeat(3 * block_size + 5).char_list()
  var repeats = Repeats.new(text)
  for at in 0..=text.size {
    expect repeats.match_length(at / 3, at) == text.size - at
    expect repeats.match_length(at, 7) == text.size - max(at, 7)
  }

  expect 0 < repeats.rows.count(row => not row.is_empty()) < 2 * stride
}
