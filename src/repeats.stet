// Finds how far the text at one position goes on to match the text at another.
//
// In a repetitive text that can be millions of characters, for each of many suggestions. So a long
// match is followed a block at a time, by comparing numbers that name the blocks. Names are only
// worked out once a match runs on into a block, so ordinary prose doesn't pay for them.

// A block is about the square root of a long text, which keeps both kinds of comparison short.
const stride = 32
const block_size = stride * stride

// How many items are compared at once.
const chunk_size = 64

pub type Repeats {
  pub readonly text: [Char],
  names: Map<[Char], u32>,  // Blocks are numbered as they're first seen.
  rows: List<List<u32>>,    // The names of the blocks that follow on from each offset, once needed.
}
  claim @rows.size == block_size
  claim every i, entry in @names.entry_list() { entry.value == i }
  claim every offset, row in @rows { is_row(@text, @names, offset, row) }

spec fn is_row(text: [Char], names: Map<[Char], u32>, offset: Int, row: [u32]) -> Bool {
  (row.is_empty() or row.size == (text.size - offset) / block_size)
    and every index, name in row { is_named(text, names, offset + index * block_size, name) }
}

spec fn is_named(text: [Char], names: Map<[Char], u32>, start: Int, name: u32) -> Bool {
  text.slice(start, start + block_size) is some(block)
    and names.entry_list().get(name) is some(entry)
    and entry.key == block
}

pub fn Repeats.new(text: [Char]) -> Repeats {
  claim result.text == text

  Repeats { text, names: Map(), rows: List.filled(block_size, []) }
}

// Returns how many characters are the same, reading on from each of the two positions.
pub fn Repeats.match_length(edit self, one: Int, other: Int) -> Int {
  proved require 0 <= one <= @text.size and 0 <= other <= @text.size

  claim @text == old @text
  claim is_match_length(@text[one..], @text[other..], result)

  // Going on this far brings `one` to an offset below `stride`, and `other` to a multiple of
  // `stride`. So there are never more than twice that many rows, wherever the matches are.
  to_alignment = ((one - other).floor_mod(stride) - one).floor_mod(block_size)
  near = shared_length(@text[one..].first_items(to_alignment + chunk_size), @text[other..])
  if near < to_alignment + chunk_size { return near }

  far = to_alignment + block_size * @matching_blocks(one + to_alignment, other + to_alignment)
  far + shared_length(@text[one + far..], @text[other + far..])
}

pub spec fn is_match_length<T: Exact>(a: [T], b: [T], length: Int) -> Bool {
  0 <= length <= min(a.size, b.size)
    and a[..length] == b[..length]
    and (length == min(a.size, b.size) or a[length] != b[length])
}

fn Repeats.matching_blocks(edit self, one: Int, other: Int) -> Int {
  proved require 0 <= one <= @text.size and 0 <= other <= @text.size

  spec length = result * block_size
  claim @text == old @text and 0 <= length <= @text.size - max(one, other)
  claim @text[one..one + length] == @text[other..other + length]

  @fill_row(one % block_size)
  @fill_row(other % block_size)
  ones = @rows[one % block_size][one / block_size..]
  others = @rows[other % block_size][other / block_size..]
  count = shared_length(ones, others)
  proof same_names_same_text(@text, @names, one, other, ones[..count])
  count
}

proof fn same_names_same_text(
  text: [Char],
  names: Map<[Char], u32>,
  one: Int,
  other: Int,
  row: [u32],
) {
  require 0 <= one <= text.size and 0 <= other <= text.size
  require every i, name in row {
    is_named(text, names, one + i * block_size, name)
      and is_named(text, names, other + i * block_size, name)
  }

  spec length = row.size * block_size
  claim length <= text.size - max(one, other)
    and text[one..one + length] == text[other..other + length]

  if row.size > 0 {
    same_names_same_text(text, names, one, other, row[..row.size - 1])
  }
}

fn Repeats.fill_row(edit self, offset: Int) {
  proved require 0 <= offset < block_size and offset <= @text.size

  claim @text == old @text and @rows[offset].size == (@text.size - offset) / block_size
  claim every i, row in old @rows { i == offset or @rows[i] == row }

  if not @rows[offset].is_empty() { return }

  var row = List<u32>()
  for index in 0..(@text.size - offset) / block_size {
    invariant row.size == index
    invariant every i, name in row { is_named(@text, @names, offset + i * block_size, name) }
    invariant every i, entry in @names.entry_list() { entry.value == i }
    invariant (old @names).entry_list().is_prefix_of(@names.entry_list())

    start = offset + index * block_size
    row.push(@names.get_or_insert(@text[start..start + block_size], u32(@names.size)))
  }

  @rows[offset] = row
}

// This is the size of `common_prefix`, but several times faster on a long match.
fn shared_length<T: Equal + Any>(a: [T], b: [T]) -> Int {
  claim is_match_length(a, b, result)

  var length = 0
  while length + chunk_size <= min(a.size, b.size) {
    if a[length..length + chunk_size] != b[length..length + chunk_size] { break }
    length += chunk_size
  }

  length + a[length..].common_prefix(b[length..]).size
}
