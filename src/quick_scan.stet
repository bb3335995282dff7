// Scans the lines that make up nearly all of a trace: short accesses, with known names and single
// spaces. It takes many lines through each step together, so that the arithmetic is done in
// vectors, and the lookups don't wait for each other.
import masks
import ./accesses { Packed }
import ./names { Key, Names }

const batch_size = 136

// A line is read through a window of this size, which may hold more than the line.
const window_size = 96

const max_thread_size = 15
const read_word: u64 = "read ".bytes.load_le64_padded()
const write_word: u64 = "write ".bytes.load_le64_padded()

// Returns where each line starts, and then where one more would, as if the last had a newline.
pub simd fn line_starts(text: [u8]) -> List<Size> {
  var starts = List<Size>.filled(text.size / 24 + 66, 0), count: Size = 1, at: Size = 0
  while at + 64 <= text.size {
    if count + 64 > starts.size { starts.grow_by(starts.size, 0) }
    block = text[at..at + 64]
    var newlines = masks.bitmask_x64(k => block[k] == '\n')
    found = newlines.count_ones()

    // Writing a few more than there are costs less than a loop that's hard to predict.
    edit room = starts[count..count + 64]
    for k in 0..3 {
      room[k] = at + masks.first_set_bit(newlines) + 1
      newlines = masks.clear_first_set_bit(newlines)
    }

    for k in 3..found {
      room[k] = at + masks.first_set_bit(newlines) + 1
      newlines = masks.clear_first_set_bit(newlines)
    }

    (count, at) = (count + found, at + 64)
  }

  starts.truncate(count)
  for position in at..text.size {
    if text[position] == '\n' { starts.push(position + 1) }
  }

  if starts[starts.size - 1] < text.size { starts.push(text.size + 1) }
  starts
}

// Each field has an item for each line of a batch. The words are loaded from where a part of the
// line begins, and run on past its end, which is an offset in the line.
type Batch {
  kind: [u64; batch_size] = [0; batch_size],
  thread: [[u64; batch_size]; 2] = [[0; batch_size]; 2],
  name: [[u64; batch_size]; 3] = [[0; batch_size]; 3],
  offset: [u64; batch_size] = [0; batch_size],
  size: [u64; batch_size] = [0; batch_size],
  ends: [[u64; batch_size]; 5] = [[0; batch_size]; 5],

  // These are filled in from the rest. An access has no thread or block yet, and is 0 if the line
  // isn't a short access.
  access: [u64; batch_size] = [0; batch_size],
  thread_slot: [u64; batch_size] = [0; batch_size],
  name_slot: [u64; batch_size] = [0; batch_size],
}

// Returns an item for each line. That's its access, with a name in place of its block, or else 0.
pub simd fn scan(text: [u8], starts: [Size], threads: Names, blocks: Names) -> List<Packed> {
  var lines = List.filled(starts.size - 1, Packed(0)), batch = Batch {}
  with_window = starts[..lines.size].partition_point(start => start + window_size <= text.size)
  for first in 0..with_window by batch_size {
    count = min(batch_size, with_window - first)
    batch.load_words(text, starts[first..][..count + 1])
    batch.read_words(count, threads, blocks)
    batch.look_up(threads, blocks, edit lines[first..][..count])
  }

  lines
}

inline fn Batch.load_words(edit self, text: [u8], starts: [Size]) {
  require 1 <= starts.size <= batch_size + 1

  for line in 0..starts.size - 1 {
    (start, next) = (starts[line], starts[line + 1])
    window = text[start..][..window_size]
    @kind[line] = window.load_le64(0)

    var spaces = masks.bitmask_x64(k => window[k] == ' ')
    kind_end = masks.first_set_bit(spaces)
    @ends[0][line] = u64(kind_end)
    for word in 0..2 {
      @thread[word][line] = window.load_le64(kind_end + 1 + 8 * word)
    }

    spaces = masks.clear_first_set_bit(spaces)
    thread_end = masks.first_set_bit(spaces)
    @ends[1][line] = u64(thread_end)
    for word in 0..3 {
      @name[word][line] = window.load_le64(thread_end + 1 + 8 * word)
    }

    spaces = masks.clear_first_set_bit(spaces)
    name_end = masks.first_set_bit(spaces)
    @ends[2][line] = u64(name_end)
    @offset[line] = window.load_le64(name_end + 1)

    offset_end = masks.first_set_bit(masks.clear_first_set_bit(spaces))
    @ends[3][line] = u64(offset_end)
    @size[line] = window.load_le64(offset_end + 1)
    @ends[4][line] = u64.wrap(next - start - 1)
  }
}

// The lengths wrap if a line has too few spaces, and are then too large.
inline fn Batch.read_words(edit self, count: Int, threads: Names, blocks: Names) {
  require 0 <= count <= batch_size

  for line in 0..count {
    thread =
      Key.of_words(@thread[0][line], @thread[1][line], 0, @ends[1][line] -% @ends[0][line] -% 1)
    name = Key.of_words(
      @name[0][line],
      @name[1][line],
      @name[2][line],
      @ends[2][line] -% @ends[1][line] -% 1,
    )
    (@thread[0][line], @thread[1][line]) = (thread.first, thread.second)
    (@name[0][line], @name[1][line], @name[2][line]) = (name.first, name.second, name.third)
    (@thread_slot[line], @name_slot[line]) = (threads.first_slot(thread), blocks.first_slot(name))
  }

  for line in 0..count { blocks.prefetch_slot(@name_slot[line]) }

  for line in 0..count {
    is_read = @kind[line] & 0xff_ffff_ffff == read_word
    is_write = @kind[line] & 0xffff_ffff_ffff == write_word
    offset = number(@offset[line], @ends[3][line] -% @ends[2][line] -% 1)

    length = @ends[4][line] -% @ends[3][line] -% 1
    has_return = (@size[line] >> ((8 *% length -% 8) & 63)) & 0xff == '\r'
    size = number(@size[line], if has_return { length -% 1 } else { length })

    is_short = (is_read | is_write)
      & (@ends[1][line] -% @ends[0][line] <= max_thread_size + 1)
      & (@ends[3][line] < 64)
      & (length <= 8)
    @access[line] = accesses.partly_packed(is_short, is_write, offset, size)
  }
}

// Returns the number in the first `length` bytes, or the largest u64 if they aren't 1 to 8 digits.
inline fn number(word: u64, length: u64) -> u64 {
  digits = (word ^ 0x3030_3030_3030_3030) <<% ((64 -% 8 *% length) & 63)
  is_number =
    (length -% 1 < 8) & ((digits | (digits +% 0x7676_7676_7676_7676)) & 0x8080_8080_8080_8080 == 0)

  // The first digit is in the lowest byte. Each step joins neighbors.
  pairs = ((digits <<% 3) +% (digits <<% 1) +% (digits >> 8)) & 0x00ff_00ff_00ff_00ff
  fours = (pairs *% 100 +% (pairs >> 16)) & 0x0000_ffff_0000_ffff
  value = (fours & 0xffff_ffff) *% 10_000 +% (fours >> 32)
  if is_number { value } else { u64.max_value() }
}

// The blocks' table is large, so it's fetched while the threads are looked up.
inline fn Batch.look_up(edit self, threads: Names, blocks: Names, edit lines: [Packed]) {
  require lines.size <= batch_size

  for line in 0..lines.size {
    blocks.prefetch_key(@name_slot[line])
    if @access[line] == 0 { continue }
    key = Key { first: @thread[0][line], second: @thread[1][line], third: 0 }
    @access[line] = match threads.find_from(@thread_slot[line], key) {
      some(thread) => accesses.add_thread(@access[line], thread)
      none => 0
    }
  }

  for line in 0..lines.size {
    if @access[line] == 0 { continue }
    key = Key { first: @name[0][line], second: @name[1][line], third: @name[2][line] }
    name = blocks.find_from(@name_slot[line], key) else continue
    lines[line] = accesses.add_block(@access[line], name)
  }
}
