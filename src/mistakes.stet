// The mistakes that a trace can be refused for, and how each is worded.

pub data BadLine { line_number: Int, problem: Problem }

pub type Problem =
  | unknown_event
  | bad_comment
  | bad_alloc
  | bad_access
  | bad_free
  | bad_number
  | bad_alignment
  | not_utf8
  | already_live
  | not_live
  | outside_block
  | heap_too_large
  | too_aligned
  | too_many_bytes
  | bad_address
  | misaligned
  | past_limit
  | overlaps(Text)  // with the live block that this names

pub fn Problem.message(self) -> Text {
  match self {
    :unknown_event => "expected alloc, read, write or free"
    :bad_comment => "a comment has more after a carriage return, so end each line with a line feed"
    :bad_alloc => "expected alloc THREAD BLOCK LABEL SIZE [ALIGNMENT]"
    :bad_access => "expected read or write, and then THREAD BLOCK OFFSET SIZE"
    :bad_free => "expected free BLOCK"
    :bad_number => "expected a decimal number from 0 to 2^63 - 1"
    :bad_alignment => "the alignment isn't a power of two"
    :not_utf8 => "a name isn't UTF-8"
    :already_live => "a live block already has this name"
    :not_live => "no live block has this name"
    :outside_block => "the access goes past the end of its block"
    :heap_too_large => "the blocks' sizes and alignments add up to more than 2^62 bytes"
    :too_aligned => "the blocks' alignments add up to more than 3 * 2^60 bytes"
    :too_many_bytes => "accesses of over 16,777,216 bytes add up to more than 2,147,483,648 bytes, so shorten them or leave them out"
    :bad_address => "expected a name that's an address: 0x and 1 to 16 hexadecimal digits"
    :misaligned => "the address isn't a multiple of the alignment, which is 16 by default, so "
      + "give the real one"
    :past_limit => "the address plus the size is over 2^57"
    :overlaps(other) => "the block shares a byte with the live block {other}"
  }
}
