// Does the part of reading that doesn't depend on the lines before: it splits a piece of a trace
// into words, reads its numbers, and looks up the names that are already known. Pieces are scanned
// on all cores, and a Reader then checks them in order.
//
// Nothing is refused here. A line that's at all in doubt is passed on as it is.
import ./accesses { Access, Packed }
import ./names { Names }
import ./ownership { Action }
import ./quick_scan
import ./traces { Alignment, NameId, Request }

// A copy of a Reader's names, which can be shared while the Reader goes on to learn more.
pub data KnownNames {
  blocks: Names = Names.new(),
  labels: Names = Names.new(),
  threads: Names = Names.new(),
}

// A position in a Piece's `text`.
pub data Span { start: Int, end: Int }

pub type OtherLine =
  | skipped
  | access(Access)  // Its `block` is a name.
  | allocate(NameId, Request)
  | allocate_new(name: Span, Request)
  | free(NameId)
  | unscanned(Span)

// `lines` has an item for each line. That's an access with a name in place of its block, or else
// it has a size of 0, and the line is the next of `others`.
pub data Piece { lines: List<Packed>, others: List<OtherLine> = [], text: List<u8> = [] }

// The text has whole lines, though the last may lack its newline.
pub fn scan(text: [u8], known: KnownNames) -> Piece {
  starts = quick_scan.line_starts(text)
  var piece = Piece { lines: [] }
  var lines = quick_scan.scan(text, starts, known.threads, known.blocks)
  for at, edit line in lines {
    if line == Packed(0) {
      line = piece.add_line(text[starts[at]..starts[at + 1] - 1], known)
    }
  }

  piece.lines = lines
  piece
}

// Returns the line's item for `lines`.
fn Piece.add_line(edit self, line: [u8], known: KnownNames) -> Packed {
  other = @scan_words(line, known) else :unscanned(@keep(line))
  if other is :access(Access { block, action, offset, size })
      and accesses.fits(block, action.bits, offset, size) {
    return Packed.new(block, action.bits, offset, size)
  }

  @others.push(other)
  Packed(0)
}

fn Piece.scan_words(edit self, line: [u8], known: KnownNames) -> OtherLine? {
  (words, count) = traces.first_words(line)
  if count == 0 { return :skipped }
  if words[0].starts_with("#") {
    return if traces.hides_words(line) { none } else { :skipped }
  }

  kind = words[0]
  if kind == "free" and count == 2 { return :free(try known.blocks.find(words[1])) }
  if kind == "alloc" and 5 <= count <= 6 {
    alignment = if count == 6 { try words[5].parse_digits(10) } else { traces.default_alignment }
    request = Request {
      thread: try known.threads.find(words[1]),
      label: try known.labels.find(words[3]),
      size: try words[4].parse_digits(10),
      alignment: try Alignment.of(alignment),
    }

    name = known.blocks.find(words[2]) else return :allocate_new(@keep(words[2]), request)
    return :allocate(name, request)
  }

  if count != 5 or (kind != "read" and kind != "write") { return none }
  :access(Access {
    action: Action.new(try known.threads.find(words[1]), kind == "write"),
    block: try known.blocks.find(words[2]),
    offset: try words[3].parse_digits(10),
    size: try words[4].parse_digits(10),
  })
}

fn Piece.keep(edit self, bytes: [u8]) -> Span {
  @text.extend(bytes)
  Span { start: @text.size - bytes.size, end: @text.size }
}
