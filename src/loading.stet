// Reads a trace on all cores, a piece at a time, without holding its text.
import cores
import io
import ./scanning { KnownNames }
import ./traces { Reader, Trace }

// A piece stays in a core's cache from when it's read until it has been scanned.
const default_piece_size = 1 << 18

const byte_order_mark = "\u{feff}"

// Reads standard input if there's no path.
pub fn load(path: Path?, has_real_addresses: Bool, piece_size: Size = default_piece_size) -> Trace {
  require piece_size > 0

  file = (if path is some(named) { io.open(named) } else { io.open_stdin() })
    else return load_stream(io.stdin(), has_real_addresses, piece_size)
  stat = file.stat()
  if stat.kind is not :file or stat.size <= piece_size {
    return load_stream(file.into_reader(), has_real_addresses, piece_size)
  }

  var reader = Reader.new(has_real_addresses), known = KnownNames {}, rounds = Rounds {}, at = 0
  while at < stat.size {
    starts = List.filled_by(min(rounds.pieces, (stat.size - at).ceil_div(piece_size)), piece => {
      at + piece * piece_size
    })

    reader = cores.fold(
      starts,
      :in_order,
      reader,
      start => scan_range(file, start, min(start + piece_size, stat.size), stat.size, known),
      (edit total, take piece) => total.add_piece(piece),
    )

    at += starts.size * piece_size
    rounds.end(reader, edit known)
  }

  reader.finish()
}

// Pieces are scanned with the names that were known when their round began, and a line with a newer
// one is left to the Reader. So rounds are kept short while many names are new.
type Rounds { pieces: Int = 1, lines: Int = 0 }

// Huge pages save time once a trace takes some megabytes, and would only waste memory before.
const min_lines_for_huge_pages = 1 << 18

const short_round = 4
const lines_per_new_name = 256

fn Rounds.end(edit self, reader: Reader, edit known: KnownNames) {
  new_names = reader.share_names(edit known)
  is_learning = new_names * lines_per_new_name > reader.line_number - @lines
  @pieces = if is_learning { short_round } else { 2 * @pieces }
  @lines = reader.line_number
  if @lines >= min_lines_for_huge_pages { cores.use_huge_pages() }
}

// A line is usually shorter than this, so one read gets the end of a range's last line too.
const overhang = 256

// Scans the lines that begin in `start..end`.
fn scan_range(file: io.File, start: Int, end: Int, size: Int, known: KnownNames) -> scanning.Piece {
  from = max(start - 1, 0)
  var text = read_range(file, from, min(end + overhang, size))
  first = if start == 0 { 0 } else { text[..end - from].find_or_end('\n') + 1 }
  if first >= end - from { return scanning.scan("", known) }

  var last = end - from - 1
  loop {
    last += text[last..].find_or_end('\n')
    if last < text.size or from + text.size == size { break }
    text.append(read_range(file, from + text.size, min(from + 2 * text.size, size)))
  }

  scan(text[first..min(last + 1, text.size)], start == 0, known)
}

// Fails as an io.Reader does if the file has become shorter.
fn read_range(file: io.File, start: Int, end: Int) -> List<u8> {
  file.read_exact(start, end - start) else fail file.error(:busy)
}

fn scan(text: [u8], is_first: Bool, known: KnownNames) -> scanning.Piece {
  scanning.scan(if is_first { text.strip_prefix(byte_order_mark) else text } else { text }, known)
}

type Stream {
  input: io.Reader,
  piece_size: Size,
  rest: List<u8> = [],  // what's been read of the next line
  pieces_read: Int = 0,
  round_end: Int = 0,
  has_ended: Bool = false,
}

// Returns some whole lines and whether they're the first, or none at the end of the round.
fn Stream.next(edit self) -> (List<u8>, Bool)? {
  if @has_ended or @pieces_read == @round_end { return none }

  var text = @rest.take()
  loop {
    bytes = @input.next() else {
      @has_ended = true
      break
    }

    if text.size + bytes.size >= @piece_size and bytes.find_last('\n') is some(last) {
      text.extend(bytes[..last + 1])
      @rest.extend(bytes[last + 1..])
      break
    }

    text.extend(bytes)
  }

  @pieces_read += 1
  (text, @pieces_read == 1)
}

fn load_stream(take input: io.Reader, has_real_addresses: Bool, piece_size: Size) -> Trace {
  var reader = Reader.new(has_real_addresses), known = KnownNames {}, rounds = Rounds {}
  var stream = Stream { input, piece_size, round_end: 1 }

  // A short trace is read without starting any other core.
  if stream.next() is some((text, is_first)) { reader.add_piece(scan(text, is_first, known)) }
  rounds.end(reader, edit known)
  while not stream.has_ended {
    stream.round_end += rounds.pieces
    (reader, stream) = cores.fold_stream(
      stream,
      Stream.next,
      :in_order,
      reader,
      ((text, is_first)) => scan(text, is_first, known),
      (edit total, take piece) => total.add_piece(piece),
    )

    rounds.end(reader, edit known)
  }

  reader.finish()
}
