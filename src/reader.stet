// Checks a trace's lines in order, and builds the Trace. It's a part of that module so that nothing
// else needs the right to change one.
part of traces

import ./mistakes { BadLine, Problem }
import ./ownership { Action }
import ./pointers { Occupancy, Occupant }
import ./scanning { KnownNames, OtherLine, Piece }

pub const default_alignment = 16  // What malloc gives on 64-bit systems.

// A layout adds at most a few lines to each block, and its alignment twice: once in its pool, and
// once before that pool. So under these limits no address can overflow.
const max_total_bytes = 1 << 62
const max_total_alignment = 3 << 60

// A replay visits each line of an access, so a few large ones could use up the memory.
const max_small_access = 1 << 24
const max_large_bytes = 1 << 31

const prefetch_distance = 24

// What a name stands for now.
type LiveBlock { id: BlockId, size: Int }

const not_live = LiveBlock { id: 0, size: -1 }

// Builds a Trace from its lines.
pub type Reader {
  trace: Trace,
  pub readonly line_number: Int = 0,
  total_bytes: Int = 0,
  total_alignment: Int = 0,
  large_bytes: Int = 0,  // the sizes of the large accesses so far
  label_names: Names = Names.new(),
  thread_names: Names = Names.new(),
  request_ids: Map<Request, RequestId> = Map(),
  live: List<LiveBlock> = [],  // by name

  // These are only kept for real addresses.
  named_addresses: List<u64?> = [],  // by name
  occupancy: Occupancy = Occupancy.new(),
}
  claim every request, id in @request_ids { @trace.requests.get(id) == request }
  claim have_true_sizes(@live, @trace.blocks, @trace.requests)
  claim every name, block in @live {
    block == not_live
      or (is_live(@trace.heap_events, block.id)
        and @trace.blocks.get(block.id) is some(named)
        and named.name == name)
  }
  claim if @trace.has_real_addresses {
    has_the_live(@occupancy, @trace.addresses, @trace.heap_events, @trace.blocks, @trace.requests)
  }

spec fn have_true_sizes(live: [LiveBlock], blocks: [Block], requests: [Request]) -> Bool {
  every block in live {
    block == not_live or size_of(block.id, blocks, requests) == block.size
  }
}

// The chunk's first `count` accesses are inside their blocks.
spec fn are_checked(chunk: Chunk, count: Int, blocks: [Block], requests: [Request]) -> Bool {
  0 <= count <= chunk.packed.size and every at in 0..count {
    is_inside(chunk.access_of(chunk.packed[at]), blocks, requests)
  }
}

// No block has changed its size, and no access has been added.
spec fn Trace.extends(self, earlier: Trace) -> Bool {
  @chunks == earlier.chunks
    and earlier.blocks.is_prefix_of(@blocks)
    and earlier.requests.is_prefix_of(@requests)
}

pub fn Reader.new(has_real_addresses: Bool = false) -> Reader {
  Reader { trace: Trace { has_real_addresses } }
}

pub fn Reader.finish(take self) -> Trace { take @trace }

// Brings a copy of the names up to date, and returns how many were new to it.
pub fn Reader.share_names(self, edit known: KnownNames) -> Int {
  before = known.blocks.size() + known.labels.size() + known.threads.size()
  known.blocks.catch_up(@trace.block_names)
  known.labels.catch_up(@label_names)
  known.threads.catch_up(@thread_names)
  known.blocks.size() + known.labels.size() + known.threads.size() - before
}

// Checks and applies the next lines. Their list becomes a chunk of the trace, with the accesses
// moved up and given their blocks.
pub fn Reader.add_piece(edit self, take piece: Piece) {
  var chunk = Chunk { packed: take piece.lines }, at = 0, kept = 0
  first_line = @line_number + 1
  for other in piece.others {
    (at, kept) = resolve_names(edit chunk, at, kept, @live, first_line, @trace)
    @line_number = first_line + at
    at += 1
    access = @add_other(other, piece.text) catch problem {
      fail BadLine { line_number: @line_number, problem }
    }

    prove are_checked(chunk, kept, @trace.blocks, @trace.requests)
    spec large = chunk.large
    packed = chunk.pack(access else continue)
    proof accesses.more_large_accesses_change_none(large, chunk.large)
    chunk.packed[kept] = packed
    kept += 1
  }

  (at, kept) = resolve_names(edit chunk, at, kept, @live, first_line, @trace)
  @line_number = first_line + at - 1
  chunk.packed.truncate(kept)
  @trace.access_count += kept
  @trace.chunks.push(chunk)
}

// Moves accesses from `from` to `to` until a line isn't one, and returns where both have got to.
inline fn resolve_names(
  edit chunk: Chunk,
  from: Int,
  to: Int,
  live: [LiveBlock],
  first_line: Int,
  _trace: Trace,
) -> (Int, Int) {
  proved require have_true_sizes(live, _trace.blocks, _trace.requests)
  proved require are_checked(chunk, to, _trace.blocks, _trace.requests)
  claim if succeeds { are_checked(chunk, result.1, _trace.blocks, _trace.requests) }

  edit lines = chunk.packed
  var at = from, kept = to
  while at < lines.size and lines[at].size() != 0 {
    invariant are_checked(chunk, kept, _trace.blocks, _trace.requests)

    if lines.get(at + prefetch_distance) is some(soon) { live.prefetch(soon.block()) }
    line = lines[at]
    block = live[line.block()]
    if line.offset() + line.size() > block.size {
      problem: Problem = if block == not_live { :not_live } else { :outside_block }
      fail BadLine { line_number: first_line + at, problem }
    }

    spec large = chunk.large
    lines[kept] = line.with_block(block.id, edit chunk.large)
    proof accesses.more_large_accesses_change_none(large, chunk.large)
    prove is_inside(chunk.access_of(lines[kept]), _trace.blocks, _trace.requests) by {
      unfold accesses.access_among([], line)
    }

    (at, kept) = (at + 1, kept + 1)
  }

  (at, kept)
}

// Checks a line and applies it, except that an access is returned for the caller to store.
fn Reader.add_other(edit self, line: OtherLine, text: [u8]) -> Access? {
  claim @trace.extends(old @trace)
  claim if succeeds and result is some(access) { is_inside(access, @trace.blocks, @trace.requests) }

  match line {
    :skipped => {}
    :access(access) => return @access(access.action, access.block, access.offset, access.size)
    :allocate(name, request) => @allocate(name, request)
    :allocate_new(name, request) => @allocate_named(text[name.start..name.end], request)
    :free(name) => @free(name)
    :unscanned(span) => return @add_words(text[span.start..span.end])
  }

  none
}

// The longest event has six words, so a seventh is enough to show that there are too many.
pub inline fn first_words(line: [u8]) -> ([[u8]; 7], Int) {
  var words = [line[..0]; 7], count = 0
  for word in line.words() {
    if count == words.size { break }
    words[count] = word
    count += 1
  }

  (words, count)
}

// A lone carriage return doesn't end a line, so a comment would swallow whatever came after it.
pub fn hides_words(comment: [u8]) -> Bool { comment.trim().has('\r') }

fn Reader.add_words(edit self, line: [u8]) -> Access? {
  (words, count) = first_words(line)
  if count == 0 { return none }
  if words[0].starts_with("#") {
    if hides_words(line) { fail Problem.bad_comment }
    return none
  }

  @add_event(words[0], words[1..count])
}

fn Reader.add_event(edit self, kind: [u8], fields: [[u8]]) -> Access? {
  if kind == "write" or kind == "read" {
    [thread, block, offset, size] = fields else fail Problem.bad_access
    action = Action.new(@thread_id(thread), kind == "write")
    (start, length) = (number(offset), number(size))
    return @access(action, @name_id(block), start, length)
  } else if kind == "alloc" {
    if not 4 <= fields.size <= 5 { fail Problem.bad_alloc }
    alignment = if fields.size == 5 { number(fields[4]) } else { default_alignment }
    request = Request {
      thread: @thread_id(fields[0]),
      label: @label_id(fields[2]),
      size: number(fields[3]),
      alignment: Alignment.of(alignment) else fail Problem.bad_alignment,
    }

    @allocate_named(fields[1], request)
  } else if kind == "free" {
    [name] = fields else fail Problem.bad_free
    @free(@name_id(name))
  } else {
    fail Problem.unknown_event
  }

  none
}

// Every large access comes here, since none fits in a Packed.
fn Reader.access(edit self, action: Action, name: NameId, offset: Int, size: Int) -> Access? {
  require offset >= 0

  // An access is refused just when its block isn't live or ends before it does, or when it's large
  // and takes the large ones past their limit.
  claim fails
    == (@live[name] == not_live
      or offset + size > @live[name].size
      or (size > 16_777_216 and old @large_bytes + size > 2_147_483_648))
  claim if succeeds {
    @large_bytes == old @large_bytes + if size > 16_777_216 { size } else { 0 }
  }

  claim if succeeds and result is some(access) {
    is_inside(access, @trace.blocks, @trace.requests) and is_live(@trace.heap_events, access.block)
  }

  block = @live[name]
  if block == not_live { fail Problem.not_live }
  if offset > block.size - size { fail Problem.outside_block }
  if size > max_small_access {
    if size > max_large_bytes - @large_bytes { fail Problem.too_many_bytes }
    @large_bytes += size
  }

  if size > 0 { Access { block: block.id, action, offset, size } } else { none }
}

fn Reader.allocate_named(edit self, word: [u8], request: Request) {
  if @trace.block_names.find(word) is some(name) { return @allocate(name, request) }

  @live.push(not_live)
  if @trace.has_real_addresses { @named_addresses.push(pointers.parse(word)) }
  @allocate(@trace.block_names.add(word), request)
  if word.utf8() is none { fail Problem.not_utf8 }
}

fn Reader.allocate(edit self, name: NameId, request: Request) {
  claim @trace.extends(old @trace)

  spec before = @trace
  spec occupancy = @occupancy
  if @live[name] != not_live { fail Problem.already_live }
  if request.size > max_total_bytes - @total_bytes - request.alignment {
    fail Problem.heap_too_large
  }

  if request.alignment > max_total_alignment - @total_alignment { fail Problem.too_aligned }

  id = u32(@trace.blocks.size)
  if @trace.has_real_addresses {
    address = checked_address(@named_addresses[name], request)
    if @occupancy.add(Occupant { block: id, start: address, end: address + max(request.size, 1) })
        is some(other) {
      fail Problem.overlaps(@trace.unique_name_of(other))
    }

    @trace.addresses.push(address)
  }

  @total_alignment += request.alignment
  @total_bytes += request.size + request.alignment
  request_id = copy @request_ids.get_or_insert(request, u32(@trace.requests.size))
  if request_id == @trace.requests.size { @trace.requests.push(request) }

  @trace.blocks.push(Block { name, request: request_id, line_number: @line_number })
  @trace.heap_events.push(:allocate(id))
  @live[name] = LiveBlock { id, size: request.size }
  prove if @trace.has_real_addresses {
    are_sound(@trace.addresses, @trace.heap_events, @trace.blocks, @trace.requests)
      and has_the_live(
        @occupancy, @trace.addresses, @trace.heap_events, @trace.blocks, @trace.requests,
      )
  } by {
    allocating_is_sound(
      before, occupancy, @occupancy, @trace.addresses, @trace.blocks, @trace.requests,
    )
  }
}

fn checked_address(named: u64?, request: Request) -> Int {
  claim if succeeds {
    named is some(address)
      and address == result
      and is_multiple(result, request.alignment)
      and 0 <= result <= address_limit - max(request.size, 1)
  }

  address = named else fail Problem.bad_address
  if address % u64(request.alignment) != 0 { fail Problem.misaligned }
  if i128(address) + max(request.size, 1) > address_limit { fail Problem.past_limit }
  Int(address)
}

fn Reader.free(edit self, name: NameId) {
  claim @trace.extends(old @trace)

  if @live[name] == not_live { fail Problem.not_live }
  spec before = @trace
  spec occupancy = @occupancy
  id = @live[name].id
  if @trace.has_real_addresses { @occupancy.remove(@trace.addresses[id]) }
  @trace.heap_events.push(:free(id))
  prove if @trace.has_real_addresses {
    are_sound(@trace.addresses, @trace.heap_events, @trace.blocks, @trace.requests)
      and has_the_live(
        @occupancy, @trace.addresses, @trace.heap_events, @trace.blocks, @trace.requests,
      )
  } by {
    freeing_is_sound(before, occupancy, @occupancy, id)
  }

  @live[name] = not_live
}

fn Reader.name_id(self, name: [u8]) -> NameId {
  @trace.block_names.find(name) else fail Problem.not_live
}

fn Reader.thread_id(edit self, name: [u8]) -> ThreadId {
  if @thread_names.find(name) is some(known) { return known }
  @trace.threads.push(text_of(name))
  @thread_names.add(name)
}

fn Reader.label_id(edit self, name: [u8]) -> LabelId {
  if @label_names.find(name) is some(known) { return known }
  @trace.labels.push(text_of(name))
  @label_names.add(name)
}

fn number(word: [u8]) -> Int { word.parse_digits(10) else fail Problem.bad_number }

fn text_of(word: [u8]) -> Text { word.utf8() else fail Problem.not_utf8 }
