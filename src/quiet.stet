// Finds accesses that can't cause or affect a change in any layout, so that no replay sees them.
//
// A block is settled if no layout gives its slot to another, before or after it. A line that's
// wholly inside it is then used by no other. If only one thread uses the block, or none writes it,
// that line never changes its owner. Buffers and tables are like that.
part proofs/quiet

import parallel
import ./accesses { Access, Chunk, accesses_in }
import ./heap { Layout, LineSize, length_of }
import ./history { Visit, change_count, is_calm, without_calm }
import ./ownership { Action }
import ./replay { all_visits, line_visits }
import ./traces { HeapEvent, Trace, allocation_count, is_inside, is_lasting, is_live }

const parts = 4

// The union of a block's actions is in the low half, and that of their complements in the high.
type Usage = u64

inline fn usage_of(action: Action) -> Usage { u64(action.bits) | (u64(~action.bits) << 32) }

fn is_quiet(usage: Usage) -> Bool {
  is_written = usage & 1 == 1
  has_several_threads = (u32.wrap(usage) & u32(usage >> 32)) > 1
  not (is_written and has_several_threads)
}

// An access to block `first + n` is quiet if it's inside `start..ends[n]`. The last item of `ends`
// is 0, and stands for every other block.
pub type QuietBytes { first: u32, start: Int, ends: List<Int> } where ends.size > 0

// Returns none if no block is large enough to have such a line wherever it is.
pub fn find(trace: Trace, line_size: LineSize) -> QuietBytes? {
  claim if result is some(bytes) { bytes.are_quiet(trace, line_size) }

  limits = find_limits(trace, line_size)
  may_be_quiet = List.filled_by(trace.blocks.size, id => id < limits[trace.blocks[id].request])
  first = try may_be_quiet.find(true)
  count = (try may_be_quiet.find_last_where(may => may)) + 1 - first

  usage = find_usage(trace.chunks, u32(first), count)
  var ends = List.filled(count + 1, 0)
  for at in 0..count {
    invariant ends.size == count + 1 and every k, end in ends {
      end == 0
        or (k < count
          and is_quiet(usage[k])
          and is_settled(trace, first + k, line_size)
          and end == heap.request_at(trace, first + k).size - (line_size - 1))
    }

    invariant first + at <= 1 << 32

    size = trace.request_of(u32(first + at)).size
    if may_be_quiet[first + at] and is_quiet(usage[at]) { ends[at] = size - (line_size - 1) }
  }

  bytes = QuietBytes { first: u32(first), start: line_size - 1, ends }
  spec all = accesses_in(trace.chunks)
  proof traces.accesses_are_inside(trace)
  prove every access in all {
    if bytes.hold(access) { is_quiet_access(access, trace, line_size) }
  } by {
    prove first <= access.block < first + count
      and Int(access.block -% u32(first)) == access.block - first
    quiet_usage_is_calm(all, access.block, usage[access.block - first])
  }

  bytes
}

// A block is settled, and large enough, if it comes before its request's item. A slot only goes to
// a block of as many lines, so that's the first of those to be freed.
fn find_limits(trace: Trace, line_size: LineSize) -> List<Int> {
  claim result.size == trace.requests.size and every id, block in trace.blocks {
    if id < result[block.request] { is_settled(trace, id, line_size) }
  }

  var by_request = List.filled(trace.requests.size, trace.blocks.size)
  freed = trace.freed_blocks()
  for at, block in freed {
    invariant by_request.size == trace.requests.size and every done in freed[..at] {
      done < trace.blocks.size and by_request[trace.blocks[done].request] <= done
    }

    edit limit = by_request[trace.blocks[block].request]
    limit = min(limit, block)
  }

  var by_length = Map<Int, Int>()
  for id, request in trace.requests {
    invariant every done in 0..id {
      by_length.get(length_of(trace.requests[done].size, line_size)) is some(limit)
        and limit <= by_request[done]
    }

    length = max(request.size, 1).ceil_div(line_size)
    prove length == length_of(request.size, line_size)
    edit limit = by_length.get_or_insert(length, by_request[id])
    limit = min(limit, by_request[id])
  }

  limits = trace.requests.map(request => {
    if request.size < 2 * line_size { 0 } else { by_length[request.size.ceil_div(line_size)] }
  })

  prove every id, block in trace.blocks {
    if id < limits[block.request] { is_settled(trace, id, line_size) }
  } by {
    size = trace.requests[block.request].size
    prove block_length(trace, id, line_size) == size.ceil_div(line_size) > 1
    prove every other in 0..id + 1 {
      block_length(trace, other, line_size) != block_length(trace, id, line_size)
        or not freed.has(u32(other))
    }
  }

  limits
}

// Returns the usage of `count` blocks, from `first` on.
fn find_usage(chunks: [Chunk], first: u32, count: Size) -> List<Usage> {
  claim result.size == count and every chunk in chunks { records(result, first, count, chunk) }

  part_size = chunks.size.ceil_div(parts)
  usages = parallel.filled_by(parts, at => {
    usage_in(
      chunks[min(at * part_size, chunks.size)..min((at + 1) * part_size, chunks.size)],
      first,
      count,
    )
  })

  var usage = List.filled(count, Usage(0))
  for at in 0..parts {
    spec done = min(at * part_size, chunks.size)

    invariant usage.size == count and every k in 0..done { records(usage, first, count, chunks[k]) }

    merge(edit usage, usages[at])
  }

  usage
}

fn merge(edit usage: [Usage], other: [Usage]) {
  require other.size >= usage.size
  claim has_all(usage, old usage) and has_all(usage, other)

  for at in 0..usage.size { usage[at] = union(usage[at], other[at]) }
}

inline fn union(a: Usage, b: Usage) -> Usage {
  claim every action: Action {
    if has(a, action) or has(b, action) { has(result, action) }
  } by {
    union_has_both(a, b, action)
  }

  a | b
}

// The other blocks are spread over some spare items, so that their updates don't wait in line.
fn usage_in(chunks: [Chunk], first: u32, count: Size) -> List<Usage> {
  claim every chunk in chunks { records(result, first, count, chunk) }

  var usage = List.filled(count + 16, Usage(0))
  for chunk in chunks { add_usage(edit usage, first, count, chunk) }

  usage
}

inline fn add_usage(edit usage: [Usage], first: u32, count: Size, chunk: Chunk) {
  require usage.size == count + 16
  claim records(usage, first, count, chunk) and has_all(usage, old usage)

  for done, packed in chunk.packed {
    chunk.packed.prefetch(done + accesses.prefetch_distance)
    access = chunk.unpack(packed)
    at = min(Int(access.block -% first), count + Int(access.block & 15))
    prove has(usage_of(access.action), access.action)
    usage[at] = union(usage[at], usage_of(access.action))
  }
}

pub spec fn QuietBytes.hold(self, access: Access) -> Bool {
  end = @ends[min(Int(access.block -% @first), @ends.size - 1)]
  @start <= access.offset and access.offset + access.size <= end
}

pub fn QuietBytes.remove_from(self, edit chunk: Chunk) {
  claim chunk.large == old chunk.large
  claim chunk.packed
    == (old chunk.packed).filter(packed => not @hold((old chunk).access_of(packed)))

  var kept = 0
  for at in 0..chunk.packed.size {
    invariant 0 <= kept <= at and chunk.packed[at..] == (old chunk.packed)[at..]
    invariant chunk.packed[..kept]
      == (old chunk.packed)[..at].filter(each => not @hold((old chunk).access_of(each)))

    chunk.packed.prefetch(at + 256)
    packed = chunk.packed[at]
    access = chunk.unpack(packed)
    end = @ends[min(Int(access.block -% @first), @ends.size - 1)]
    chunk.packed[kept] = packed
    kept += Int((access.offset < @start) | (access.offset + access.size > end))
  }

  chunk.packed.truncate(kept)
  chunk.packed.shrink_to_fit()
}
