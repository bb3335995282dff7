// Finds accesses that can't cause or affect a change in any layout, so that no replay sees them.
//
// A line that's wholly inside a settled block is used by no other. If only one thread uses the
// block, or none writes it, that line never changes its owner. Buffers and tables are like that.
import parallel
import ./accesses { Access, Chunk, each_access }
import ./heap { LineSize }
import ./traces { Trace }

const parts = 4

// The union of a block's actions is in the low half, and that of their complements in the high.
type Usage = u64

fn is_quiet(usage: Usage) -> Bool {
  is_written = usage & 1 == 1
  has_several_threads = (usage & (usage >> 32)) > 1
  not (is_written and has_several_threads)
}

// An access to block `first + n` is quiet if it's inside `start..ends[n]`. The last item of `ends`
// is 0, and stands for every other block.
pub type QuietBytes { first: u32, start: Int, ends: List<Int> } where ends.size > 0

// Returns none if no block is large enough to have such a line wherever it is.
pub fn find(trace: Trace, line_size: LineSize) -> QuietBytes? {
  settled = trace.blocks[..trace.settled_blocks()]
  first = try settled.find_where(block => trace.requests[block.request].size >= 2 * line_size)
  last = try settled.find_last_where(block => trace.requests[block.request].size >= 2 * line_size)
  count = last + 1 - first

  part_size = max(trace.chunks.size.ceil_div(parts), 1)
  usages = parallel.map(trace.chunks.chunks(part_size).list(), chunks => {
    find_usage(chunks, u32(first), count)
  })

  var ends = List.filled(count + 1, 0)
  for at in 0..count {
    var usage: Usage = 0
    for part in usages { usage |= part[at] }
    if is_quiet(usage) {
      ends[at] = trace.request_of(u32(first + at)).size - (line_size - 1)
    }
  }

  QuietBytes { first: u32(first), start: line_size - 1, ends }
}

// The other blocks are spread over some spare items, so that their updates don't wait in line.
fn find_usage(chunks: [Chunk], first: u32, count: Int) -> List<Usage> {
  var usage = List.filled(count + 16, Usage(0))
  each_access(chunks, access => {
    at = min(Int(access.block -% first), count + Int(access.block & 15))
    usage[at] |= u64(access.action.bits) | (u64(~access.action.bits) << 32)
  })

  usage
}

pub spec fn QuietBytes.hold(self, access: Access) -> Bool {
  end = @ends[min(Int(access.block -% @first), @ends.size - 1)]
  @start <= access.offset and access.offset + access.size <= end
}

pub fn QuietBytes.remove_from(self, edit chunk: Chunk) {
  claim chunk.large == old chunk.large
  claim chunk.packed
    == (old chunk.packed).filter(packed => not @hold((old chunk).access_of(packed)))

  var kept = 0
  for at in 0..chunk.packed.size {
    invariant 0 <= kept <= at and chunk.packed[at..] == (old chunk.packed)[at..]
    invariant chunk.packed[..kept]
      == (old chunk.packed)[..at].filter(each => not @hold((old chunk).access_of(each)))

    chunk.packed.prefetch(at + 256)
    packed = chunk.packed[at]
    access = chunk.unpack(packed)
    end = @ends[min(Int(access.block -% @first), @ends.size - 1)]
    chunk.packed[kept] = packed
    kept += Int((access.offset < @start) | (access.offset + access.size > end))
  }

  chunk.packed.truncate(kept)
  chunk.packed.shrink_to_fit()
}
