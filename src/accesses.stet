// Stores a trace's accesses in eight bytes each. They're nearly all of a trace, and are read many
// times.
import ./ownership { Action }
import ./traces { BlockId }

// A read or a write of at least one byte, all inside a live block.
pub data Access { block: BlockId, action: Action, offset: Int, size: Int }

// From the lowest bits up, a packed access has its action, size, offset and block. One that doesn't
// fit has a size of 0, and its position in a separate list in place of the offset and the block.
pub type Packed = distinct u64

pub const prefetch_distance = 256

const action_bits = 10
const size_bits = 9
const offset_bits = 21
const block_bits = 24
const offset_shift = action_bits + size_bits
const block_shift = offset_shift + offset_bits

pub inline fn fits(block: u32, action: u32, offset: Int, size: Int) -> Bool {
  (block < 1 << block_bits)
    & (action < 1 << action_bits)
    & (0 <= offset < 1 << offset_bits)
    & (0 < size < 1 << size_bits)
}

pub inline fn Packed.new(block: u32, action: u32, offset: Int, size: Int) -> Packed {
  require fits(block, action, offset, size)
  claim result.block() == block and result.action_bits() == action
  claim result.offset() == offset and result.size() == size

  Packed(
    (u64(block) << block_shift)
      | (u64(offset) << offset_shift)
      | (u64(size) << action_bits)
      | action
  )
}

// Returns the bits of an access by no thread to block 0, or 0 if it isn't valid or doesn't fit.
pub inline fn partly_packed(is_valid: Bool, is_write: Bool, offset: u64, size: u64) -> u64 {
  bits = (offset <<% offset_shift) | (size <<% action_bits) | if is_write { 1 } else { 0 }
  if is_valid & (offset < 1 << offset_bits) & (size != 0) & (size < 1 << size_bits) {
    bits
  } else {
    0
  }
}

// These two add the rest to those bits, or return 0 if it doesn't fit.
pub inline fn add_thread(bits: u64, thread: u32) -> u64 {
  action = (u64(thread) + 1) * 2
  if action < 1 << action_bits { bits | action } else { 0 }
}

pub inline fn add_block(bits: u64, block: u32) -> Packed {
  Packed(if block < 1 << block_bits { bits | (u64(block) << block_shift) } else { 0 })
}

pub inline fn Packed.block(self) -> BlockId { u32(u64(self) >> block_shift) }
pub inline fn Packed.action_bits(self) -> u32 { u32(u64(self) & ((1 << action_bits) - 1)) }
pub inline fn Packed.size(self) -> Int { Int((u64(self) >> action_bits) & ((1 << size_bits) - 1)) }

pub inline fn Packed.offset(self) -> Int {
  Int((u64(self) >> offset_shift) & ((1 << offset_bits) - 1))
}

// Returns whether an access that fits is to one of the blocks `first..=last`.
pub inline fn Packed.is_to(self, first: BlockId, last: BlockId) -> Bool {
  (u64(self) >> block_shift) -% u64(first) <= u64(last -% first)
}

// Some consecutive accesses.
pub data Chunk { packed: List<Packed> = [], large: List<Access> = [] }

pub fn Chunk.pack(edit self, access: Access) -> Packed {
  claim @access_of(result) == access
  claim @packed == old @packed and (old @large).is_prefix_of(@large)

  if fits(access.block, access.action.bits, access.offset, access.size) {
    return Packed.new(access.block, access.action.bits, access.offset, access.size)
  }

  add_large(edit @large, access)
}

// Returns the access with another block. `large` is that list of the chunk that will hold it.
pub inline fn Packed.with_block(self, block: BlockId, edit large: List<Access>) -> Packed {
  claim if @size() != 0 {
    access_among(large, result) == Access { ..access_among([], self), block }
  }

  claim (old large).is_prefix_of(large)

  if block >= 1 << block_bits { return add_large(edit large, Access { ..@unpack(), block }) }
  Packed((u64(self) & ((1 << block_shift) - 1)) | (u64(block) << block_shift))
}

fn add_large(edit large: List<Access>, access: Access) -> Packed {
  large.push(access)
  Packed(u64(large.size - 1) << offset_shift)
}

inline fn Packed.unpack(self) -> Access {
  Access {
    block: @block(),
    action: Action.from_bits(@action_bits()),
    offset: @offset(),
    size: @size(),
  }
}

pub inline fn Chunk.unpack(self, packed: Packed) -> Access {
  claim result == @access_of(packed)

  if packed.size() == 0 { @large[Int(u64(packed) >> offset_shift)] } else { packed.unpack() }
}

pub inline fn each_access(chunks: [Chunk], visit: fn(Access)) {
  for chunk in chunks {
    for at, packed in chunk.packed {
      chunk.packed.prefetch(at + prefetch_distance)
      visit(chunk.unpack(packed))
    }
  }
}

// `access_of` needs an answer where `unpack` would panic. No block contains this one.
const no_access = Access { block: 0, action: Action.new(0, false), offset: -1, size: 0 }

pub spec fn Chunk.access_of(self, packed: Packed) -> Access { access_among(@large, packed) }

pub spec fn access_among(large: [Access], packed: Packed) -> Access {
  opaque

  if packed.size() == 0 {
    return large.get(Int(u64(packed) >> offset_shift)) else no_access
  }

  action = Action.from_bits(max(packed.action_bits(), 2))
  Access { block: packed.block(), action, offset: packed.offset(), size: packed.size() }
}

pub spec fn Chunk.accesses(self) -> [Access] { @packed.map(packed => @access_of(packed)) }

pub spec fn accesses_in(chunks: [Chunk]) -> [Access] { chunks.flat_map(chunk => chunk.accesses()) }

pub proof fn more_large_accesses_change_none(large: [Access], longer: [Access]) {
  require large.is_prefix_of(longer)
  claim every packed: Packed {
    access_among(large, packed).offset < 0
      or access_among(longer, packed) == access_among(large, packed)
  }
}
