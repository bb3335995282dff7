// Stores a trace's accesses in eight bytes each. They're nearly all of a trace, and are read many
// times.
import ./ownership { Action }
import ./traces { BlockId }

// A read or a write of at least one byte, all inside a live block.
pub data Access { block: BlockId, action: Action, offset: Int, size: Int }

// From the lowest bits up, a packed access has its action, size, offset and block. One that doesn't
// fit has a size of 0, and its position in a separate list in place of the offset and the block.
pub type Packed = distinct u64

const action_bits = 10
const size_bits = 9
const offset_bits = 21
const block_bits = 24
const offset_shift = action_bits + size_bits
const block_shift = offset_shift + offset_bits

pub inline fn fits(block: u32, action: u32, offset: Int, size: Int) -> Bool {
  (block < 1 << block_bits)
    & (action < 1 << action_bits)
    & (0 <= offset < 1 << offset_bits)
    & (0 < size < 1 << size_bits)
}

pub inline fn Packed.new(block: u32, action: u32, offset: Int, size: Int) -> Packed {
  require fits(block, action, offset, size)

  Packed(
    (u64(block) << block_shift)
      | (u64(offset) << offset_shift)
      | (u64(size) << action_bits)
      | action
  )
}

pub inline fn Packed.block(self) -> BlockId { u32(u64(self) >> block_shift) }
pub inline fn Packed.action_bits(self) -> u32 { u32(u64(self) & ((1 << action_bits) - 1)) }
pub inline fn Packed.size(self) -> Int { Int((u64(self) >> action_bits) & ((1 << size_bits) - 1)) }

pub inline fn Packed.offset(self) -> Int {
  Int((u64(self) >> offset_shift) & ((1 << offset_bits) - 1))
}

// Some consecutive accesses.
pub data Chunk { packed: List<Packed> = [], large: List<Access> = [] }

pub fn Chunk.pack(edit self, access: Access) -> Packed {
  if fits(access.block, access.action.bits, access.offset, access.size) {
    return Packed.new(access.block, access.action.bits, access.offset, access.size)
  }

  @large.push(access)
  Packed(u64(@large.size - 1) << offset_shift)
}

pub inline fn Chunk.unpack(self, packed: Packed) -> Access {
  if packed.size() == 0 { return @large[Int(u64(packed) >> offset_shift)] }
  Access {
    block: packed.block(),
    action: Action.from_bits(packed.action_bits()),
    offset: packed.offset(),
    size: packed.size(),
  }
}

pub inline fn each_access(chunks: [Chunk], visit: fn(Access)) {
  for chunk in chunks {
    for packed in chunk.packed { visit(chunk.unpack(packed)) }
  }
}
