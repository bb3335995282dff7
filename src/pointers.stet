// Reads the addresses that a trace's names stand for, and keeps track of the bytes that are in use.
import sorted { SortedMap }
import ./traces { BlockId }

// No block at a real address ends past this.
pub const address_limit = 1 << 57

const max_digits = 16

// Returns none unless the name is 0x and 1 to 16 hexadecimal digits.
pub fn parse(name: [u8]) -> u64? {
  digits = try name.strip_prefix("0x")
  if digits.size <= max_digits { digits.parse_digits_u64(16) } else { none }
}

type Occupant { block: BlockId, end: Int }

// The live blocks, by where they start.
pub type Occupancy { by_start: SortedMap<Int, Occupant> }

pub fn Occupancy.new() -> Occupancy { Occupancy { by_start: SortedMap.new() } }

// Gives a block the bytes `start..end`, or else returns a block that has one of them.
pub fn Occupancy.add(edit self, block: BlockId, start: Int, end: Int) -> BlockId? {
  if @by_start.iter().less_than(end).descending().first() is some(nearest)
      and nearest.value.end > start {
    return nearest.value.block
  }

  _ = @by_start.put(start, Occupant { block, end })
  none
}

pub fn Occupancy.remove(edit self, start: Int) { _ = @by_start.remove(start) }
