// Reads the addresses that a trace's names stand for, and keeps track of the bytes that are in use.
import sorted { SortedMap }
import ./traces { BlockId }

// No block at a real address ends past this.
pub const address_limit = 1 << 57

const max_digits = 16

// Returns none unless the name is 0x and 1 to 16 hexadecimal digits.
pub fn parse(name: [u8]) -> u64? {
  digits = try name.strip_prefix("0x")
  if digits.size <= max_digits { digits.parse_digits_u64(16) } else { none }
}

// A live block, which has the bytes `start..end`.
pub data Occupant { block: BlockId, start: Int, end: Int }

// The live blocks, by where they start.
pub type Occupancy { by_start: SortedMap<Int, Occupant> }
  claim @by_start.is_valid()
  claim every a in @by_start.entries() {
    a.key == a.value.start < a.value.end and every b in @by_start.entries() {
      if a.key < b.key { a.value.end <= b.key }
    }
  }

pub spec fn Occupancy.has(self, occupant: Occupant) -> Bool {
  @by_start.get(occupant.start) == occupant
}

pub fn Occupancy.new() -> Occupancy { Occupancy { by_start: SortedMap.new() } }

// Gives a block its bytes, or else returns a block that has one of them.
pub fn Occupancy.add(edit self, added: Occupant) -> BlockId? {
  require added.start < added.end
  claim if result is none { @has(added) } else { identical(self, old self) }
  claim every other: Occupant {
    if result is none and (old self).has(other) {
      @has(other) and (other.end <= added.start or added.end <= other.start)
    }
  }

  if @by_start.iter().less_than(added.end).descending().first() is some(nearest)
      and nearest.value.end > added.start {
    return nearest.value.block
  }

  _ = @by_start.put(added.start, added)
  none
}

pub fn Occupancy.remove(edit self, start: Int) {
  claim every other: Occupant {
    if other.start != start and (old self).has(other) { @has(other) }
  }

  _ = @by_start.remove(start)
}
