// Lays out one zone of the shared pool by the rules in heap.stet, and replays it.
import ./heap { Fix, LineSize, Remedy }
import ./probes
import ./traces { BlockId }
import ./zones { Zone }

// What a fix does to a label's blocks in the shared pool. Both kinds of pool just take them out.
pub type Treatment = kept | padded | removed

// A block on the line where a zone ends. `offset` is from the line's start, and may be negative.
pub data SeamBlock { block: BlockId, offset: Int }

// Everything that a zone's layout and its changes depend on. `start` is the size of the pool before
// it, less a multiple of the zone's period, and `treatments` has an item for each of its labels.
pub data Setting { zone: Int, start: Int, seam: List<SeamBlock>, treatments: List<Treatment> }

// The bytes that a zone adds to the pool, and the seam that it leaves.
pub data Extent { size: Int, seam: List<SeamBlock> }

// The zone's first line begins at `origin`. The lines before it aren't counted, and hold the blocks
// that have been removed, the guests that aren't on the seam, and the rest of those that are.
pub data ZoneLayout { addresses: List<u32>, origin: Int, end: Int, extent: Extent }

const removed_address: u32 = 1
const no_slot: u32 = 0

pub fn treatments(zone: Zone, fixes: [Fix]) -> List<Treatment> {
  zone.labels.map(label => treatment_of(fixes.first_where(fix => fix.label == label)?.remedy))
}

table treatment_of(remedy: Remedy?) -> Treatment {
  none                               => :kept
  some(:pad)                         => :padded
  some(:pool) or some(:thread_pools) => :removed
}

// Returns none if the zone would reach past `max_address`.
pub fn lay_out(zone: Zone, line_size: LineSize, setting: Setting, max_address: u32) -> ZoneLayout? {
  origin = (removed_address + zone.largest_block).round_up(zone.period)
  start = origin + setting.start
  if start > max_address { return none }

  var addresses = List.filled(zone.guests.size + zone.end - zone.first, removed_address)
  for placed in setting.seam {
    guest = zone.guests.find(placed.block) else panic("a block on a seam is a possible guest")
    addresses[guest] = u32(start.round_down(line_size) + placed.offset)
  }

  // Removed blocks are in a class after the others, so that they need no branch.
  classes = zone.kinds.map(kind => match kind.label.map(at => setting.treatments[at]) else :kept {
    :kept => u32(kind.class)
    :padded => u32(kind.padded_class)
    :removed => u32(zone.classes.size)
  })

  end = try place_blocks(zone, classes, start, max_address, edit addresses)
  last_line = end.round_down(line_size)
  var seam = List<SeamBlock>()
  if not zone.is_last and end > last_line {
    if last_line <= start { seam = setting.seam }
    seam += own_blocks_after(zone, classes, addresses, last_line)
  }

  ZoneLayout {
    addresses,
    origin: start.round_down(line_size),
    end,
    extent: Extent { size: end - start, seam },
  }
}

// Returns the address where the zone ends. `classes` has each kind's class.
fn place_blocks(
  zone: Zone,
  classes: [u32],
  start: Int,
  max_address: u32,
  edit addresses: [u32],
) -> Int? {
  // Each class has a stack of the addresses of its free slots, above a `no_slot`. It has room for
  // one more, since an allocation writes to the stack too.
  var tops = List<u32>(), stack_size = 0
  for max_slots in zone.max_free_slots + [zone.max_free_slots.sum()] {
    tops.push(u32(stack_size + 1))
    stack_size += max_slots + 2
  }

  var stacks = List.filled(stack_size, no_slot), end = start
  for event in zone.events {
    class = classes[event.kind]
    edit top = tops[class]
    edit address = addresses[event.block]
    var at = top - u32(not event.is_free)
    (reused, freed) = (stacks[at], address)
    var slot = if event.is_free { freed } else { reused }
    if slot == no_slot {
      (at, slot) = (top, removed_address)
      if zone.classes.get(class) is some(shape) {
        aligned = (end + shape.alignment - 1) & -shape.alignment
        end = aligned + shape.size
        if end > max_address { return none }
        slot = u32(aligned)
      }
    }

    (address, stacks[at], top) = (slot, slot, at + u32(event.is_free))
  }

  end
}

// Returns the blocks that reach past `line`, in a zone that only has settled ones.
fn own_blocks_after(zone: Zone, classes: [u32], addresses: [u32], line: Int) -> List<SeamBlock> {
  var found = List<SeamBlock>()
  for at, event in reverse zone.events {
    shape = zone.classes.get(classes[event.kind]) else continue
    address = Int(addresses[event.block])
    if address + shape.size <= line { break }
    found.push(SeamBlock { block: u32(zone.first + at), offset: address - line })
  }

  found.reversed()
}

pub fn ZoneLayout.count_changes(self, zone: Zone, line_size: LineSize) -> Int {
  end_line = if zone.is_last { @end.ceil_div(line_size) } else { @end / line_size }
  probes.count_changes(zone.probes, @addresses, line_size, @origin / line_size, end_line)
}
