// Lays out one zone of the shared pool by the rules in heap.stet, and replays it.
import ./arenas { min_skipped_lines }
import ./heap { LineSize, Remedy }
import ./history
import ./hot_loops { batch_size }
import ./movable { Remedies }
import ./probes
import ./traces { BlockId }
import ./vacancies { Tenant }
import ./zones { Events, SlotClass, Zone }

// What a fix does to a label's blocks in the shared pool. Both kinds of pool just take them out.
pub type Treatment = kept | padded | removed

// A block on the line where a zone ends. `offset` is from the line's start, and may be negative.
pub data SeamBlock { block: BlockId, offset: Int }

// Everything that a zone's layout and its changes depend on. `start` is the size of the pool before
// it, less a multiple of the zone's period, and `treatments` has an item for each of its labels.
// `tenancies` stands for its tenants.
pub data Setting {
  zone: Int,
  start: Int,
  seam: List<SeamBlock>,
  treatments: List<Treatment>,
  tenancies: List<Int>,
}

// The bytes that a zone adds to the pool, and the seam that it leaves.
pub data Extent { size: Int, seam: List<SeamBlock> }

// The zone's first line begins at `origin`. The lines before it aren't counted, and hold the blocks
// that have been removed, the guests that aren't on the seam, the rest of those that are, and the
// tenants of other lines. Long runs of lines that nothing uses are left out, so the `extent` can be
// larger than it looks.
pub data ZoneLayout { addresses: List<u32>, origin: Int, end: Int, extent: Extent }

const removed_address: u32 = 1
const no_slot: u32 = 0

pub fn treatments(zone: Zone, remedies: Remedies) -> List<Treatment> {
  zone.labels.map(label => treatment_of(remedies.get(label), zone.keeps_unfixed))
}

table treatment_of(remedy: Remedy?, keeps_unfixed: Bool) -> Treatment {
  none                               | true  => :kept
  none                               | false => :removed
  some(:pad)                         | _     => :padded
  some(:pool) or some(:thread_pools) | _     => :removed
}

// Returns none if the zone would reach past `max_address`.
pub fn lay_out(
  zone: Zone,
  line_size: LineSize,
  setting: Setting,
  tenants: [Tenant],
  max_address: u32,
) -> ZoneLayout? {
  origin = (removed_address + zone.largest_block).round_up(line_size)
  start = origin + setting.start % line_size
  if start > max_address { return none }

  // Removed blocks are in a class after the others, so that they need no branch.
  unfixed = treatment_of(none, zone.keeps_unfixed)
  classes = zone.kinds.map(kind => match kind.label.map(at => setting.treatments[at]) else unfixed {
    :kept => u32(kind.class)
    :padded => u32(kind.padded_class)
    :removed => u32(zone.classes.size)
  })

  var addresses = List<u32>()
  var pool = Pool { size: setting.start, skipped: setting.start - start, line_size }
  fewer = without_tenants(zone, tenants)
  events = if fewer is some(others) { others } else { zone.events }
  if not place_blocks(zone, events, classes, edit pool, max_address, edit addresses) { return none }
  end = pool.end()
  place_visitors(zone, setting.seam, tenants, origin, edit addresses)

  last_line = end.round_down(line_size)
  var seam = List<SeamBlock>()
  if not zone.is_last and end > last_line {
    if last_line <= start { seam = setting.seam }
    seam += own_blocks_after(zone, events, classes, addresses, last_line)
  }

  ZoneLayout { addresses, origin, end, extent: Extent { size: pool.size - setting.start, seam } }
}

// Returns the events of the zone's blocks that aren't tenants, or none if that's all of them.
fn without_tenants(zone: Zone, tenants: [Tenant]) -> Events? {
  own = tenants.filter(tenant => zone.owns(tenant.block))
  if own.is_empty() { return none }

  var is_tenant = List.filled(zone.block_count(), false), events = Events {}
  for tenant in own { is_tenant[zone.own_number(tenant.block)] = true }
  for at, block in zone.events.blocks {
    if is_tenant[block] { continue }
    events.blocks.push(block)
    events.steps.push(zone.events.steps[at])
  }

  events
}

// Gives an address to each block that doesn't take room in the zone.
fn place_visitors(
  zone: Zone,
  seam: [SeamBlock],
  tenants: [Tenant],
  origin: Int,
  edit addresses: [u32],
) {
  addresses[..zone.guests.size].fill(removed_address)
  addresses[addresses.size - zone.tenants.size..].fill(removed_address)
  for SeamBlock { block, offset } in seam {
    guest = zone.guests.find(block) else panic("a block on a seam is a possible guest")
    addresses[guest] = u32(origin + offset + zone.tail_starts[guest])
    if zone.tenants.get(block) is some(number) { addresses[number] = u32(origin + offset) }
  }

  for Tenant { block, host } in tenants {
    number = if zone.owns(block) { zone.own_number(block) } else { zone.tenants[block] }
    addresses[number] = if zone.owns(host) {
      addresses[zone.own_number(host)]
    } else if seam.first_where(placed => placed.block == host) is some(placed) {
      u32(origin + placed.offset)
    } else {
      removed_address
    }
  }
}

// The shared pool so far. Its end is `skipped` bytes earlier in the replay, which are whole lines.
type Pool { size: Int, skipped: Int, line_size: LineSize }

inline fn Pool.end(self) -> Int { @size - @skipped }

// Adds a slot, and returns its address in the replay.
inline fn Pool.grow(edit self, class: SlotClass) -> Int {
  gap = -@size & (class.shape.alignment - 1)
  if gap >= min_skipped_lines * @line_size { @skipped += gap.round_down(@line_size) }
  address = @end() + gap
  @size += gap + class.shape.size
  @skipped += class.unused
  address
}

// Fills `cells` with the blocks' addresses, or returns false if the zone would reach past
// `max_address`. `classes` has each kind's class.
//
// While it works, each class has more cells after those, one for each of its slots. With n blocks
// live, the cells from the nth on have the free slots, the latest first, and then `no_slot`. So an
// event just copies one cell to another, and which ones they are depends only on the counts.
simd fn place_blocks(
  zone: Zone,
  events: Events,
  classes: [u32],
  edit pool: Pool,
  max_address: u32,
  edit cells: List<u32>,
) -> Bool {
  block_count = zone.block_count()
  var next_free = List<u32>(), cell_count = block_count
  for max_slots in zone.max_slots + [min(zone.max_slots.sum(), block_count)] {
    next_free.push(u32(cell_count))
    cell_count += max_slots
  }

  cells = List.filled(cell_count, no_slot)
  var changes = [u32(0); batch_size]
  var sources = [u32(0); batch_size], targets = [u32(0); batch_size]
  for first in 0..events.steps.size by batch_size {
    size = min(batch_size, events.steps.size - first)
    (steps, blocks) = (events.steps[first..][..size], events.blocks[first..][..size])
    for ahead in 0..batch_size by 16 {
      events.steps.prefetch(first + batch_size + ahead)
      events.blocks.prefetch(first + batch_size + ahead)
    }

    for at in 0..size {
      (targets[at], changes[at]) =
        (steps[at] >> 1, if steps[at] & 1 == 1 { u32.max_value() } else { 1 })
    }

    each_unrolled(size, at => {
      edit next = next_free[classes[targets[at]]]
      sources[at] = next
      next +%= changes[at]
    })

    for at in 0..size {
      (is_free, cell, block) = (steps[at] & 1 == 1, sources[at], blocks[at])
      sources[at] = if is_free { block } else { cell }
      targets[at] = if is_free { cell -% 1 } else { block }
    }

    for at in 0..size {
      var slot = cells[sources[at]]
      if slot == no_slot {
        slot = removed_address
        if zone.classes.get(classes[steps[at] >> 1]) is some(class) {
          address = pool.grow(class)
          if pool.end() > max_address { return false }
          slot = u32(address)
        }
      }

      cells[targets[at]] = slot
    }
  }

  cells.truncate(block_count)
  true
}

inline fn each_unrolled(count: Int, visit: fn(Int)) {
  require 0 <= count <= batch_size

  whole = count & ~7
  for group in 0..whole by 8 {
    for k in 0..8 { visit(group + k) }
  }

  for at in whole..count { visit(at) }
}

// Returns the blocks whose slots reach past `line`, in a zone that isn't the last. Nothing reaches
// the last line of one that has unused bytes.
fn own_blocks_after(
  zone: Zone,
  events: Events,
  classes: [u32],
  addresses: [u32],
  line: Int,
) -> List<SeamBlock> {
  var found = List<SeamBlock>()
  for at, number in reverse events.blocks {
    class = zone.classes.get(classes[events.steps[at] >> 1]) else continue
    address = Int(addresses[number])
    if class.unused > 0 or address + class.shape.size <= line { break }
    found.push(SeamBlock {
      block: u32(zone.first + number - zone.guests.size),
      offset: address - line,
    })
  }

  found.reversed()
}

// The changes on a seam are counted by the zone that comes after it.
pub fn ZoneLayout.counted_lines(self, zone: Zone, line_size: LineSize) -> (Int, Int) {
  (@origin / line_size, if zone.is_last { @end.ceil_div(line_size) } else { @end / line_size })
}

pub fn ZoneLayout.count_changes(self, zone: Zone, line_size: LineSize) -> Int {
  claim result == @changes(zone, line_size)

  (from, to) = @counted_lines(zone, line_size)
  probes.count_changes(zone.probes, @addresses, line_size, from, to)
}

pub spec fn ZoneLayout.changes(self, zone: Zone, line_size: LineSize) -> Int {
  (from, to) = @counted_lines(zone, line_size)
  visits = probes.visits_of(probes.all_in(zone.probes), @addresses, line_size.trailing_zeros())
  history.changes_between(visits, from, to)
}

// The changes that a zone was found to have, and the arguments that it was laid out with.
pub data Replayed { setting: Setting, tenants: List<Tenant>, max_address: u32, changes: Int }

pub spec fn Replayed.is_true(self, all: [Zone], line_size: LineSize) -> Bool {
  all.get(@setting.zone) is some(zone)
    and lay_out(zone, line_size, @setting, @tenants, @max_address) is some(layout)
    and @changes == layout.changes(zone, line_size)
}
