// Gets a full replay's count from the zones' remembered replays, once it has checked that they had
// their blocks where a plain layout has. So nothing has to be proved of how a zone is laid out.
part proofs/confirming

import ./accesses { Access, accesses_in }
import ./allocator { is_multiple }
import ./heap { Layout, LineSize }
import ./history { changes_at, changes_between, holder_after, visit_by }
import ./hot_loops { Shift }
import ./probes { aligned, spread, visits_of }
import ./replay { all_visits, full_replay, line_visits }
import ./traces { BlockId, Trace, is_inside }
import ./zone_layout { Replayed }
import ./zones { Members, Zone }

// The heap's addresses `start..end`, which are the lines that a zone counted. An address in the
// zone's replay is `shift` less than the same one in the heap.
type Window { start: Int, end: Int, shift: Int }

// `replays` has an item for each zone. Returns none unless they make up just this layout, which
// they don't if it has a separate pool or they leave lines out, and may not if a block is aligned
// to more than a line.
pub fn add_up(trace: Trace, layout: Layout, all: [Zone], replays: [Replayed]) -> Int? {
  require replays.size == all.size
  proved require layout.is_sound_for(trace)
  proved require every zone in all { zone.has_its_probes(trace, layout.line_size) }
  proved require every replayed in replays { replayed.is_true(all, layout.line_size) }
  claim if result is some(changes) { changes == full_replay(trace, layout) }

  // The blocks lie in the order of their zones, apart from these, which every zone has to check.
  moved = Set.of(replays.flat_map(replayed => replayed.tenants.map(tenant => tenant.block)))
  line_size = layout.line_size
  var changes = 0, line = 0, blocks = 0, crossing = List<BlockId>()
  for at, zone in all {
    invariant line >= 0
      and only_these_cross(crossing, moved, blocks, line * line_size, trace, layout)

    // The sum so far is right as long as the later zones' blocks turn out to lie after these lines.
    invariant if lie_after(blocks, moved, line * line_size, layout) {
      changes == changes_on(trace, layout, 0, line)
    }

    replayed = replays[at]
    if replayed.setting.zone != at or zone.first != blocks or zone.end < blocks { return none }
    if not crossing.all(block => zone.guests.has(block) or moved.has(block)) { return none }

    placed = try zone_layout.lay_out(
      zone, line_size, replayed.setting, replayed.tenants, replayed.max_address,
    )
    (from, to) = placed.counted_lines(zone, line_size)
    if to < from { return none }

    next = line + (to - from)
    window = Window {
      start: line * line_size,
      end: next * line_size,
      shift: (line - from) * line_size,
    }

    if not match_tenants(trace, layout, zone, placed.addresses, window, moved) { return none }

    spec earlier = crossing
    crossing = try match_guests(trace, layout, zone, placed.addresses, window, moved)
    crossing.append(try match_own_blocks(trace, layout, zone, placed.addresses, window, moved))
    prove window.start <= window.end
    prove if lie_after(zone.end, moved, window.end, layout) {
      changes + replayed.changes == changes_on(trace, layout, 0, next)
    } by {
      prove lie_after(blocks, moved, window.start, layout)
      every_block_is_in_place(
        trace,
        layout,
        zone.members(),
        placed.addresses,
        window,
        earlier,
        moved,
      )
      zones_count_their_lines(trace, layout, zone, placed.addresses, window, line, from, to)
    }

    (changes, line, blocks) = (changes + replayed.changes, next, zone.end)
  }

  proof replay.lines_add_up(trace, layout)
  if blocks == trace.blocks.size and line == layout.line_count() { changes } else { none }
}

// These two return the blocks that reach past the window, or none if one is out of place.
fn match_own_blocks(
  trace: Trace,
  layout: Layout,
  zone: Zone,
  placed: [u32],
  window: Window,
  moved: Set<BlockId>,
) -> List<BlockId>? {
  proved require layout.is_sound_for(trace)
  claim if result is some(crossing) {
    every block in zone.first..zone.end {
      moved.has(u32.wrap(block))
        or (is_own_in_place(block, zone.members(), placed, window, layout)
          and (crossing.has(u32.wrap(block)) or end_of(block, trace, layout) <= window.end))
    }
  }

  var crossing = List<BlockId>()
  for block in zone.first..zone.end {
    address = layout.addresses[block]
    if address < window.start
        or address != placed[block - zone.first + zone.guests.size] + window.shift {
      if moved.has(u32(block)) { continue }
      return none
    }

    if window.end < layout.end and address + trace.request_of(u32(block)).size > window.end {
      crossing.push(u32(block))
    }
  }

  crossing
}

fn match_guests(
  trace: Trace,
  layout: Layout,
  zone: Zone,
  placed: [u32],
  window: Window,
  moved: Set<BlockId>,
) -> List<BlockId>? {
  claim if result is some(crossing) {
    every at, guest in zone.guests {
      (moved.has(guest) and zone.tenants.has(guest))
        or (is_guest_in_place(guest, at, placed, window, trace, layout)
          and (crossing.has(guest) or end_of(guest, trace, layout) <= window.end))
    }
  }

  var crossing = List<BlockId>()
  for number, guest in zone.guests {
    if moved.has(guest) and zone.tenants.has(guest) { continue }
    start = layout.addresses[guest]
    (tail, end) = (
      start + zones.tail_start(trace, guest, layout.line_size),
      start + trace.request_of(guest).size,
    )
    error = placed[number] + window.shift - tail
    is_on_the_seam = error == 0 and (tail == start or tail <= window.start)
    if not is_on_the_seam and max(end, end + error) > window.start { return none }
    if end > window.end { crossing.push(guest) }
  }

  crossing
}

// Checks the blocks that have moved, and those that some other plan could move to the zone.
fn match_tenants(
  trace: Trace,
  layout: Layout,
  zone: Zone,
  placed: [u32],
  window: Window,
  moved: Set<BlockId>,
) -> Bool {
  claim if result {
    have_tenants_in_place(zone.members(), placed, window, moved, trace, layout)
  }

  blocks = moved.keys() + zone.tenants.keys()
  blocks.all(block => has_in_place(trace, layout, zone, placed, window, block))
}

// Checks any block but a guest, which `match_guests` does.
fn has_in_place(
  trace: Trace,
  layout: Layout,
  zone: Zone,
  placed: [u32],
  window: Window,
  block: BlockId,
) -> Bool {
  claim if result {
    is_guest(block, zone.members())
      or is_in_place(block, zone.members(), placed, window, trace, layout)
  }

  start = layout.addresses[block]
  end = start + trace.request_of(block).size
  is_outside = end <= window.start or start >= window.end
  whole = if zone.owns(block) { zone.own_number(block) } else { zone.tenants.get(block) }
  if whole is some(number) {
    error = placed[number] + window.shift - start
    return error == 0 or (is_outside and end + error <= window.start)
  }

  is_outside or zone.guests.has(block)
}
