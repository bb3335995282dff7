// Why a zone whose blocks are in place counts what a full replay does on its lines.
part of confirming

spec fn changes_on(trace: Trace, layout: Layout, from: Int, to: Int) -> Int {
  changes_between(all_visits(accesses_in(trace.chunks), layout), from, to)
}

spec fn size_of(block: Int, trace: Trace) -> Int {
  traces.size_of(block, trace.blocks, trace.requests) else 0
}

spec fn start_of(block: Int, layout: Layout) -> Int { layout.addresses.get(block) else 0 }

spec fn end_of(block: Int, trace: Trace, layout: Layout) -> Int {
  start_of(block, layout) + size_of(block, trace)
}

// No other of the first `count` blocks reaches past the address.
spec fn only_these_cross(
  crossing: [BlockId],
  moved: Set<BlockId>,
  count: Int,
  address: Int,
  trace: Trace,
  layout: Layout,
) -> Bool {
  every block: BlockId {
    block >= count
      or crossing.has(block)
      or moved.has(block)
      or end_of(block, trace, layout) <= address
  }
}

// No block from `first` on begins before the address, unless it has `moved`.
spec fn lie_after(first: Int, moved: Set<BlockId>, address: Int, layout: Layout) -> Bool {
  every block, start in layout.addresses {
    block < first or moved.has(u32.wrap(block)) or start >= address
  }
}

spec fn is_own_in_place(
  block: Int,
  members: Members,
  placed: [u32],
  window: Window,
  layout: Layout,
) -> Bool {
  placed.get(block - members.first + members.guests.size) is some(address)
    and address + window.shift == start_of(block, layout)
    and start_of(block, layout) >= window.start
}

// Its tail is in the right place and has all that's in the window, or it's outside in both.
spec fn is_guest_in_place(
  block: Int,
  number: Int,
  placed: [u32],
  window: Window,
  trace: Trace,
  layout: Layout,
) -> Bool {
  (start, end) = (start_of(block, layout), end_of(block, trace, layout))
  tail = start + zones.tail_of(size_of(block, trace), layout.line_size)
  address = placed.get(number) else return false
  error = address + window.shift - tail
  (error == 0 and (tail == start or tail <= window.start)) or max(end, end + error) <= window.start
}

spec fn is_guest(block: BlockId, members: Members) -> Bool {
  members.guests.has(block) and not members.has_whole(block)
}

spec fn is_in_place(
  block: BlockId,
  members: Members,
  placed: [u32],
  window: Window,
  trace: Trace,
  layout: Layout,
) -> Bool {
  opaque

  (start, end) = (start_of(block, layout), end_of(block, trace, layout))
  is_outside = end <= window.start or start >= window.end
  number = members.number_of(block) else return is_outside
  if not members.has_whole(block) {
    return is_guest_in_place(block, number, placed, window, trace, layout)
  }

  // It's in the right place, or it's outside in both.
  address = placed.get(number) else return false
  error = address + window.shift - start
  error == 0 or (is_outside and end + error <= window.start)
}

spec fn are_in_place(
  members: Members,
  placed: [u32],
  window: Window,
  trace: Trace,
  layout: Layout,
) -> Bool {
  every block: BlockId {
    block >= layout.addresses.size or is_in_place(block, members, placed, window, trace, layout)
  }
}

spec fn have_tenants_in_place(
  members: Members,
  placed: [u32],
  window: Window,
  moved: Set<BlockId>,
  trace: Trace,
  layout: Layout,
) -> Bool {
  opaque

  every block: BlockId {
    if moved.has(block) or members.tenants.has(block) {
      is_guest(block, members) or is_in_place(block, members, placed, window, trace, layout)
    }
  }
}

proof fn every_block_is_in_place(
  trace: Trace,
  layout: Layout,
  members: Members,
  placed: [u32],
  window: Window,
  crossing: [BlockId],
  moved: Set<BlockId>,
) {
  require every block in members.first..members.end {
    moved.has(u32.wrap(block)) or is_own_in_place(block, members, placed, window, layout)
  }

  require have_tenants_in_place(members, placed, window, moved, trace, layout)
  require every at, guest in members.guests {
    members.tenants.has(guest) or is_guest_in_place(guest, at, placed, window, trace, layout)
  }

  require only_these_cross(crossing, moved, members.first, window.start, trace, layout)
  require lie_after(members.end, moved, window.end, layout)
    and every block in crossing { members.guests.has(block) or moved.has(block) }
  claim are_in_place(members, placed, window, trace, layout)
}

proof fn probes_skip_no_line(
  number: Int,
  from: Int,
  to: Int,
  line_size: LineSize,
  action: Int,
  placed: [u32],
  line: Int,
) {
  require from <= to and 0 <= number < placed.size

  spec visits =
    visits_of(spread(number, from, to, line_size, action), placed, line_size.trailing_zeros())
  spec start = line * line_size - placed[number]

  decreases to - from

  claim every visit in visits { visit == visit_by(action, visit.place) }
  claim visits.has(visit_by(action, line)) == (from < start + line_size and to >= start)

  prove ((placed[number] + from) >> line_size.trailing_zeros() == line)
    == (start <= from < start + line_size)
  if from < to {
    probes_skip_no_line(number, min(from + line_size, to), to, line_size, action, placed, line)
  }
}

proof fn aligning_passes_no_multiple(offset: Int, shift: Shift, bound: Int) {
  require is_multiple(bound, 1 << shift)
  claim (aligned(offset, shift) >= bound) == (offset >= bound)
}

// A line begins a whole number of the block's units from the block's start, or from its tail's.
proof fn lines_begin_at_units(
  trace: Trace,
  layout: Layout,
  block: BlockId,
  skipped: Int,
  line: Int,
) {
  require layout.is_sound_for(trace) and block < trace.blocks.size and line >= 0
  require skipped == 0 or skipped == zones.tail_of(size_of(block, trace), layout.line_size)

  spec unit = 1 << zones.shift_of(block, trace, layout.line_size)
  claim is_multiple(line * layout.line_size - layout.addresses[block] - skipped, unit)

  (line_size, address, alignment) =
    (layout.line_size, layout.addresses[block], heap.request_at(trace, block).alignment)
  prove unit == min(alignment, line_size)
  heap.smaller_alignment_divides(skipped, unit, line_size)
  heap.sound_layouts_are_aligned(layout, trace)
  prove is_multiple(address, unit)
}

// The heap's `line` is in the window, and is the zone's line `own`.
spec fn Window.has(self, line: Int, own: Int, line_size: Int) -> Bool {
  line >= 0
    and @start <= line * line_size <= @end - line_size
    and own * line_size + @shift == line * line_size
}

proof fn probes_visit_the_same_lines(
  trace: Trace,
  layout: Layout,
  members: Members,
  placed: [u32],
  window: Window,
  access: Access,
  line: Int,
  own: Int,
) {
  require layout.is_sound_for(trace) and is_inside(access, trace.blocks, trace.requests)
  require is_in_place(access.block, members, placed, window, trace, layout)
    and window.has(line, own, layout.line_size)

  spec bits = access.action.bits
  spec visits = visits_of(
    members.probes_of(access, trace, layout.line_size),
    placed,
    layout.line_size.trailing_zeros(),
  )
  claim every visit in visits { visit == visit_by(bits, visit.place) }
  claim visits.has(visit_by(bits, own)) == line_visits(access, layout).has(visit_by(bits, line))

  unfold is_in_place(access.block, members, placed, window, trace, layout)
  replay.visits_its_lines(access, layout, line)
  if members.number_of(access.block) is some(number) {
    (line_size, shift) = (layout.line_size, zones.shift_of(access.block, trace, layout.line_size))
    skipped = if members.has_whole(access.block) {
      0
    } else {
      zones.tail_of(size_of(access.block, trace), line_size)
    }

    (first, last) = (max(access.offset - skipped, 0), access.offset + access.size - 1 - skipped)
    if last >= 0 {
      start = line * line_size - layout.addresses[access.block] - skipped
      lines_begin_at_units(trace, layout, access.block, skipped, line)
      lines_begin_at_units(trace, layout, access.block, skipped, line + 1)
      aligning_passes_no_multiple(last, shift, start)
      probes_skip_no_line(
        number,
        aligned(first, shift),
        aligned(last, shift),
        line_size,
        bits,
        placed,
        own,
      )
    }
  }
}

proof fn lines_have_the_same_history(
  trace: Trace,
  layout: Layout,
  members: Members,
  placed: [u32],
  window: Window,
  given: [Access],
  line: Int,
  own: Int,
) {
  require layout.is_sound_for(trace)
    and every access in given { is_inside(access, trace.blocks, trace.requests) }
  require are_in_place(members, placed, window, trace, layout)
    and window.has(line, own, layout.line_size)

  spec shift = layout.line_size.trailing_zeros()
  spec visits = visits_of(members.probes_in(given, trace, layout.line_size), placed, shift)

  decreases given.size

  claim holder_after(visits, own) == holder_after(all_visits(given, layout), line)
  claim changes_at(visits, own) == changes_at(all_visits(given, layout), line)

  if given.last() is some(last) {
    earlier = given[..given.size - 1]
    before = visits_of(members.probes_in(earlier, trace, layout.line_size), placed, shift)
    added = visits_of(members.probes_of(last, trace, layout.line_size), placed, shift)
    prove visits == before + added
    prove all_visits(given, layout) == all_visits(earlier, layout) + line_visits(last, layout)
    lines_have_the_same_history(trace, layout, members, placed, window, earlier, line, own)
    probes_visit_the_same_lines(trace, layout, members, placed, window, last, line, own)
    history.repeating_changes_nothing(before, added, last.action.bits, own)
    history.repeating_changes_nothing(
      all_visits(earlier, layout),
      line_visits(last, layout),
      last.action.bits,
      line,
    )
  }
}

proof fn zones_count_their_lines(
  trace: Trace,
  layout: Layout,
  zone: Zone,
  placed: [u32],
  window: Window,
  line: Int,
  from: Int,
  to: Int,
) {
  require layout.is_sound_for(trace) and zone.has_its_probes(trace, layout.line_size)
  require are_in_place(zone.members(), placed, window, trace, layout) and line >= 0 and from <= to
  require window.start == line * layout.line_size
    and window.shift == (line - from) * layout.line_size
  require (line + to - from) * layout.line_size <= window.end
  decreases to - from
  claim changes_between(
    visits_of(probes.all_in(zone.probes), placed, layout.line_size.trailing_zeros()),
    from,
    to,
  ) == changes_on(trace, layout, line, line + to - from)

  if from < to {
    zones_count_their_lines(trace, layout, zone, placed, window, line, from, to - 1)
    traces.accesses_are_inside(trace)
    lines_have_the_same_history(
      trace,
      layout,
      zone.members(),
      placed,
      window,
      accesses_in(trace.chunks),
      line + to - from - 1,
      to - 1,
    )
  }
}
