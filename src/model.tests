// A slow and obvious version of the rules in README.md. It works on a Sample's own events, and
// calls none of the program's code.
import ./heap { Fix, Remedy }
import ./samples { Event, Sample }
import ./traces { Trace }

// Turns the fixes' ids back into the sample's own labels.
pub fn remedies_of(trace: Trace, fixes: [Fix]) -> Map<Int, Remedy> {
  Map.of(fixes, fix => (trace.labels[fix.label].to_int() else panic("a number"), fix.remedy))
}

type Slot { pool: Text, offset: Int, size: Int, alignment: Int }

pub data Heap { addresses: List<Int>, size: Int }

fn next_multiple(from: Int, step: Int) -> Int { (from + step - 1) / step * step }

pub fn lay_out(sample: Sample, remedies: Map<Int, Remedy>) -> Heap {
  line = sample.line_size
  recorded = sample.addresses else return simulate_heap(sample.events, line, remedies)

  // The moved blocks' own events, in which they're numbered as if there were no others.
  var events = List<Event>(), moved = List<Int>(), covered = Set<Int>(), blocks = 0
  for event in sample.events {
    if event is :free(block) and moved.find(block) is some(number) { events.push(:free(number)) }
    :alloc(_, label, size, _) = event else continue
    if remedies.has(label) {
      events.push(event)
      moved.push(blocks)
    } else {
      for byte in 0..max(size, 1) { covered.add((recorded[blocks] + byte) / line) }
    }

    blocks += 1
  }

  new_heap = simulate_heap(events, line, remedies)
  var addresses = copy recorded
  for number, block in moved { addresses[block] = (1 << 57) + new_heap.addresses[number] }
  Heap { addresses, size: covered.size * line + new_heap.size }
}

fn simulate_heap(events: [Event], line: Int, remedies: Map<Int, Remedy>) -> Heap {
  var slots = List<Slot>(), freed = List<Slot>(), pool_sizes = Map<Text, Int>()
  pool_sizes["shared"] = 0
  for event in events {
    if event is :free(block) { freed.push(slots[block]) }
    :alloc(thread, label, size, alignment) = event else continue
    var slot = Slot { pool: "shared", offset: 0, size: max(size, 1), alignment }
    match remedies.get(label) {
      none => {}
      some(:pad) => {
        slot.size = next_multiple(slot.size, line)
        slot.alignment = max(alignment, line)
      }
      some(:pool) => slot.pool = "{label}"
      some(:thread_pools) => slot.pool = "{label} {thread}"
    }

    if freed.find_last_where(other => Slot { ..other, offset: 0 } == slot) is some(at) {
      slot = freed.remove(at)
    } else {
      slot.offset = next_multiple(pool_sizes.get(slot.pool) else 0, slot.alignment)
      pool_sizes[slot.pool] = slot.offset + slot.size
    }

    slots.push(slot)
  }

  var heap = Heap { addresses: List.filled(slots.size, 0), size: 0 }
  for pool, size in pool_sizes {
    var start = next_multiple(heap.size, line)
    while slots.any(slot => slot.pool == pool and start % slot.alignment != 0) { start += line }
    for block, slot in slots {
      if slot.pool == pool { heap.addresses[block] = start + slot.offset }
    }

    heap.size = if pool == "shared" { size } else { start + next_multiple(size, line) }
  }

  heap
}

// What one access did to one line. Its bytes are the addresses `start..end`.
pub data Touch { line: Int, thread: Int, block: Int, is_write: Bool, start: Int, end: Int }

pub fn touches(sample: Sample, heap: Heap) -> List<Touch> {
  var all = List<Touch>()
  for event in sample.events {
    :access(thread, block, offset, size, is_write) = event else continue
    first = heap.addresses[block] + offset
    for address in first..first + size {
      if address == first or address % sample.line_size == 0 {
        line = address / sample.line_size
        all.push(Touch { line, thread, block, is_write, start: address, end: address })
      }

      all[all.size - 1].end += 1
    }
  }

  all
}

// Returns the earlier touch that this one takes the memory from, if any, given that memory's whole
// history. Only the last write and the reads after it still hold a copy.
pub fn rival(history: [Touch], touch: Touch) -> Touch? {
  last_write = history.find_last_where(earlier => earlier.is_write)
  holders = history[last_write else 0..]
  if touch.is_write {
    return holders.last_where(earlier => earlier.thread != touch.thread)
  }

  writer = history[try last_write]
  is_still_exclusive = holders.all(earlier => earlier.thread == writer.thread)
  if is_still_exclusive and writer.thread != touch.thread { writer } else { none }
}

pub fn count_changes(sample: Sample, remedies: Map<Int, Remedy>) -> Int {
  var histories = Map<Int, List<Touch>>(), changes = 0
  for touch in touches(sample, lay_out(sample, remedies)) {
    edit history = histories.get_or_insert(touch.line, [])
    if rival(history, touch) is not none { changes += 1 }
    history.push(touch)
  }

  changes
}

// The changes of each cause, and the placement changes between each pair of blocks, by line.
pub data Causes {
  placement: Int = 0,
  same_block: Int = 0,
  same_bytes: Int = 0,
  pairs: Map<(Int, Int, Int), Int> = Map(),
}

pub fn causes(sample: Sample, remedies: Map<Int, Remedy>) -> Causes {
  heap = lay_out(sample, remedies)
  var found = Causes {}
  for _, line in touches(sample, heap).group_by(touch => touch.line) {
    for at, touch in line {
      loser = rival(line[..at], touch) else continue
      var end = at + 1
      while end < line.size and rival(line[..end], line[end]) is none { end += 1 }

      var in_bytes = false, in_block = false
      for step in at..end {
        (history, later) = (line[..step], line[step])
        slot = heap.addresses[later.block]
        in_slot = history.filter(earlier => heap.addresses[earlier.block] == slot)
        if rival(in_slot, later) is not none { in_block = true }
        for byte in later.start..later.end {
          at_byte = history.filter(earlier => earlier.start <= byte < earlier.end)
          if rival(at_byte, later) is not none { in_bytes = true }
        }
      }

      if in_bytes {
        found.same_bytes += 1
      } else if in_block {
        found.same_block += 1
      } else {
        found.placement += 1
        found.pairs.increment(
          (min(loser.block, touch.block), max(loser.block, touch.block), touch.line)
        )
      }
    }
  }

  found
}
