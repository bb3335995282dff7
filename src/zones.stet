// Divides the shared pool into zones that can be laid out and replayed separately.
//
// A zone is a run of blocks, in the order of their allocation. Every zone but the last has only
// settled blocks, whose slots are never reused. So all that a zone needs to know of those before it
// is where they ended, and which of their blocks are on that last line, which is called the seam.
// The changes on a seam are counted by the zone that comes after it.
import parallel
import ./accesses { Chunk, each_access }
import ./heap { LineSize }
import ./probes { Probe, Probes }
import ./traces { Alignment, BlockId, LabelId, Trace }

const chunks_per_part = 8

// With more probes than this for each access, the plain replay is as fast and takes less memory.
const max_probes_per_access = 3

// Traffic is estimated from about this many accesses.
const sample_size = 1 << 13

// Each zone costs a little for every plan, so past this many, only busy ones are split off.
const max_idle_zones = 48

pub data SlotClass { size: Int, alignment: Alignment }

// Blocks that every plan treats alike. `label` is a position in the zone's `labels`, or none if no
// plan moves them. The classes are positions in its `classes`.
pub data Kind { label: Int?, class: Int, padded_class: Int }

pub data Event { block: u32, kind: u32, is_free: Bool }

// A zone numbers its blocks from 0. The guests come first, and then its own.
pub data Zone {
  guests: List<BlockId>,  // the earlier blocks that some plan could put on its first line
  first: Int,
  end: Int,
  is_last: Bool,
  labels: List<LabelId> = [],  // those of its own blocks that a plan may move
  classes: List<SlotClass> = [],
  kinds: List<Kind> = [],
  events: List<Event> = [],
  max_free_slots: List<Int> = [],  // by class, under any plan
  period: Int,                     // Moving the zone by a multiple of this changes nothing in it.
  largest_block: Int = 0,
  probes: List<Probes> = [],
}

// Returns the zones for plans that only fix the `movable` labels, or none if the trace has too many
// threads, or blocks or accesses that are too large, for probes.
pub fn divide(trace: Trace, line_size: LineSize, movable: [LabelId]) -> List<Zone>? {
  if trace.threads.size > probes.max_threads { return none }
  if trace.requests.any(request => max(request.size, request.alignment) >= 1 << 30) { return none }

  var positions = List<Int?>.filled(trace.labels.size, none)
  for position, label in movable { positions[label] = position }

  var zones = choose_zones(trace, line_size, positions)
  zones.parallel_each((_, edit zone) => zone.add_events(trace, line_size, positions))

  routes = route_blocks(trace, line_size, zones)
  parts = parallel.map(trace.chunks.chunks(chunks_per_part).list(), chunks => {
    make_probes(trace, chunks, line_size, zones, routes)
  })

  for part in take parts {
    for at, made in try take part { zones[at].probes.push(made) }
  }

  zones
}

// Any cuts among the settled blocks would give the same answers.
fn choose_zones(trace: Trace, line_size: LineSize, positions: [Int?]) -> List<Zone> {
  settled = trace.settled_blocks()

  // The traffic to each block, and to its last line, which is all that it brings as a guest.
  var traffic = List.filled(settled + 1, u32(0)), end_traffic = copy traffic
  sample = trace.sample_accesses(sample_size)
  for access in sample {
    traffic[min(access.block, settled)] += 1
    is_at_end = access.offset + access.size + line_size > trace.request_of(access.block).size
    end_traffic[min(access.block, settled)] += u32(is_at_end)
  }

  var zones = List<Zone>(), first = 0, guests = List<BlockId>()
  for cut in possible_cuts(trace, line_size, positions, settled) {
    if cut == first or cut == trace.blocks.size { continue }
    held = traffic[first..cut].sum() + guests.sum(guest => end_traffic[guest])
    if zones.size >= max_idle_zones and held * max_idle_zones <= sample.size { continue }

    // A guest is replayed in two zones, which has to be cheap, or else worth it.
    next_guests = possible_guests(trace, line_size, positions, cut)
    repeated = next_guests.sum(guest => end_traffic[guest])
    if repeated * max_idle_zones > sample.size and 2 * held < 3 * repeated { continue }

    zones.push(Zone { guests, first, end: cut, is_last: false, period: line_size })
    (first, guests) = (cut, next_guests)
  }

  zones.push(Zone { guests, first, end: trace.blocks.size, is_last: true, period: line_size })
  zones
}

// Few movable labels should share a zone, or be its guests. So the cuts are where such a label's
// blocks begin, and a line after they end.
fn possible_cuts(trace: Trace, line_size: LineSize, positions: [Int?], settled: Int) -> List<Int> {
  var spans = Map<LabelId, (Int, Int)>()
  for block in 0..settled {
    label = trace.label_of(u32(block))
    if positions[label] is not none { spans.get_or_insert(label, (block, block)).1 = block + 1 }
  }

  var cuts: List<Int> = [settled]
  for _, (start, end) in spans {
    var cut = end, unmoved_bytes = 0
    while cut < settled and unmoved_bytes < line_size {
      request = trace.request_of(u32(cut))
      if positions[request.label] is not none { break }
      (cut, unmoved_bytes) = (cut + 1, unmoved_bytes + request.size)
    }

    cuts.extend([start, cut])
  }

  cuts.sorted()
}

// Returns the blocks that could be on the last line before `cut`. A block can't if a line's worth
// of later blocks are sure to be in the shared pool with it: those of its own label, and those that
// never move.
fn possible_guests(
  trace: Trace,
  line_size: LineSize,
  positions: [Int?],
  cut: Int,
) -> List<BlockId> {
  var guests = List<BlockId>(), unmoved_bytes = 0, label_bytes = List.filled(positions.size, 0)
  for block in reverse 0..cut {
    if unmoved_bytes >= line_size { break }
    request = trace.request_of(u32(block))
    if unmoved_bytes + label_bytes[request.label] < line_size { guests.push(u32(block)) }
    if positions[request.label] is none {
      unmoved_bytes += max(request.size, 1)
    } else {
      label_bytes[request.label] += max(request.size, 1)
    }
  }

  guests.reversed()
}

fn Zone.add_events(edit self, trace: Trace, line_size: LineSize, positions: [Int?]) {
  var labels = Map<LabelId, Int>(), classes = Map<SlotClass, Int>(), kinds = Map<Kind, Int>()
  var kind_of_request = List<u32?>.filled(trace.requests.size, none)
  var frees = List<Int>(), live = 0, max_live = 0, allocated = @first

  // Nothing is freed that matters before the last zone, or after the last allocation.
  for event in trace.heap_events[@first..] {
    if allocated == @end { break }
    (:allocate(block) | :free(block)) = event
    edit known_kind = kind_of_request[trace.blocks[block].request]
    kind = known_kind else {
      request = trace.request_of(block)
      class = SlotClass { size: max(request.size, 1), alignment: request.alignment }
      padded = SlotClass {
        size: class.size.round_up(line_size),
        alignment: max(class.alignment, line_size),
      }

      new_kind = Kind {
        label: positions[request.label].map(_ => labels.get_or_insert(request.label, labels.size)),
        class: classes.get_or_insert(class, classes.size),
        padded_class: classes.get_or_insert(padded, classes.size),
      }

      @period = max(@period, request.alignment)
      @largest_block = max(@largest_block, class.size)
      u32(kinds.get_or_insert(new_kind, kinds.size))
    }

    known_kind = kind
    is_free = event is :free(_)
    @events.push(Event { block: u32(block - @first + @guests.size), kind, is_free })
    frees.grow_to(kinds.size, 0)
    frees[kind] += Int(is_free)
    allocated += Int(not is_free)
    live += if is_free { -1 } else { 1 }
    max_live = max(max_live, live)
  }

  (@labels, @classes, @kinds) = (labels.keys(), classes.keys(), kinds.keys())
  for guest in @guests {
    @largest_block = max(@largest_block, trace.request_of(guest).size)
  }

  @max_free_slots = List.filled(@classes.size, 0)
  for at, kind in @kinds {
    for class in [kind.class, kind.padded_class] {
      @max_free_slots[class] = min(@max_free_slots[class] + frees[at], max_live)
    }
  }
}

// Where a block's accesses go. `shift` is for `probes.each_offset`.
type Route { zone: u16, shift: u8, is_guest: Bool }

fn route_blocks(trace: Trace, line_size: LineSize, zones: [Zone]) -> List<Route> {
  var routes = List<Route>()
  for at, zone in zones {
    for block in zone.first..zone.end {
      shift = min(trace.request_of(u32(block)).alignment, line_size).trailing_zeros()
      routes.push(Route { zone: u16(at), shift: u8(shift), is_guest: false })
    }

    for guest in zone.guests { routes[guest].is_guest = true }
  }

  routes
}

// Returns the probes for each zone, or none if there would be too many.
fn make_probes(
  trace: Trace,
  chunks: [Chunk],
  line_size: LineSize,
  zones: [Zone],
  routes: [Route],
) -> List<Probes>? {
  var made = List.filled(zones.size, List<Probe>())
  var allowance = max_probes_per_access * max(chunks.sum(chunk => chunk.packed.size), 1 << 16)
  each_access(chunks, access => {
    allowance -= 1 + access.size / line_size
    if allowance < 0 { return }

    (route, action) = (routes[access.block], access.action)
    zone = zones[route.zone]
    block = u32(access.block - zone.first + zone.guests.size)
    last = access.offset + access.size - 1
    probes.each_offset(access.offset, last, route.shift, line_size, offset => {
      made[route.zone].push(Probe { block, offset: u32(offset), action })
      if route.is_guest and offset + line_size > trace.request_of(access.block).size {
        for later in route.zone + 1..zones.size {
          guest = zones[later].guests.find(access.block) else break
          made[later].push(Probe { block: u32(guest), offset: u32(offset), action })
        }
      }
    })
  })

  if allowance < 0 { return none }
  made.map(part => Probes.of(part))
}
