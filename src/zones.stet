// Divides the shared pool into zones that can be laid out and replayed separately.
//
// A zone is a run of blocks, in the order of their allocation. It needs to know where those before
// it ended, and which of their blocks are on that last line, which is called the seam. The changes
// on a seam are counted by the zone that comes after it.
//
// The last zone has the blocks that come and go. Only a few before it are freed, and vacancies.stet
// finds the tenants of their slots. A tenant takes no room in its own zone, and is replayed by the
// zone that counts its slot's lines.
//
// With real addresses, the shared pool only has the blocks that are padded.
part proofs/zones

import parallel
import ./accesses { Access, Chunk, accesses_in }
import ./arenas { Arenas }
import ./heap { LineSize }
import ./hot_loops { Shift }
import ./movable { Movable }
import ./probes { Builder, Probe, Probes }
import ./shapes { Shape }
import ./traces { BlockId, LabelId, Trace }
import ./vacancies

const chunks_per_part = 6

// If accesses span more lines than this on average, the plain replay takes far less memory.
const max_extra_probes = 3

// That average is taken over at least this many accesses, since a short trace has memory to spare.
const min_accesses_per_part = 1 << 16

// Traffic is estimated from about this many accesses.
const sample_size = 1 << 13

// Each zone costs a little for every plan, so past this many, only busy ones are split off. No
// more than this many can be busy, so a zone's position fits in a byte.
const max_idle_zones = 48

// Each block that's freed before the last zone costs a little for every plan. So a trace may have
// a few, and one more for each so many accesses, up to a limit.
const few_early_frees = 16
const accesses_per_early_free = 1 << 15
const max_early_frees = 256

// The possible tenants of a few may be repeated in other zones until that adds this many times the
// trace. Where there are more, the zones gain less, so it may only add as much again.
const max_tenant_traffic = 4

// A replay leaves out `unused` of a slot's bytes.
pub data SlotClass { shape: Shape, unused: Int }

// Blocks that every plan treats alike. `label` is a position in the zone's `labels`, or none if no
// plan moves them. The classes are positions in its `classes`.
pub data Kind { label: Int?, class: Int, padded_class: Int }

// The allocations and frees, in order. A step is its block's kind, above a bit that means "free".
pub data Events { blocks: List<u32> = [], steps: List<u32> = [] }

// A zone numbers its blocks from 0. The guests come first, then its own, and then the tenants.
pub data Zone {
  guests: List<BlockId>,  // the earlier blocks that some plan could put on its first line
  first: Int,
  end: Int,
  is_last: Bool,
  is_busy: Bool,
  keeps_unfixed: Bool,  // whether a block is in the pool if its label has no fix

  // The other zones' blocks that some plan could put in a slot on its lines, and their numbers. One
  // that's also a guest only uses this number.
  tenants: Map<BlockId, u32> = Map(),
  labels: List<LabelId> = [],  // those of its own blocks that a plan may move
  classes: List<SlotClass> = [],
  kinds: List<Kind> = [],
  events: Events = Events {},
  max_slots: List<Int> = [],    // by class, under any plan
  period: Int,                  // Moving the zone by a multiple of this changes nothing in it.
  largest_block: Int = 0,       // No block or guest's tail has more bytes in a replay.
  tail_starts: List<Int> = [],  // by guest
  probes: List<Probes> = [],
}

pub fn Zone.owns(self, block: BlockId) -> Bool { @first <= block < @end }

pub fn Zone.may_hold(self, block: BlockId) -> Bool { @owns(block) or @guests.has(block) }

pub fn Zone.own_number(self, block: BlockId) -> u32 { u32(block - @first + @guests.size) }

pub fn Zone.block_count(self) -> Int { @guests.size + @end - @first + @tenants.size }

pub data Division { zones: List<Zone>, classes: List<vacancies.Class> }

// Returns the zones for plans that only fix the `movable` labels, or none if the trace uses too
// much of a block.
pub fn divide(trace: Trace, line_size: LineSize, movable: Movable) -> Division? {
  proved require suits_probes(trace, line_size)
  claim if result is some(found) {
    every zone in found.zones { zone.has_its_probes(trace, line_size) }
  }

  reserved = arenas.find(trace, line_size)
  if trace.requests.any(request => request.size - reserved.unused_bytes(request.size) >= 1 << 30) {
    return none
  }

  var division = choose_division(trace, line_size, movable)
  for edit zone in division.zones { zone.add_tenants(trace, division.classes, reserved) }

  // The last zone's events take one core a while, so the others make the probes meanwhile.
  bare = take division.zones
  var zones = copy bare
  (_, made) = parallel.both_complete(
    () => zones.parallel_each(
      (_, edit zone) => zone.add_events(trace, line_size, movable, reserved)
    ),
    () => make_all_probes(trace, line_size, bare),
  )

  for at, parts in take made { zones[at].probes = parts }

  Division { zones, classes: take division.classes }
}

// Probes can't stand for too many threads, or for accesses that are too large.
pub fn suits_probes(trace: Trace, line_size: LineSize) -> Bool {
  trace.threads.size <= probes.max_threads and not spans_too_many_lines(trace, line_size)
}

fn spans_too_many_lines(trace: Trace, line_size: LineSize) -> Bool {
  shift = line_size.trailing_zeros()
  extra = parallel.map(trace.chunks, chunk => extra_lines(chunk, shift))
  parts = trace.chunks.size.ceil_div(chunks_per_part)
  extra.sum() > max_extra_probes * max(trace.access_count, min_accesses_per_part * parts)
}

simd fn extra_lines(chunk: Chunk, shift: Shift) -> i128 {
  // This is quicker, since it has no branch.
  if chunk.large.is_empty() { return chunk.packed.sum(packed => packed.size() >> shift) }
  chunk.packed.sum(packed => i128(chunk.unpack(packed).size >> shift))
}

// Returns each zone's probes.
fn make_all_probes(trace: Trace, line_size: LineSize, zones: [Zone]) -> List<List<Probes>> {
  claim are_made(result, zones, accesses_in(trace.chunks), trace, line_size)

  (routes, chunks) = (route_blocks(trace, line_size, zones), trace.chunks[..])
  parts = parallel.filled_by(chunks.size.ceil_div(chunks_per_part), at => {
    make_probes(
      trace,
      chunks[at * chunks_per_part..min((at + 1) * chunks_per_part, chunks.size)],
      line_size,
      zones,
      routes,
    )
  })

  var made = List.filled(zones.size, List<Probes>())
  for at, part in take parts {
    spec done = min(at * chunks_per_part, chunks.size)

    invariant are_made(made, zones, accesses_in(chunks[..done]), trace, line_size)

    spec end = min(done + chunks_per_part, chunks.size)
    prove accesses_in(chunks[..end]) == accesses_in(chunks[..done]) + accesses_in(chunks[done..end])
    push_each(edit made, take part)
  }

  made
}

fn push_each(edit lists: [List<Probes>], take added: List<Probes>) {
  require added.size == lists.size
  claim every at, list in lists { list == (old lists)[at] + [added[at]] }

  for done, one in take added { lists[done].push(one) }
}

// A place before `block` where a zone could begin. `repeated` is the traffic of its guests.
type Cut { block: Int, guests: List<BlockId>, repeated: Int }

// A sample of the accesses to each block, and to its last line, which is all that it brings as a
// guest.
type Traffic { total: Int, by_block: List<u32>, at_ends: List<u32> }

fn sample_traffic(trace: Trace, line_size: LineSize) -> Traffic {
  sample = trace.sample_accesses(sample_size)
  var by_block = List.filled(trace.blocks.size, u32(0)), at_ends = copy by_block
  for access in sample {
    by_block[access.block] += 1
    is_at_end = access.offset + access.size + line_size > trace.request_of(access.block).size
    at_ends[access.block] += u32(is_at_end)
  }

  Traffic { total: sample.size, by_block, at_ends }
}

// No more of the traffic than this leaves a zone idle.
fn Traffic.light(self) -> Int { @total / max_idle_zones }

// Any division would give the same answers. The last zone begins as late as is worthwhile, unless
// that would repeat too many tenants.
fn choose_division(trace: Trace, line_size: LineSize, movable: Movable) -> Division {
  var (traffic, freed) = (sample_traffic(trace, line_size), trace.freed_blocks())
  if trace.has_real_addresses { freed.retain(block => movable.has(trace.label_of(block))) }

  for last_zone in reverse last_zone_starts(trace, movable, traffic, freed) {
    early = freed.filter(block => block < last_zone)
    classes = vacancies.find(trace, line_size, movable, early, last_zone)
    zones = choose_zones(trace, line_size, movable, traffic, last_zone, classes)
    repeated = classes.sum(class => {
      sampled = class.possible_tenants.sum(block => Int(traffic.by_block[block]))
      cost = class.possible_tenants.size + sampled * trace.access_count / max(traffic.total, 1)
      cost * zones.count(zone => zone.may_host(class))
    })

    times = if early.size <= few_early_frees { max_tenant_traffic } else { 1 }
    if repeated <= times * max(trace.access_count, min_accesses_per_part) {
      return Division { zones, classes }
    }
  }

  panic("a last zone that has every freed block needs no tenants")
}

// The last zone can always begin at the oldest block that's freed. It's worth beginning at a later
// one if the blocks between are busy, or include the last of a movable label's.
fn last_zone_starts(
  trace: Trace,
  movable: Movable,
  traffic: Traffic,
  freed: [BlockId],
) -> List<Int> {
  var last_blocks = List.filled(trace.labels.size, -1)
  for id, block in trace.blocks { last_blocks[trace.requests[block.request].label] = id }

  limit = min(few_early_frees + trace.access_count / accesses_per_early_free, max_early_frees)
  var is_freed = List.filled(trace.blocks.size, false), bounds = List<Int>()
  for block in freed { is_freed[block] = true }
  for block in 0..=trace.blocks.size {
    if bounds.size > limit { break }
    if block == trace.blocks.size or is_freed[block] { bounds.push(block) }
  }

  var starts: List<Int> = [bounds[0]]
  for at in 1..bounds.size {
    (from, to) = (bounds[at - 1], bounds[at])
    ends_a_label = movable.labels.any(label => from <= last_blocks[label] < to)
    if ends_a_label or traffic.by_block[from..to].sum() > traffic.light() { starts.push(to) }
  }

  starts
}

fn choose_zones(
  trace: Trace,
  line_size: LineSize,
  movable: Movable,
  traffic: Traffic,
  last_zone: Int,
  classes: [vacancies.Class],
) -> List<Zone> {
  tenants =
    Set.of(classes.flat_map(class => class.possible_tenants.filter(block => block < last_zone)))
  cuts = possible_cuts(trace, line_size, movable, last_zone, classes).map(block => {
    guests = possible_guests(trace, line_size, movable, tenants, block)
    Cut { block, repeated: guests.sum(guest => traffic.at_ends[guest]), guests }
  })

  // A cut's guests are replayed on both sides of it. If they're busy, it has to end a busy zone,
  // with no better cut close behind.
  light = traffic.light()
  var zones = List<Zone>(), first = 0, guests = List<BlockId>(), repeated = 0
  for at, cut in cuts {
    // The last zone reuses its own blocks' slots, so it mustn't have a host.
    is_optional = cut.block < last_zone or classes.is_empty()
    if cut.block == first or (is_optional and cut.block == trace.blocks.size) { continue }
    own = traffic.by_block[first..cut.block].sum()
    if is_optional and zones.size >= max_idle_zones and own <= light { continue }
    if is_optional and cut.repeated > light {
      has_better = cuts[at + 1..].any(later => {
        later.repeated < cut.repeated and traffic.by_block[cut.block..later.block].sum() <= light
      })

      if has_better or 4 * own < cut.repeated or repeated + cut.repeated > traffic.total {
        continue
      }
    }

    repeated += cut.repeated
    zones.push(Zone {
      guests,
      first,
      end: cut.block,
      is_last: false,
      is_busy: own > light,
      keeps_unfixed: not trace.has_real_addresses,
      period: line_size,
    })

    (first, guests) = (cut.block, cut.guests)
  }

  zones.push(Zone {
    guests,
    first,
    end: trace.blocks.size,
    is_last: true,
    is_busy: true,
    keeps_unfixed: not trace.has_real_addresses,
    period: line_size,
  })

  zones
}

// Few movable labels should share a zone, or be its guests. So the cuts are where such a label's
// blocks begin, and a line after they end. The same goes for a slot that the last zone may use,
// since its tenants change with that zone's labels.
fn possible_cuts(
  trace: Trace,
  line_size: LineSize,
  movable: Movable,
  last_zone: Int,
  classes: [vacancies.Class],
) -> List<Int> {
  var spans = Map<LabelId, (Int, Int)>()
  for block in 0..last_zone {
    label = trace.label_of(u32(block))
    if movable.has(label) { spans.get_or_insert(label, (block, block)).1 = block + 1 }
  }

  hosts = classes
    .filter(class => class.possible_tenants.any(tenant => tenant >= last_zone))
    .flat_map(class => class.possible_hosts.map(host => (Int(host), Int(host) + 1)))

  var cuts: List<Int> = [last_zone]
  for (start, end) in spans.values() + hosts {
    var cut = end, unmoved_bytes = 0
    while cut < last_zone and unmoved_bytes < line_size {
      request = trace.request_of(u32(cut))
      if movable.has(request.label) { break }
      (cut, unmoved_bytes) = (cut + 1, unmoved_bytes + request.size)
    }

    cuts.extend([start, cut])
  }

  cuts.sort()
  cuts.dedup()
  cuts
}

// Returns the blocks that could be on the last line before `cut`. A block can't if a line's worth
// of later blocks are sure to be in the shared pool with it: those of its own label, and those that
// never move, unless they may be `tenants`.
fn possible_guests(
  trace: Trace,
  line_size: LineSize,
  movable: Movable,
  tenants: Set<BlockId>,
  cut: Int,
) -> List<BlockId> {
  // Padded blocks leave no seam.
  if trace.has_real_addresses { return [] }

  var guests = List<BlockId>(), unmoved_bytes = 0, label_bytes = List.filled(trace.labels.size, 0)
  for block in reverse 0..cut {
    if unmoved_bytes >= line_size { break }
    request = trace.request_of(u32(block))
    if unmoved_bytes + label_bytes[request.label] < line_size { guests.push(u32(block)) }
    if tenants.has(u32(block)) { continue }
    if movable.has(request.label) {
      label_bytes[request.label] += max(request.size, 1)
    } else {
      unmoved_bytes += max(request.size, 1)
    }
  }

  guests.reversed()
}

fn Zone.add_events(
  edit self,
  trace: Trace,
  line_size: LineSize,
  movable: Movable,
  reserved: Arenas,
) {
  var labels = Map<LabelId, Int>(), classes = Map<SlotClass, Int>(), kinds = Map<Kind, Int>()
  var kind_of_request = List<u32?>.filled(trace.requests.size, none)
  var allocations = List<Int>(), live = 0, max_live = 0, allocated = @first

  // A free before the last zone is left to the tenants, and none matters after the last allocation.
  for event in trace.heap_events[@first..] {
    if allocated == @end { break }
    (:allocate(block) | :free(block)) = event
    is_free = event is :free(_)
    if block < @first or (is_free and not @is_last) { continue }

    edit known_kind = kind_of_request[trace.blocks[block].request]
    kind = known_kind else {
      request = trace.request_of(block)
      (shape, unused) = (shapes.unfixed(request), reserved.unused_bytes(request.size))
      class = SlotClass { shape, unused }
      padded = SlotClass { shape: shape.padded(line_size), unused }
      new_kind = Kind {
        label: if movable.has(request.label) {
          labels.get_or_insert(request.label, labels.size)
        } else {
          none
        },
        class: classes.get_or_insert(class, classes.size),
        padded_class: classes.get_or_insert(padded, classes.size),
      }

      @period = max(@period, request.alignment)
      @largest_block = max(@largest_block, shape.size - unused)
      u32(kinds.get_or_insert(new_kind, kinds.size))
    }

    known_kind = kind
    @events.blocks.push(@own_number(block))
    @events.steps.push(2 * kind + u32(is_free))
    allocations.grow_to(kinds.size, 0)
    allocations[kind] += Int(not is_free)
    allocated += Int(not is_free)
    live += if is_free { -1 } else { 1 }
    max_live = max(max_live, live)
  }

  (@labels, @classes, @kinds) = (labels.keys(), classes.keys(), kinds.keys())
  @tail_starts = @guests.map(guest => tail_start(trace, guest, line_size))
  @largest_block = max(@largest_block, 2 * line_size)

  @max_slots = List.filled(@classes.size, 0)
  for at, kind in @kinds {
    for class in [kind.class, kind.padded_class] {
      @max_slots[class] = min(@max_slots[class] + allocations[at], max_live)
    }
  }
}

fn Zone.may_host(self, class: vacancies.Class) -> Bool {
  class.possible_hosts.any(host => @may_hold(host))
}

fn Zone.add_tenants(edit self, trace: Trace, classes: [vacancies.Class], reserved: Arenas) {
  for class in classes {
    if not @may_host(class) { continue }
    for block in class.possible_tenants {
      if @owns(block) or @tenants.has(block) { continue }
      size = trace.request_of(block).size
      @largest_block = max(@largest_block, size - reserved.unused_bytes(size))
      @tenants[block] = u32(@block_count())
    }
  }
}

// A guest only brings its tail, which has all of its bytes that can be on its last line. Its
// offsets and its address are those of the tail.
pub fn tail_start(trace: Trace, block: BlockId, line_size: LineSize) -> Int {
  claim block < trace.blocks.size
    and result == tail_of(heap.request_at(trace, block).size, line_size)

  max((trace.request_of(block).size & ~(line_size - 1)) - line_size, 0)
}

// Where a block's accesses go: to its `zone`, and to any of `first_zone..=last_zone` that it's a
// guest or a tenant of. It and the lines are aligned to `1 << shift` bytes.
type Route { zone: u8, first_zone: u8, last_zone: u8, shift: u8 where it <= 12 }

fn route_blocks(trace: Trace, line_size: LineSize, zones: [Zone]) -> List<Route> {
  claim are_routes(result, zones, trace, line_size)

  var routes = List<Route>()
  for at, zone in zones {
    invariant are_own_routes(routes, zones[..at], trace, line_size)

    add_routes(edit routes, zone, u8(at), trace, line_size)
  }

  for at, zone in zones {
    invariant are_own_routes(routes, zones, trace, line_size)
      and reach_visitors(routes, zones[..at])

    widen_routes(edit routes, zone.guests + zone.tenants.keys(), u8(at))
  }

  routes
}

fn widen_routes(edit routes: [Route], blocks: [BlockId], zone: u8) {
  claim every block in blocks { block < routes.size and routes[block].passes(zone) }
  claim every block, was in old routes { routes[block].widens(was) }

  for block in blocks {
    edit route = routes[block]
    (route.first_zone, route.last_zone) = (min(route.first_zone, zone), max(route.last_zone, zone))
  }
}

fn add_routes(
  edit routes: List<Route>,
  zone: Zone,
  position: u8,
  trace: Trace,
  line_size: LineSize,
) {
  require routes.size == zone.first and zone.guests.size <= zone.first <= zone.end
  claim routes.size == zone.end and (old routes).is_prefix_of(routes)
  claim every block in zone.first..zone.end {
    routes[block] == own_route(block, position, trace, line_size)
  }

  for block in zone.first..zone.end {
    invariant every done in zone.first..block {
      routes[done] == own_route(done, position, trace, line_size)
    }

    shift = min(trace.request_of(u32(block)).alignment, line_size).trailing_zeros()
    routes.push(Route {
      zone: position,
      first_zone: position,
      last_zone: position,
      shift: u8(shift),
    })
  }
}

// Returns the probes for each zone.
simd fn make_probes(
  trace: Trace,
  chunks: [Chunk],
  line_size: LineSize,
  zones: [Zone],
  routes: [Route],
) -> List<Probes> {
  proved require are_routes(routes, zones, trace, line_size)
  claim result.size == zones.size and every at, zone in zones {
    result[at].all() == zone.members().probes_in(accesses_in(chunks), trace, line_size)
  }

  count = chunks.sum(chunk => chunk.packed.size)
  var builders = zones.map(zone => Builder.new(if zone.is_busy { count } else { 0 }))
  renumbering = zones.map(zone => zone.renumbering())
  spec var done = accesses_in(chunks[..0])
  for number, chunk in chunks {
    invariant done == accesses_in(chunks[..number])
      and are_built(builders, zones, done, trace, line_size)

    for at, packed in chunk.packed {
      invariant done == accesses_in(chunks[..number]) + chunk.accesses()[..at]
      invariant are_built(builders, zones, done, trace, line_size)

      chunk.packed.prefetch(at + accesses.prefetch_distance)
      access = chunk.unpack(packed)
      add_probes(edit builders, access, trace, line_size, zones, routes, renumbering)
      spec done += [access]
    }
  }

  builders.map(builder => builder.finish())
}

// Adding this to one of a zone's own blocks gives its number there.
fn Zone.renumbering(self) -> u32 { u32.wrap(@guests.size -% @first) }

inline fn add_probes(
  edit builders: [Builder],
  access: Access,
  trace: Trace,
  line_size: LineSize,
  zones: [Zone],
  routes: [Route],
  renumbering: [u32],
) {
  proved require are_routes(routes, zones, trace, line_size) and builders.size == zones.size
  proved require renumbering == zones.map(zone => zone.renumbering())
  claim are_added(old builders, builders, zones, zones.size, access, trace, line_size)

  route = routes[access.block]
  proof routes_find_the_members(routes, zones, trace, line_size, access.block)
  (block, action) = (access.block +% renumbering[route.zone], access.action)
  prove zones[route.zone].members().number_of(access.block) == Int(block)
  last = access.offset + access.size - 1
  offset = probes.align(access.offset, route.shift)
  if (offset == probes.align(last, route.shift)) & (route.first_zone == route.last_zone) {
    builders[route.zone].add(block, u32(offset), action)
    return
  }

  for at in Int(route.first_zone)..Int(route.last_zone) + 1 {
    invariant are_added(old builders, builders, zones, at, access, trace, line_size)

    whole = if at == route.zone { block } else { zones[at].tenants.get(access.block) }
    if whole is some(number) {
      builders[at].add_range(number, access.offset, last, route.shift, line_size, action)
      continue
    }

    guest = zones[at].guests.find(access.block) else continue
    tail = tail_start(trace, access.block, line_size)
    if last >= tail {
      builders[at].add_range(
        u32(guest),
        max(access.offset - tail, 0),
        last - tail,
        route.shift,
        line_size,
        action,
      )
    }
  }
}
