// Which probes a zone should have, and why the routes give it those.
part of zones

// A zone's blocks.
pub spec data Members { guests: List<BlockId>, first: Int, end: Int, tenants: Map<BlockId, u32> }

pub spec fn Zone.members(self) -> Members {
  Members { guests: @guests, first: @first, end: @end, tenants: @tenants }
}

pub spec fn Members.owns(self, block: Int) -> Bool { @first <= block < @end }

pub spec fn Members.has_whole(self, block: BlockId) -> Bool { @owns(block) or @tenants.has(block) }

pub spec fn Members.number_of(self, block: BlockId) -> Int? {
  if @owns(block) { return block - @first + @guests.size }
  if @tenants.get(block) is some(number) { Int(number) } else { @guests.find(block) }
}

pub spec fn tail_of(size: Int, line_size: LineSize) -> Int {
  opaque

  max(size - size % line_size - line_size, 0)
}

pub spec fn shift_of(block: Int, trace: Trace, line_size: LineSize) -> Shift {
  opaque

  claim result <= 12

  if not 0 <= block < trace.blocks.size { return 0 }
  min(heap.request_at(trace, block).alignment, line_size).trailing_zeros()
}

pub spec fn Members.probes_of(self, access: Access, trace: Trace, line_size: LineSize) -> [Probe] {
  number = @number_of(access.block) else return []
  size = traces.size_of(access.block, trace.blocks, trace.requests) else 0
  var first = access.offset, last = access.offset + access.size - 1
  if not @has_whole(access.block) {
    (first, last) = (max(first - tail_of(size, line_size), 0), last - tail_of(size, line_size))
    if last < 0 { return [] }
  }

  shift = shift_of(access.block, trace, line_size)
  probes.spread(
    number,
    probes.aligned(first, shift),
    probes.aligned(last, shift),
    line_size,
    access.action.bits,
  )
}

pub spec fn Members.probes_in(self, all: [Access], trace: Trace, line_size: LineSize) -> [Probe] {
  all.flat_map(access => @probes_of(access, trace, line_size))
}

pub spec fn Zone.has_its_probes(self, trace: Trace, line_size: LineSize) -> Bool {
  probes.all_in(@probes) == @members().probes_in(accesses_in(trace.chunks), trace, line_size)
}

spec fn are_made(
  made: [List<Probes>],
  zones: [Zone],
  all: [Access],
  trace: Trace,
  line_size: LineSize,
) -> Bool {
  made.size == zones.size and every at, zone in zones {
    probes.all_in(made[at]) == zone.members().probes_in(all, trace, line_size)
  }
}

spec fn are_built(
  builders: [Builder],
  zones: [Zone],
  all: [Access],
  trace: Trace,
  line_size: LineSize,
) -> Bool {
  builders.size == zones.size and every at, zone in zones {
    builders[at].all() == zone.members().probes_in(all, trace, line_size)
  }
}

// The zones before `end` have been given the access's probes.
spec fn are_added(
  before: [Builder],
  after: [Builder],
  zones: [Zone],
  end: Int,
  access: Access,
  trace: Trace,
  line_size: LineSize,
) -> Bool {
  before.size == zones.size and after.size == zones.size and every at, zone in zones {
    after[at].all()
      == if at < end {
        before[at].all() + zone.members().probes_of(access, trace, line_size)
      } else {
        before[at].all()
      }
  }
}

spec fn own_route(block: Int, zone: u8, trace: Trace, line_size: LineSize) -> Route {
  Route { zone, first_zone: zone, last_zone: zone, shift: u8(shift_of(block, trace, line_size)) }
}

spec fn Route.passes(self, zone: Int) -> Bool { @first_zone <= zone <= @last_zone }

spec fn Route.widens(self, was: Route) -> Bool {
  @zone == was.zone
    and @shift == was.shift
    and @first_zone <= was.first_zone
    and @last_zone >= was.last_zone
}

// Each block's route leads to the zone that owns it.
spec fn are_own_routes(routes: [Route], zones: [Zone], trace: Trace, line_size: LineSize) -> Bool {
  (every block, route in routes {
    route.passes(route.zone)
      and route.zone < zones.size
      and zones[route.zone].members().owns(block)
      and route.shift == shift_of(block, trace, line_size)
  })
    and every at, zone in zones {
      zone.guests.size <= zone.first
        and zone.end <= routes.size
        and every block in zone.first..zone.end { routes[block].zone == at }
    }
}

// It also passes each zone that it's a guest or a tenant of.
spec fn reach_visitors(routes: [Route], zones: [Zone]) -> Bool {
  every at, zone in zones {
    every block: BlockId {
      if zone.guests.has(block) or zone.tenants.has(block) {
        routes.get(block) is some(route) and route.passes(at)
      }
    }
  }
}

spec fn are_routes(routes: [Route], zones: [Zone], trace: Trace, line_size: LineSize) -> Bool {
  opaque

  are_own_routes(routes, zones, trace, line_size) and reach_visitors(routes, zones)
}

proof fn routes_find_the_members(
  routes: [Route],
  zones: [Zone],
  trace: Trace,
  line_size: LineSize,
  block: BlockId,
) {
  require are_routes(routes, zones, trace, line_size) and block < routes.size

  spec route = routes[block]
  claim route.passes(route.zone)
    and route.zone < zones.size
    and route.shift == shift_of(block, trace, line_size)
  claim zones[route.zone].guests.size <= zones[route.zone].first
  claim every at, zone in zones {
    zone.members().owns(block) == (at == route.zone)
      and (route.passes(at) or zone.members().number_of(block) is none)
  }
}
