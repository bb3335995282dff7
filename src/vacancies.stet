// Finds who gets the slots that are freed as a program starts, which can depend on the plan.
//
// A block before the last zone that makes a new slot, and is then freed, is that slot's host. Each
// later block that's put there is a tenant. Which blocks those are doesn't depend on any address,
// or on any other class of slot, so each class is followed by itself.
import ./heap { LineSize, Remedy }
import ./movable { Movable, Remedies }
import ./shapes { Shape }
import ./traces { BlockId, LabelId, Request, Trace }

pub data Tenant { block: BlockId, host: BlockId }

// Blocks that a plan puts in a class, or leaves out of it, together. `label` is none if no plan
// moves them.
type Kind { label: LabelId?, fits_unfixed: Bool, fits_padded: Bool }

const unmoved = Kind { label: none, fits_unfixed: true, fits_padded: false }

// `kind` is a position in the class's `kinds`.
type Event { block: BlockId, kind: u32, is_free: Bool }

// The slots of one size and alignment.
pub type Class {
  pub readonly possible_hosts: List<BlockId> = [],
  pub readonly possible_tenants: List<BlockId> = [],
  last_zone: Int,            // that zone's first block
  events: List<Event> = [],  // those that can matter to a host's slot

  // How many blocks of each kind have come before the last zone, since a possible host was freed.
  kinds: Map<Kind, Int> = Map(),
}

// Returns the classes that have a host under some plan for the `movable` labels. `freed` has the
// blocks that are freed, of those before `last_zone`.
pub fn find(
  trace: Trace,
  line_size: LineSize,
  movable: Movable,
  freed: [BlockId],
  last_zone: Int,
) -> List<Class> {
  var positions = Map<Shape, Int>()
  for block in freed {
    for shape, _ in kinds_of(trace, trace.request_of(block), line_size, movable) {
      _ = positions.get_or_insert(shape, positions.size)
    }
  }

  if positions.is_empty() { return [] }

  // For each request, the classes that it can be in, and its kind there.
  var classes = List.filled(positions.size, Class { last_zone })
  places = trace.requests.map(request => {
    kinds_of(trace, request, line_size, movable).filter_map((shape, kind) => {
      class = try positions.get(shape)
      (class, classes[class].kinds.position_or_insert(kind, 0))
    })
  })

  for event in trace.events_to_last_allocation() {
    (:allocate(block) | :free(block)) = event
    for (class, kind) in places[trace.blocks[block].request] {
      classes[class].add(Event { block, kind: u32(kind), is_free: event is :free(_) })
    }
  }

  classes
}

// Returns the shapes that some plan gives a request. At a real address, it has none.
fn kinds_of(
  trace: Trace,
  request: Request,
  line_size: LineSize,
  movable: Movable,
) -> Map<Shape, Kind> {
  unfixed = shapes.unfixed(request)
  if not movable.has(request.label) {
    return if trace.has_real_addresses { Map() } else { Map.of_pairs([(unfixed, unmoved)]) }
  }

  padded = unfixed.padded(line_size)
  if trace.has_real_addresses {
    return Map.of_pairs([
      (padded, Kind { label: request.label, fits_unfixed: false, fits_padded: true }),
    ])
  }

  Map.of([unfixed, padded], shape => {
    (
      shape,
      Kind { label: request.label, fits_unfixed: shape == unfixed, fits_padded: shape == padded },
    )
  })
}

fn Class.add(edit self, event: Event) {
  is_early = event.block < @last_zone
  if is_early and event.is_free {
    @possible_hosts.push(event.block)
    for _, edit count in @kinds { count = 0 }
  } else {
    if @are_all_taken(event.kind) { return }
    if not event.is_free { @possible_tenants.push(event.block) }
    if is_early { @kinds.value_at(event.kind) += 1 }
  }

  @events.push(event)
}

// Returns whether the hosts' slots are all taken for good, in any plan that has this kind here.
fn Class.are_all_taken(self, kind: Int) -> Bool {
  others = if @kinds.key_at(kind) == unmoved { 0 } else { @kinds.get(unmoved) else 0 }
  @kinds.value_at(kind) + others >= @possible_hosts.size
}

// Returns which of its kinds a plan puts in the class. That's all that its tenants depend on.
pub fn Class.members(self, remedies: Remedies) -> List<Bool> {
  @kinds.map((kind, _) => match remedy_for(kind, remedies) {
    none => kind.fits_unfixed
    some(:pad) => kind.fits_padded
    some(:pool) | some(:thread_pools) => false
  })
}

fn remedy_for(kind: Kind, remedies: Remedies) -> Remedy? { remedies.get(try kind.label) }

// Hands out the freed slots as the allocator does, the latest first.
pub fn Class.tenants(self, members: [Bool]) -> List<Tenant> {
  var tenants = List<Tenant>(), hosts = Map<BlockId, BlockId>()

  // A slot that was made in the last zone has no host.
  var free_slots = List<BlockId?>()
  for Event { block, kind, is_free } in @events {
    if not members[kind] { continue }
    if is_free {
      own: BlockId? = if block < @last_zone { block } else { none }
      free_slots.push(hosts.swap_remove(block) else own)
    } else if free_slots.pop() is some(some(host)) {
      hosts[block] = host
      tenants.push(Tenant { block, host })
    }
  }

  tenants
}
