// Measures the plans that the search tries. Each answer is that of a layout and a full replay,
// which is proved of `Meter.confirm`, and only tested of `Meter.measure`.
//
// No line is in two pools, or is counted by two zones, so a plan's changes are the sum of theirs.
// A plan differs from the last in a fix or two, and most of its parts have been measured before.
// With real addresses, those parts make up the new heap, and the unmoved blocks are one more.
import parallel
import ./confirming
import ./heap { Fix, LineSize }
import ./line_table
import ./movable { Movable, Remedies }
import ./pools { Pools }
import ./quick_replay
import ./replay { full_replay }
import ./tenancies { Tenancies }
import ./traces { LabelId, Trace }
import ./unmoved { Unmoved }
import ./zone_layout { Extent, Replayed, Setting }
import ./zones { Division, Zone }

pub data Outcome { changes: Int, heap_size: Int }

pub spec fn Outcome.is_of(self, trace: Trace, layout: heap.Layout) -> Bool {
  @changes == full_replay(trace, layout) and @heap_size == layout.heap_size
}

// Lays the trace out with the fixes, and replays all of it. This is what a Meter has to agree with.
pub fn measure(trace: Trace, line_size: LineSize, fixes: [Fix]) -> Outcome {
  claim result.is_of(trace, heap.lay_out(trace, line_size, fixes))

  layout = heap.lay_out(trace, line_size, fixes)
  Outcome { changes: quick_replay.count_changes(trace, layout), heap_size: layout.heap_size }
}

pub type Meter {
  pub readonly trace: read Trace,
  pub readonly line_size: LineSize,
  movable: Movable,        // the labels that the zones and the pools were made for
  zones: List<Zone> = [],  // empty if the trace can't be divided
  tenancies: Tenancies = Tenancies.new([]),
  pools: Pools = Pools.new(),
  unmoved: Unmoved? = none,
  parts: Map<Setting, Part?> = Map(),        // none for a zone that's too large to replay
  replays: Map<Setting, Replayed?> = Map(),  // by `replay_setting`, with none until one is needed
  whole_plans: Map<List<Fix>, Outcome> = Map(),
}
  // Nothing that it remembers of a zone's replay is ever stale.
  claim every zone in @zones { zone.has_its_probes(@trace, @line_size) }
  claim every _, known in @replays {
    if known is some(replayed) { replayed.is_true(@zones, @line_size) }
  }
  claim every method {
    identical(@trace, old @trace) and @line_size == old @line_size
  }

// A zone as it's laid out with some setting. `replay` is a position in the Meter's `replays`.
type Part { extent: Extent, replay: Int }

pub fn Meter.new(trace: Trace, line_size: LineSize) -> Meter {
  Meter { trace, line_size, movable: Movable.new(trace, []) }
}

// Starts again if the plans fix any label for the first time.
fn Meter.prepare(edit self, plans: [List<Fix>]) {
  var added = Set<LabelId>()
  for fixes in plans {
    for fix in fixes {
      if not @movable.has(fix.label) { added.add(fix.label) }
    }
  }

  if added.is_empty() { return }
  (trace, line_size) = (@trace, @line_size)
  movable = Movable.new(trace, @movable.labels + added.keys())
  (@movable, @zones, @parts, @replays) = (movable, [], Map(), Map())

  // Every plan will get a full replay, and measuring the pools would visit each line of a buffer.
  if not zones.suits_probes(trace, line_size) { return }

  ((divided, pools), unmoved) = parallel.both_complete(
    () => parallel.both_complete(
      () => zones.divide(trace, line_size, movable),
      () => Pools.measure(trace, line_size, movable.labels),
    ),
    () => if trace.has_real_addresses { Unmoved.new(trace, line_size, movable) } else { none },
  )

  (@pools, @tenancies, @unmoved) = (pools, Tenancies.new([]), unmoved)
  if trace.has_real_addresses and @unmoved is none { return }
  Division { zones: found, classes } = take divided else return
  (@zones, @tenancies) = (found, Tenancies.new(classes))
}

// A plan that's been laid out up to some zone.
type Progress {
  fixes: List<Fix>,
  remedies: Remedies,
  tenancies: List<Int>,
  unmoved: Outcome = Outcome { changes: 0, heap_size: 0 },
  size: Int = 0,
  seam: List<zone_layout.SeamBlock> = [],
  replays: List<Int> = [],  // by zone
  is_too_large: Bool = false,
}

// Returns each plan's outcome, or none for one whose heap is larger than `max_size`.
pub fn Meter.measure(edit self, plans: [List<Fix>], max_size: Int) -> List<Outcome?> {
  claim result.size == plans.size

  progress = @follow(plans, max_size)
  var whole = Set<List<Fix>>()
  for plan in progress {
    if not plan.is_too_large { continue }
    sorted = plan.fixes.sorted_by(fix => fix.label)
    if not @whole_plans.has(sorted) { whole.add(sorted) }
  }

  whole_plans = whole.keys()
  for at, outcome in parallel.map(whole_plans, fixes => measure(@trace, @line_size, fixes)) {
    @whole_plans[whole_plans[at]] = outcome
  }

  progress.map(plan => @outcome(plan, max_size))
}

// Like `Meter.measure`, but it also takes a plain layout of each plan, and its answers are proved.
pub fn Meter.confirm(edit self, plans: [List<Fix>]) -> List<Outcome> {
  claim result.size == plans.size
  claim every at, fixes in plans {
    result[at].is_of(@trace, heap.lay_out(@trace, @line_size, fixes))
  }

  progress = @follow(plans, Int.max_value())
  parallel.filled_by(plans.size, at => @confirm_plan(plans[at], progress[at]))
}

fn Meter.confirm_plan(self, fixes: [Fix], plan: Progress) -> Outcome {
  claim result.is_of(@trace, heap.lay_out(@trace, @line_size, fixes))

  layout = heap.lay_out(@trace, @line_size, fixes)
  changes = @add_up_zones(layout, plan) else quick_replay.count_changes(@trace, layout)
  Outcome { changes, heap_size: layout.heap_size }
}

fn Meter.add_up_zones(self, layout: heap.Layout, plan: Progress) -> Int? {
  proved require layout.is_sound_for(@trace) and layout.line_size == @line_size
  claim if result is some(changes) { changes == full_replay(@trace, layout) }

  if plan.is_too_large or @trace.has_real_addresses { return none }
  confirming.add_up(@trace, layout, @zones, plan.replays.map(at => copy @replay(at)))
}

fn Meter.replay(self, position: Int) -> read Replayed {
  @replays.value_at(position) else panic("the zones of a plan that fits have been replayed")
}

// Lays each plan out zone by zone, and replays the zones that are new, if the plan fits.
fn Meter.follow(edit self, plans: [List<Fix>], max_size: Int) -> List<Progress> {
  claim result.size == plans.size

  @prepare(plans)
  var progress = plans.map(fixes => {
    remedies = @movable.remedies(fixes)
    Progress {
      fixes,
      tenancies: @tenancies.of_plan(@zones, remedies),
      remedies,
      is_too_large: @zones.is_empty(),
    }
  })

  if edit @unmoved is some(unmoved) {
    for at, outcome in unmoved.measure(plans) { progress[at].unmoved = outcome }
  }

  for zone in 0..@zones.size { @add_zone(zone, edit progress, max_size) }

  var unknown = Set<Int>()
  for edit plan in progress {
    if plan.is_too_large { continue }
    plan.size = @heap_size(plan)
    if plan.size <= max_size {
      unknown.extend(plan.replays.filter(at => @replays.value_at(at) is none))
    }
  }

  for replayed in parallel.map(unknown.keys(), at => @replay_zone(@replays.key_at(at))) {
    @replays[replayed.setting] = replayed
  }

  progress
}

// Returns the size of the heap, if the shared pool ends where the plan has got to.
fn Meter.heap_size(self, plan: Progress) -> Int {
  plan.unmoved.heap_size + @pools.heap_size(plan.fixes, plan.size)
}

fn Meter.outcome(self, plan: Progress, max_size: Int) -> Outcome? {
  if plan.is_too_large {
    outcome = @whole_plans[plan.fixes.sorted_by(fix => fix.label)]
    return if outcome.heap_size <= max_size { outcome } else { none }
  }

  if plan.size > max_size { return none }
  Outcome {
    changes: plan.unmoved.changes
      + @pools.changes(plan.fixes)
      + plan.replays.sum(at => @replay(at).changes),
    heap_size: plan.size,
  }
}

// Extends each plan by one zone.
fn Meter.add_zone(edit self, position: Int, edit progress: [Progress], max_size: Int) {
  (zone, known) = (@zones[position], @parts.size)

  // Each plan's position in `parts`, and for each new part, the most room that any plan has left
  // for it. That only matters in the last zone.
  var chosen = List.filled(progress.size, 0), rooms = List<Int>()
  for at, plan in progress {
    if plan.is_too_large { continue }
    setting = Setting {
      zone: position,
      start: plan.size % zone.period,
      seam: plan.seam,
      treatments: zone_layout.treatments(zone, plan.remedies),
      tenancies: @tenancies.in_zone(plan.tenancies, position, plan.seam),
    }

    chosen[at] = @parts.position_or_insert(setting, none)
    rooms.grow_to(@parts.size - known, -1)
    if chosen[at] < known or not zone.is_last { continue }
    edit room = rooms[chosen[at] - known]
    room = max(room, max_size - @heap_size(plan))
  }

  results =
    parallel.filled_by(rooms.size, at => @lay_out_zone(@parts.key_at(known + at), rooms[at]))
  for at, result in take results {
    (extent, replayed) = take result else continue
    key = @replay_setting(@parts.key_at(known + at))
    replay = @replays.position_or_insert(key, none)
    if replayed is not none { @replays.value_at(replay) = replayed }
    @parts.value_at(known + at) = Part { extent, replay }
  }

  for at, edit plan in progress {
    if plan.is_too_large { continue }
    part = @parts.value_at(chosen[at]) else {
      plan.is_too_large = true
      continue
    }

    plan.size += part.extent.size
    plan.seam = part.extent.seam
    plan.replays.push(part.replay)
  }
}

// The last zone's layout is costly, and shows whether the plan can fit, so that one is replayed
// right away if it takes no more than the `room` that's left.
fn Meter.lay_out_zone(self, setting: Setting, room: Int) -> (Extent, Replayed?)? {
  claim if result is some((_, some(replayed))) { replayed.is_true(@zones, @line_size) }

  zone = @zones[setting.zone]
  (tenants, max_address) = (@tenancies.tenants(setting.tenancies), @max_address())
  layout = try zone_layout.lay_out(zone, @line_size, setting, tenants, max_address)
  if not zone.is_last or layout.extent.size > room or @has_replayed(setting) {
    return (layout.extent, none)
  }

  changes = layout.count_changes(zone, @line_size)
  (layout.extent, Replayed { setting, tenants, max_address, changes })
}

fn Meter.has_replayed(self, setting: Setting) -> Bool {
  @replays.get(@replay_setting(setting)) is some(some(_))
}

// A block that's aligned to more than a line skips whole lines, so which bytes share a line only
// depends on where in its line the zone starts.
fn Meter.replay_setting(self, setting: Setting) -> Setting {
  Setting { ..setting, start: setting.start % @line_size }
}

fn Meter.max_address(self) -> u32 {
  u32(min(line_table.max_listed_lines(@trace) * @line_size, 1 << 31))
}

fn Meter.replay_zone(self, setting: Setting) -> Replayed {
  claim result.is_true(@zones, @line_size)

  zone = @zones[setting.zone]
  (tenants, max_address) = (@tenancies.tenants(setting.tenancies), u32.max_value())
  layout = zone_layout.lay_out(zone, @line_size, setting, tenants, max_address)
    else panic("a zone that starts earlier doesn't end later")
  Replayed { setting, tenants, max_address, changes: layout.count_changes(zone, @line_size) }
}
