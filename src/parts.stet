// Measures a plan by adding up the parts of its heap.
//
// No line is in two pools, or is counted by two zones, so a plan's changes are the sum of theirs.
// A plan differs from the last in a fix or two, and most of its parts have been measured before.
// With real addresses, those parts make up the new heap, and the unmoved blocks are one more.
import parallel
import ./confirming
import ./heap { Fix, Layout, LineSize }
import ./line_table
import ./measuring { Outcome }
import ./movable { Movable, Remedies }
import ./pools { Pools }
import ./replay { full_replay }
import ./tenancies { Tenancies }
import ./traces { Trace }
import ./unmoved { Unmoved }
import ./zone_layout { Extent, Replayed, Setting }
import ./zones { Division, Zone }

pub type Parts {
  pub readonly trace: read Trace,
  pub readonly line_size: LineSize,
  movable: Movable,
  pub readonly zones: List<Zone>,
  tenancies: Tenancies,
  pools: Pools,
  unmoved: Unmoved?,                         // with real addresses
  layouts: Map<Setting, LaidOut?> = Map(),   // none for a zone that's too large to replay
  replays: Map<Setting, Replayed?> = Map(),  // by `replay_setting`, with none until one is needed
}
  // Nothing that it remembers of a zone's replay is ever stale.
  claim every zone in @zones { zone.has_its_probes(@trace, @line_size) }
  claim every _, known in @replays {
    if known is some(replayed) { replayed.is_true(@zones, @line_size) }
  }
  claim every method {
    identical(@trace, old @trace) and @line_size == old @line_size
  }

// A zone as it's laid out with some setting. `replay` is a position in `replays`.
type LaidOut { extent: Extent, replay: Int }

// What the parts can say of one plan.
pub type Answer =
  | added_up(Outcome, replays: List<Int>)  // with a position in `replays` for each zone
  | over_budget
  | needs_full_replay

// Prepares for plans that only fix the `movable` labels, or returns none if the trace can't be
// divided into parts.
pub fn Parts.new(trace: Trace, line_size: LineSize, movable: Movable) -> Parts? {
  from trace
  claim if result is some(made) { identical(made.trace, trace) and made.line_size == line_size }

  if not zones.suits_probes(trace, line_size) { return none }

  ((divided, pools), unmoved) = parallel.both_complete(
    () => parallel.both_complete(
      () => zones.divide(trace, line_size, movable),
      () => Pools.measure(trace, line_size, movable.labels),
    ),
    () => if trace.has_real_addresses { Unmoved.new(trace, line_size, movable) } else { none },
  )

  if trace.has_real_addresses and unmoved is none { return none }
  Division { zones: found, classes } = take divided else return none
  Parts {
    trace,
    line_size,
    movable,
    zones: found,
    tenancies: Tenancies.new(classes),
    pools,
    unmoved,
  }
}

// A plan that's been laid out up to some zone.
type Progress {
  fixes: List<Fix>,
  remedies: Remedies,
  tenancies: List<Int>,
  unmoved: Outcome = Outcome { changes: 0, heap_size: 0 },
  size: Int = 0,
  seam: List<zone_layout.SeamBlock> = [],
  replays: List<Int> = [],          // by zone
  needs_full_replay: Bool = false,  // once it makes a zone too large to replay
}

// Lays each plan out zone by zone, and replays the zones that are new, if its heap is no larger
// than `max_size`.
pub fn Parts.measure(edit self, plans: [List<Fix>], max_size: Int) -> List<Answer> {
  claim result.size == plans.size

  var progress = plans.map(fixes => {
    remedies = @movable.remedies(fixes)
    Progress { fixes, tenancies: @tenancies.of_plan(@zones, remedies), remedies }
  })

  if edit @unmoved is some(unmoved) {
    for at, outcome in unmoved.measure(plans) { progress[at].unmoved = outcome }
  }

  for zone in 0..@zones.size { @add_zone(zone, edit progress, max_size) }

  var unknown = Set<Int>()
  for edit plan in progress {
    if plan.needs_full_replay { continue }
    plan.size = @heap_size(plan)
    if plan.size <= max_size {
      unknown.extend(plan.replays.filter(at => @replays.value_at(at) is none))
    }
  }

  for replayed in parallel.map(unknown.keys(), at => @replay_zone(@replays.key_at(at))) {
    @replays[replayed.setting] = replayed
  }

  var answers = List<Answer>()
  for plan in take progress { answers.push(@answer(plan, max_size)) }
  answers
}

// Returns the size of the heap, if the shared pool ends where the plan has got to.
fn Parts.heap_size(self, plan: Progress) -> Int {
  plan.unmoved.heap_size + @pools.heap_size(plan.fixes, plan.size)
}

fn Parts.answer(self, take plan: Progress, max_size: Int) -> Answer {
  if plan.needs_full_replay { return :needs_full_replay }
  if plan.size > max_size { return :over_budget }

  changes =
    plan.unmoved.changes + @pools.changes(plan.fixes) + plan.replays.sum(at => @replay(at).changes)
  :added_up(Outcome { changes, heap_size: plan.size }, take plan.replays)
}

// Returns a full replay's count, if the zones' replays behind the answer make up just this layout.
pub fn Parts.confirm(self, answer: Answer, layout: Layout) -> Int? {
  proved require layout.is_sound_for(@trace) and layout.line_size == @line_size
  claim if result is some(changes) { changes == full_replay(@trace, layout) }

  :added_up(_, replays) = answer else return none
  if @trace.has_real_addresses { return none }
  confirming.add_up(@trace, layout, @zones, replays.map(at => copy @replay(at)))
}

fn Parts.replay(self, position: Int) -> read Replayed {
  @replays.value_at(position) else panic("the zones of a plan that fits have been replayed")
}

// Extends each plan by one zone.
fn Parts.add_zone(edit self, position: Int, edit progress: [Progress], max_size: Int) {
  (zone, known) = (@zones[position], @layouts.size)

  // Each plan's position in `layouts`, and for each new one, the most room that any plan has left
  // for it. That only matters in the last zone.
  var chosen = List.filled(progress.size, 0), rooms = List<Int>()
  for at, plan in progress {
    if plan.needs_full_replay { continue }
    setting = Setting {
      zone: position,
      start: plan.size % zone.period,
      seam: plan.seam,
      treatments: zone_layout.treatments(zone, plan.remedies),
      tenancies: @tenancies.in_zone(plan.tenancies, position, plan.seam),
    }

    chosen[at] = @layouts.position_or_insert(setting, none)
    rooms.grow_to(@layouts.size - known, -1)
    if chosen[at] < known or not zone.is_last { continue }
    edit room = rooms[chosen[at] - known]
    room = max(room, max_size - @heap_size(plan))
  }

  results =
    parallel.filled_by(rooms.size, at => @lay_out_zone(@layouts.key_at(known + at), rooms[at]))
  for at, result in take results {
    (extent, replayed) = take result else continue
    key = @replay_setting(@layouts.key_at(known + at))
    replay = @replays.position_or_insert(key, none)
    if replayed is not none { @replays.value_at(replay) = replayed }
    @layouts.value_at(known + at) = LaidOut { extent, replay }
  }

  for at, edit plan in progress {
    if plan.needs_full_replay { continue }
    laid_out = @layouts.value_at(chosen[at]) else {
      plan.needs_full_replay = true
      continue
    }

    plan.size += laid_out.extent.size
    plan.seam = laid_out.extent.seam
    plan.replays.push(laid_out.replay)
  }
}

// The last zone's layout is costly, and shows whether the plan can fit, so that one is replayed
// right away if it takes no more than the `room` that's left.
fn Parts.lay_out_zone(self, setting: Setting, room: Int) -> (Extent, Replayed?)? {
  claim if result is some((_, some(replayed))) { replayed.is_true(@zones, @line_size) }

  zone = @zones[setting.zone]
  (tenants, max_address) = (@tenancies.tenants(setting.tenancies), @max_address())
  layout = try zone_layout.lay_out(zone, @line_size, setting, tenants, max_address)
  if not zone.is_last or layout.extent.size > room or @has_replayed(setting) {
    return (layout.extent, none)
  }

  changes = layout.count_changes(zone, @line_size)
  (layout.extent, Replayed { setting, tenants, max_address, changes })
}

fn Parts.has_replayed(self, setting: Setting) -> Bool {
  @replays.get(@replay_setting(setting)) is some(some(_))
}

// A block that's aligned to more than a line skips whole lines, so which bytes share a line only
// depends on where in its line the zone starts.
fn Parts.replay_setting(self, setting: Setting) -> Setting {
  Setting { ..setting, start: setting.start % @line_size }
}

fn Parts.max_address(self) -> u32 {
  u32(min(line_table.max_listed_lines(@trace) * @line_size, 1 << 31))
}

fn Parts.replay_zone(self, setting: Setting) -> Replayed {
  claim result.is_true(@zones, @line_size)

  zone = @zones[setting.zone]
  (tenants, max_address) = (@tenancies.tenants(setting.tenancies), u32.max_value())
  layout = zone_layout.lay_out(zone, @line_size, setting, tenants, max_address)
    else panic("a zone that starts earlier doesn't end later")
  Replayed { setting, tenants, max_address, changes: layout.count_changes(zone, @line_size) }
}
