// Measures the plans that the search tries. Each answer is that of a layout and a full replay.
//
// No line is in two pools, or is counted by two zones, so a plan's changes are the sum of theirs.
// A plan differs from the last in a fix or two, and most of its parts have been measured before.
import parallel
import ./heap { Fix, LineSize }
import ./line_table
import ./pools { Pools }
import ./quick_replay
import ./replay { full_replay }
import ./traces { LabelId, Trace }
import ./zone_layout { Extent, Setting }
import ./zones { Zone }

pub data Outcome { changes: Int, heap_size: Int }

// Lays the trace out with the fixes, and replays all of it. This is what a Meter has to agree with.
pub fn measure(trace: Trace, line_size: LineSize, fixes: [Fix]) -> Outcome {
  claim result.changes == full_replay(trace, heap.lay_out(trace, line_size, fixes))
  claim result.heap_size == heap.lay_out(trace, line_size, fixes).heap_size

  layout = heap.lay_out(trace, line_size, fixes)
  Outcome { changes: quick_replay.count_changes(trace, layout), heap_size: layout.heap_size }
}

pub type Meter {
  pub readonly trace: read Trace,
  pub readonly line_size: LineSize,
  movable: List<LabelId> = [],  // the labels that the zones and the pools were made for
  zones: List<Zone> = [],       // empty if the trace can't be divided
  pools: Pools = Pools.new(),
  extents: Map<Setting, Extent?> = Map(),  // none for a zone that's too large to replay
  changes: Map<Setting, Int> = Map(),      // by `replay_setting`
  whole_plans: Map<List<Fix>, Outcome> = Map(),
}

pub fn Meter.new(trace: Trace, line_size: LineSize) -> Meter { Meter { trace, line_size } }

// Starts again if the plans fix any label for the first time.
fn Meter.prepare(edit self, plans: [List<Fix>]) {
  var labels = Set.of(@movable)
  for fixes in plans {
    for fix in fixes { labels.add(fix.label) }
  }

  if labels.size == @movable.size { return }
  (trace, line_size, movable) = (@trace, @line_size, labels.keys())
  (@zones, @extents, @changes) = ([], Map(), Map())
  (divided, pools) = parallel.both_complete(
    () => zones.divide(trace, line_size, movable),
    () => Pools.measure(trace, line_size, movable),
  )

  (@movable, @zones, @pools) = (movable, divided else [], pools)
}

// A plan that's been laid out up to some zone.
type Progress {
  fixes: List<Fix>,
  size: Int = 0,
  seam: List<zone_layout.SeamBlock> = [],
  settings: List<Setting> = [],
  is_too_large: Bool = false,
}

// Returns each plan's outcome, or none for one whose heap is larger than `max_size`.
pub fn Meter.measure(edit self, plans: [List<Fix>], max_size: Int) -> List<Outcome?> {
  claim result.size == plans.size

  @prepare(plans)
  var progress = plans.map(fixes => Progress { fixes, is_too_large: @zones.is_empty() })
  for zone in 0..@zones.size { @add_zone(zone, edit progress, max_size) }

  var unknown = Set<Setting>(), whole = Set<List<Fix>>()
  for edit plan in progress {
    if plan.is_too_large {
      sorted = plan.fixes.sorted_by(fix => fix.label)
      if not @whole_plans.has(sorted) { whole.add(sorted) }
      continue
    }

    plan.size = @pools.heap_size(plan.fixes, plan.size)
    if plan.size <= max_size {
      unknown.extend(plan.settings.filter(key => not @changes.has(key)))
    }
  }

  settings = unknown.keys()
  for at, changes in parallel.map(settings, setting => @replay_zone(setting)) {
    @changes[settings[at]] = changes
  }

  whole_plans = whole.keys()
  for at, outcome in parallel.map(whole_plans, fixes => measure(@trace, @line_size, fixes)) {
    @whole_plans[whole_plans[at]] = outcome
  }

  progress.map(plan => @outcome(plan, max_size))
}

fn Meter.outcome(self, plan: Progress, max_size: Int) -> Outcome? {
  if plan.is_too_large {
    outcome = @whole_plans[plan.fixes.sorted_by(fix => fix.label)]
    return if outcome.heap_size <= max_size { outcome } else { none }
  }

  if plan.size > max_size { return none }
  Outcome {
    changes: @pools.changes(plan.fixes) + plan.settings.sum(key => @changes[key]),
    heap_size: plan.size,
  }
}

// Extends each plan by one zone. The last zone's layout is costly, and shows whether the plan can
// fit, so that one is replayed right away.
fn Meter.add_zone(edit self, position: Int, edit progress: [Progress], max_size: Int) {
  zone = @zones[position]
  settings = progress.map(plan => Setting {
    zone: position,
    start: plan.size % zone.period,
    seam: plan.seam,
    treatments: zone_layout.treatments(zone, plan.fixes),
  })

  // Each new setting, and the most room that any plan has left for it.
  var unknown = Map<Setting, Int>()
  for at, plan in progress {
    if plan.is_too_large or @extents.has(settings[at]) { continue }
    edit room = unknown.get_or_insert(settings[at], -1)
    room = max(room, max_size - @pools.heap_size(plan.fixes, plan.size))
  }

  jobs = unknown.entry_list()
  results = parallel.map(jobs, job => {
    layout = zone_layout.lay_out(zone, @line_size, job.key, @max_address()) else return none
    is_needed = zone.is_last
      and layout.extent.size <= job.value
      and not @changes.has(@replay_setting(job.key))
    (layout.extent, if is_needed { layout.count_changes(zone, @line_size) } else { none })
  })

  for at, job in jobs {
    @extents[job.key] = results[at].map(result => copy result.0)
    if results[at] is some((_, some(changes))) { @changes[@replay_setting(job.key)] = changes }
  }

  for at, edit plan in progress {
    if plan.is_too_large { continue }
    extent = @extents[settings[at]] else {
      plan.is_too_large = true
      continue
    }

    plan.size += extent.size
    plan.seam = extent.seam
    plan.settings.push(@replay_setting(settings[at]))
  }
}

// A block that's aligned to more than a line skips whole lines, so which bytes share a line only
// depends on where in its line the zone starts.
fn Meter.replay_setting(self, setting: Setting) -> Setting {
  Setting { ..setting, start: setting.start % @line_size }
}

fn Meter.max_address(self) -> u32 {
  u32(min(line_table.max_listed_lines(@trace) * @line_size, 1 << 31))
}

fn Meter.replay_zone(self, setting: Setting) -> Int {
  zone = @zones[setting.zone]
  layout = zone_layout.lay_out(zone, @line_size, setting, u32.max_value())
    else panic("a zone that starts earlier doesn't end later")
  layout.count_changes(zone, @line_size)
}
