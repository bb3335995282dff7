// Measures the blocks that a plan leaves at their real addresses.
//
// What happens on a line only depends on which of its own labels have moved, and not on where they
// went. So the lines are grouped by their labels, and a group is replayed once for each choice.
import parallel
import ./accesses { Access, Chunk, each_access }
import ./coverage { Span }
import ./heap { Fix, Layout, LineSize }
import ./line_table
import ./measuring { Outcome }
import ./movable { LabelNumber, Movable }
import ./probes { Builder, Probes }
import ./squeezing
import ./traces { Trace }
import ./zones

const chunks_per_part = 32
const sample_size = 1 << 13

// Each group costs a little for every plan, so only the busiest sets of labels get their own.
const max_groups = 128

// A replay has two places for each line, and numbers them with a u32.
const max_lines = 1 << 30

// A block's owner is its label's number, so the blocks that no plan moves all have owner 0.
type Owner = LabelNumber

// A set of movable labels. Those past the 63rd share a bit, which only makes their groups larger.
type Owners = u64

inline fn bit_of(owner: Owner) -> Owners { (u64(1) << min(owner, 63)) & ~1 }

// A probe has an owner in place of a block, and a line's number in the group as its offset.
type Group {
  owners: Owners = 0,
  members: List<Owner> = [],  // each owner that has its bit in `owners`
  line_count: Int = 0,
  probes: List<Probes> = [],
}

// Where a line is replayed.
type Place { group: u32, number: u32 }

// Whether each owner has moved.
type Choice = List<Bool>

pub type Unmoved {
  line_size: LineSize,
  movable: Movable,
  spans: List<Span>,
  groups: List<Group>,
  changes: Map<(Int, Choice), Int> = Map(),  // by a group's position, and its members' choice
  outcomes: Map<Choice, Outcome> = Map(),
}

// Prepares for plans that only fix the `movable` labels. Returns none if the trace reaches too many
// lines to list.
pub fn Unmoved.new(trace: Trace, line_size: LineSize, movable: Movable) -> Unmoved? {
  proved require zones.suits_probes(trace, line_size)

  layout = squeezing.squeeze(trace, heap.lay_out(trace, line_size, []))
  if layout.line_count() > min(line_table.max_listed_lines(trace), max_lines) { return none }

  by_block = trace.blocks.map(block => movable.number_of(trace.requests[block.request].label))
  var (groups, places) = group_lines(trace, layout, owners_by_line(trace, layout, by_block))
  parts = parallel.map(trace.chunks.chunks(chunks_per_part).list(), chunks => {
    make_probes(chunks, layout, by_block, places, groups.size)
  })

  for part in take parts {
    for at, made in take part { groups[at].probes.push(made) }
  }

  all_owners = List.filled_by(movable.number_count(), owner => Owner(owner))
  for edit group in groups {
    group.members = all_owners.filter(owner => group.owners & bit_of(owner) != 0)
  }

  all_spans = coverage.spans_of(trace, line_size, List.filled(trace.labels.size, true))
  spans = coverage.joined(all_spans, trace.labels.size)
  Unmoved { line_size, movable, spans, groups }
}

inline fn each_line_of(access: Access, layout: Layout, visit: fn(Int)) {
  (first, end) = layout.lines_of(access)
  for line in first..end { visit(line) }
}

fn owners_by_line(trace: Trace, layout: Layout, by_block: [Owner]) -> List<Owners> {
  var owners = List.filled(layout.line_count(), Owners(0))
  each_access(trace.chunks, access => {
    bit = bit_of(by_block[access.block])
    each_line_of(access, layout, line => owners[line] |= bit)
  })

  owners
}

// Any grouping would give the same answers. The last group has the lines that are left over.
fn group_lines(trace: Trace, layout: Layout, by_line: [Owners]) -> (List<Group>, List<Place>) {
  var traffic = Map<Owners, Int>()
  for access in trace.sample_accesses(sample_size) {
    each_line_of(access, layout, line => traffic.increment(by_line[line]))
  }

  var positions = Map<Owners, Int>()
  for at, entry in traffic.entry_list().sorted_by(entry => -entry.value).first_items(max_groups) {
    positions[entry.key] = at
  }

  var groups = List.filled(positions.size + 1, Group {}), places = List<Place>()
  for owners in by_line {
    at = positions.get(owners) else positions.size
    places.push(Place { group: u32(at), number: u32(groups[at].line_count) })
    groups[at].owners |= owners
    groups[at].line_count += 1
  }

  (groups, places)
}

// Returns the probes for each group.
fn make_probes(
  chunks: [Chunk],
  layout: Layout,
  by_block: [Owner],
  places: [Place],
  group_count: Int,
) -> List<Probes> {
  var builders = List.filled(group_count, Builder.new(0))
  each_access(chunks, access => {
    owner = by_block[access.block]
    each_line_of(access, layout, line => {
      Place { group, number } = places[line]
      builders[group].add(owner, number, access.action)
    })
  })

  builders.map(builder => builder.finish())
}

// Returns the changes among the blocks that each plan leaves, and the bytes of their lines.
pub fn Unmoved.measure(edit self, plans: [List<Fix>]) -> List<Outcome> {
  choices = plans.map(fixes => @choice_of(fixes))
  new_choices = Set.of(choices.filter(choice => not @outcomes.has(choice))).keys()
  keys = new_choices.map(
    choice => List.filled_by(@groups.size, at => (at, @groups[at].share_of(choice)))
  )
  new_keys = Set.of(keys.flatten().filter(key => not @changes.has(key))).keys()
  owner_count = @movable.number_count()
  for at, changes in parallel.map(new_keys, key => @groups[key.0].replay(key.1, owner_count)) {
    @changes[new_keys[at]] = changes
  }

  for at, heap_size in parallel.map(new_choices, choice => @size_of(choice)) {
    @outcomes[new_choices[at]] = Outcome { changes: keys[at].sum(key => @changes[key]), heap_size }
  }

  choices.map(choice => @outcomes[choice])
}

fn Unmoved.choice_of(self, fixes: [Fix]) -> Choice {
  var choice = List.filled(@movable.number_count(), false)
  for fix in fixes { choice[@movable.number_of(fix.label)] = true }
  choice
}

fn Unmoved.size_of(self, choice: Choice) -> Int {
  @line_size
    * coverage.count_lines(@spans.filter(span => not choice[@movable.number_of(span.label)]))
}

fn Group.share_of(self, choice: Choice) -> Choice { @members.map(owner => choice[owner]) }

// The probes of the owners that have moved land before the lines that are counted.
fn Group.replay(self, share: Choice, owner_count: Int) -> Int {
  var addresses = List.filled(owner_count, u32(@line_count))
  for at, owner in @members {
    if share[at] { addresses[owner] = 0 }
  }

  probes.count_changes(@probes, addresses, 1, @line_count, 2 * @line_count)
}
