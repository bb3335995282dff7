// Numbers the labels that plans may move, so that finding a label's remedy takes no search. With
// hundreds of labels, a search for each would take far longer than a plan's replay.
import ./heap { Fix, Remedy }
import ./traces { LabelId, Trace }

// A label's position among the movable ones plus 1, or 0 if no plan moves it.
pub type LabelNumber = u32

// `numbers` has an item for each of the trace's labels.
pub type Movable { pub readonly labels: List<LabelId>, numbers: Frozen<List<LabelNumber>> }

pub fn Movable.new(trace: Trace, take labels: List<LabelId>) -> Movable {
  var numbers = List.filled(trace.labels.size, u32(0))
  for position, label in labels { numbers[label] = u32(position + 1) }
  Movable { labels, numbers: Frozen.of(numbers) }
}

pub inline fn Movable.number_of(self, label: LabelId) -> LabelNumber { @numbers[label] }

// Returns how many numbers there are, counting 0.
pub fn Movable.number_count(self) -> Int { @labels.size + 1 }

pub inline fn Movable.has(self, label: LabelId) -> Bool { @number_of(label) != 0 }

// One plan's fixes.
pub type Remedies { numbers: Frozen<List<LabelNumber>>, by_number: List<Remedy?> }

pub fn Movable.remedies(self, fixes: [Fix]) -> Remedies {
  var by_number = List<Remedy?>.filled(@number_count(), none)
  for fix in fixes {
    if not @has(fix.label) { panic("a plan only fixes movable labels") }
    by_number[@number_of(fix.label)] = fix.remedy
  }

  Remedies { numbers: @numbers, by_number }
}

pub inline fn Remedies.get(self, label: LabelId) -> Remedy? { @by_number[@numbers[label]] }
