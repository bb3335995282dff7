// Numbers the labels that plans may move, so that finding a label's remedy takes no search. With
// hundreds of labels, a search for each would take far longer than a plan's replay.
import ./heap { Fix, Remedy }
import ./traces { LabelId, Trace }

// `numbers` has an item for each of the trace's labels: its position in `labels` plus 1, or else 0.
pub type Movable { pub readonly labels: List<LabelId>, numbers: Frozen<List<u32>> }

pub fn Movable.new(trace: Trace, take labels: List<LabelId>) -> Movable {
  var numbers = List.filled(trace.labels.size, u32(0))
  for position, label in labels { numbers[label] = u32(position + 1) }
  Movable { labels, numbers: Frozen.of(numbers) }
}

pub fn Movable.has(self, label: LabelId) -> Bool { @numbers[label] != 0 }

// One plan's fixes.
pub type Remedies { numbers: Frozen<List<u32>>, by_number: List<Remedy?> }

pub fn Movable.remedies(self, fixes: [Fix]) -> Remedies {
  var by_number = List<Remedy?>.filled(@labels.size + 1, none)
  for fix in fixes {
    if not @has(fix.label) { panic("a plan only fixes movable labels") }
    by_number[@numbers[fix.label]] = fix.remedy
  }

  Remedies { numbers: @numbers, by_number }
}

pub inline fn Remedies.get(self, label: LabelId) -> Remedy? { @by_number[@numbers[label]] }
