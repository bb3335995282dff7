// What the ownership rule says of a whole sequence of actions. The replays' claims are in these
// terms, and none of this is compiled.
import ./ownership { Meaning, is_change, next_meaning }

// A thread's read or write of one place, such as a line.
pub spec data Visit { place: Int, thread: Int, is_write: Bool }

pub spec fn visit_by(action_bits: Int, place: Int) -> Visit {
  Visit { place, thread: action_bits / 2 - 1, is_write: action_bits % 2 == 1 }
}

// One action's visits to the places `first..end`.
pub spec fn visits_by(action_bits: Int, first: Int, end: Int) -> [Visit] {
  range_list(first, end).map(place => visit_by(action_bits, place))
}

pub spec fn holder_after(visits: [Visit], place: Int) -> Meaning {
  last = visits.last() else return :nobody
  held = holder_after(visits[..visits.size - 1], place)
  if last.place == place { next_meaning(held, last.thread, last.is_write) } else { held }
}

// How many of the visits change the ownership of their place.
pub spec fn change_count(visits: [Visit]) -> Int {
  last = visits.last() else return 0
  earlier = visits[..visits.size - 1]
  change_count(earlier)
    + Int(is_change(holder_after(earlier, last.place), last.thread, last.is_write))
}

pub proof fn one_more_visit(earlier: [Visit], last: Visit) {
  spec held = holder_after(earlier, last.place)
  claim change_count(earlier + [last])
    == change_count(earlier) + Int(is_change(held, last.thread, last.is_write))
  claim every place: Int {
    holder_after(earlier + [last], place)
      == if place == last.place {
        next_meaning(held, last.thread, last.is_write)
      } else {
        holder_after(earlier, place)
      }
  }
}
