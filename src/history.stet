// What the ownership rule says of a whole sequence of actions. The replays' claims are in these
// terms, and none of this is compiled.
import ./ownership { Meaning, is_change, next_meaning }

// A thread's read or write of one place, such as a line.
pub spec data Visit { place: Int, thread: Int, is_write: Bool }

pub spec fn visit_by(action_bits: Int, place: Int) -> Visit {
  Visit { place, thread: action_bits / 2 - 1, is_write: action_bits % 2 == 1 }
}

// One action's visits to the places `first..end`.
pub spec fn visits_by(action_bits: Int, first: Int, end: Int) -> [Visit] {
  range_list(first, end).map(place => visit_by(action_bits, place))
}

pub spec fn holder_after(visits: [Visit], place: Int) -> Meaning {
  last = visits.last() else return :nobody
  held = holder_after(visits[..visits.size - 1], place)
  if last.place == place { next_meaning(held, last.thread, last.is_write) } else { held }
}

// How many of the visits change the ownership of their place.
pub spec fn change_count(visits: [Visit]) -> Int {
  last = visits.last() else return 0
  earlier = visits[..visits.size - 1]
  change_count(earlier)
    + Int(is_change(holder_after(earlier, last.place), last.thread, last.is_write))
}

pub proof fn one_more_visit(earlier: [Visit], last: Visit) {
  spec held = holder_after(earlier, last.place)
  claim change_count(earlier + [last])
    == change_count(earlier) + Int(is_change(held, last.thread, last.is_write))
  claim every place: Int {
    holder_after(earlier + [last], place)
      == if place == last.place {
        next_meaning(held, last.thread, last.is_write)
      } else {
        holder_after(earlier, place)
      }
  }
}

// Only one thread uses the place, or none writes it.
pub spec fn is_calm(visits: [Visit], place: Int) -> Bool {
  opaque

  every a in visits {
    every b in visits {
      if a.place == place and b.place == place and a.is_write { a.thread == b.thread }
    }
  }
}

pub spec fn without_calm(some_visits: [Visit], all: [Visit]) -> [Visit] {
  some_visits.filter(visit => not is_calm(all, visit.place))
}

// A calm place never changes its owner, whichever of its visits are made.
pub proof fn calm_places_never_change(visits: [Visit], all: [Visit], place: Int) {
  require is_calm(all, place) and every visit in visits { all.has(visit) }
  claim every next in all {
    if next.place == place {
      not is_change(holder_after(visits, place), next.thread, next.is_write)
    }
  }

  if visits.size > 0 {
    calm_places_never_change(visits[..visits.size - 1], all, place)
  }
}

pub proof fn calm_visits_dont_count(visits: [Visit], all: [Visit]) {
  require every visit in visits { all.has(visit) }
  claim change_count(without_calm(visits, all)) == change_count(visits)

  if visits.last() is some(last) {
    earlier = visits[..visits.size - 1]
    calm_visits_dont_count(earlier, all)
    if is_calm(all, last.place) {
      calm_places_never_change(earlier, all, last.place)
    } else {
      other_places_are_unaffected(earlier, all, last.place)
    }
  }
}

proof fn other_places_are_unaffected(visits: [Visit], all: [Visit], place: Int) {
  require not is_calm(all, place)
  claim holder_after(without_calm(visits, all), place) == holder_after(visits, place)

  if visits.size > 0 {
    other_places_are_unaffected(visits[..visits.size - 1], all, place)
  }
}

// How many of the visits change the ownership of this place.
pub spec fn changes_at(visits: [Visit], place: Int) -> Int {
  last = visits.last() else return 0
  earlier = visits[..visits.size - 1]
  changes_at(earlier, place) + Int(
    last.place == place and is_change(holder_after(earlier, place), last.thread, last.is_write)
  )
}

pub spec fn changes_between(visits: [Visit], from: Int, to: Int) -> Int {
  range_list(from, to).sum(place => changes_at(visits, place))
}

pub spec fn between(visits: [Visit], from: Int, to: Int) -> [Visit] {
  visits.filter(visit => from <= visit.place < to)
}

pub proof fn places_add_up(visits: [Visit], from: Int, to: Int) {
  claim change_count(between(visits, from, to)) == changes_between(visits, from, to)

  if visits.last() is some(last) {
    earlier = visits[..visits.size - 1]
    places_add_up(earlier, from, to)
    a_visit_changes_one_place(visits, from, to)
    if from <= last.place < to { places_are_independent(earlier, from, to, last.place) }
  }
}

proof fn a_visit_changes_one_place(visits: [Visit], from: Int, to: Int) {
  require visits.size > 0

  spec earlier = visits[..visits.size - 1]
  spec place = visits[visits.size - 1].place

  decreases max(to - from, 0)

  claim changes_between(visits, from, to) - changes_between(earlier, from, to)
    == if from <= place < to { changes_at(visits, place) - changes_at(earlier, place) } else { 0 }

  if from < to { a_visit_changes_one_place(visits, from, to - 1) }
}

proof fn places_are_independent(visits: [Visit], from: Int, to: Int, place: Int) {
  require from <= place < to
  claim holder_after(between(visits, from, to), place) == holder_after(visits, place)

  if visits.size > 0 {
    places_are_independent(visits[..visits.size - 1], from, to, place)
  }
}

// Of one action's visits, it only matters whether any is to the place.
pub proof fn repeating_changes_nothing(
  earlier: [Visit],
  added: [Visit],
  action_bits: Int,
  place: Int,
) {
  require every visit in added { visit == visit_by(action_bits, visit.place) }

  spec once = if added.has(visit_by(action_bits, place)) {
    earlier + [visit_by(action_bits, place)]
  } else {
    earlier
  }

  decreases added.size

  claim holder_after(earlier + added, place) == holder_after(once, place)
  claim changes_at(earlier + added, place) == changes_at(once, place)

  if added.size > 0 {
    repeating_changes_nothing(earlier, added[..added.size - 1], action_bits, place)
  }
}
