// Keeps the holder of a block's part of a line, while a block that begins elsewhere has its place.
//
// A buffer that's reused from another address displaces many parts in a row, so those of one block
// are kept together, in pages.
import ./hot_loops { Shift }
import ./ownership { Holder }

const page_size = 16

// A line, and where a block begins, from that line's start.
pub type Part = (Int, Int)

pub type Shelf { line_shift: Shift, pages: Map<(Int, Int), [Holder; page_size]> = Map() }

pub fn Shelf.new(line_shift: Shift) -> Shelf {
  claim every part: Part { result.get(part) == Holder.nobody() }

  Shelf { line_shift }
}

// Returns the part's page, and where its block begins from the start of that.
fn Shelf.key_of(self, part: Part) -> (Int, Int) {
  (line, offset) = part
  (line.floor_div(page_size), offset +% (line.floor_mod(page_size) << @line_shift))
}

pub spec fn Shelf.get(self, part: Part) -> Holder {
  opaque

  page = @pages.get(@key_of(part)) else return Holder.nobody()
  page[part.0.floor_mod(page_size)]
}

// Sets a part's holder, and returns the one that it had.
pub fn Shelf.replace(edit self, part: Part, holder: Holder) -> Holder {
  claim result == (old self).get(part)
  claim every other: Part {
    @get(other) == if other == part { holder } else { (old self).get(other) }
  }

  key = @key_of(part)
  if holder == Holder.nobody() and not @pages.has(key) { return holder }
  edit page = @pages.get_or_insert(key, [Holder.nobody(); page_size])
  replace(edit page[part.0.floor_mod(page_size)], holder)
}
