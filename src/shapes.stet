// The size and alignment of a block's slot, as the zones and their tenants see it. heap.stet works
// these out for itself, since its plain layout is what the zones are checked against.
import ./heap { LineSize }
import ./traces { Alignment, Request }

pub data Shape { size: Int, alignment: Alignment }

// A block of no bytes still takes one.
pub fn unfixed(request: Request) -> Shape {
  Shape { size: max(request.size, 1), alignment: request.alignment }
}

pub fn Shape.padded(self, line_size: LineSize) -> Shape {
  Shape { size: @size.round_up(line_size), alignment: max(@alignment, line_size) }
}
