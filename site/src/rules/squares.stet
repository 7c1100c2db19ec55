// What it means for two cuts to be clear of each other. Only claims use this file.
//
// The cloth is ruled into square millimetres, each known by its lowest corner. A *strip* is a row
// of them that runs with the grain.
import ./geometry { Edge }

pub spec data Square { across: Int, along: Int }

// An edge's ends are at whole millimetres, so it either goes right across a strip or stays out.
pub spec fn crosses_strip(edge: Edge, across: Int) -> Bool {
  min(edge.from.across, edge.to.across) <= across < max(edge.from.across, edge.to.across)
}

// Where the edge is this far across, this is positive if it's past `along`, and negative if it's
// short of it.
pub spec fn excess(edge: Edge, across: Int, along: Int) -> Int {
  (edge.from.along - along) * (edge.to.across - across).abs()
    + (edge.to.along - along) * (edge.from.across - across).abs()
}

pub spec fn passes_before(edge: Edge, across: Int, along: Int) -> Bool {
  crosses_strip(edge, across)
    and min(excess(edge, across, along), excess(edge, across + 1, along)) < 0
}

pub spec fn passes_after(edge: Edge, across: Int, along: Int) -> Bool {
  crosses_strip(edge, across)
    and max(excess(edge, across, along), excess(edge, across + 1, along)) > 0
}

pub spec fn passes_through(edge: Edge, across: Int, along: Int) -> Bool {
  passes_before(edge, across, along + 1) and passes_after(edge, across, along)
}

// An edge that crosses a strip counts 1 if it goes one way, and -1 if it goes the other.
pub spec fn crossing(edge: Edge, across: Int) -> Int {
  if not crosses_strip(edge, across) { return 0 }
  if edge.from.across < edge.to.across { 1 } else { -1 }
}

// Only the edges that cross before a square count toward winding round it.
pub spec fn winding(edge: Edge, across: Int, along: Int) -> Int {
  if passes_after(edge, across, along) { 0 } else { crossing(edge, across) }
}

// No edge passes through the square, and the outline doesn't wind round it.
pub spec fn is_outside(edges: [Edge], across: Int, along: Int) -> Bool {
  (every edge in edges { not passes_through(edge, across, along) })
    and edges.sum(edge => winding(edge, across, along)) == 0
}

// A shape covers each square of a strip from its first edge there to its last, but for those in a
// hole or a hollow. That takes in every square that has any of the shape in it.
pub spec fn covers(edges: [Edge], across: Int, along: Int) -> Bool {
  (any edge in edges { passes_before(edge, across, along + 1) })
    and (any edge in edges { passes_after(edge, across, along) })
    and not is_outside(edges, across, along)
}

// A check on `covers` itself: this triangle covers just the squares that have some of it in them.
pub proof fn a_triangle_covers_its_squares(edges: [Edge], size: Int, square: Square) {
  require edges.size == 3 and size > 0
  require edges[0].from.across == 0 and edges[0].from.along == 0
  require edges[1].from.across == size and edges[1].from.along == 0
  require edges[2].from.across == 0 and edges[2].from.along == size
  require edges[0].to == edges[1].from
    and edges[1].to == edges[2].from
    and edges[2].to == edges[0].from
  claim covers(edges, square.across, square.along)
    == (square.across >= 0 and square.along >= 0 and square.across + square.along < size)
}

// Between any square of one shape and any of the other, there's room for both seam allowances.
pub spec fn are_clear(first: [Edge], second: [Edge], allowance: Int) -> Bool {
  every a: Square {
    every b: Square {
      if covers(first, a.across, a.along) and covers(second, b.across, b.along) {
        max((a.across - b.across).abs(), (a.along - b.along).abs()) > 2 * allowance
      }
    }
  }
}

pub proof fn falls_with_distance(edge: Edge, across: Int, near: Int, far: Int) {
  claim if near <= far { excess(edge, across, far) <= excess(edge, across, near) }
}

// Between two places, an edge goes no further than it does at one of them.
pub proof fn is_straight(edge: Edge, start: Int, across: Int, end: Int, along: Int) {
  require min(edge.from.across, edge.to.across) <= start <= across <= end
  require end <= max(edge.from.across, edge.to.across)

  spec (first, last) = (excess(edge, start, along), excess(edge, end, along))
  claim min(first, last) <= excess(edge, across, along) <= max(first, last)

  spec rise = if edge.from.across <= edge.to.across {
    edge.to.along - edge.from.along
  } else {
    edge.from.along - edge.to.along
  }

  prove excess(edge, across, along) == first + rise * (across - start)
  prove last == excess(edge, across, along) + rise * (end - across)
}
