// The proof that an edge comes nearest to a point at one of its ends, or at the foot of the
// perpendicular. So those are the only places that geometry.stet has to try.

// The edge from the origin to (a, b) is within reach of (x, y) at an end, or at the foot.
pub spec fn comes_within(a: Int, b: Int, x: Int, y: Int, reach: Int) -> Bool {
  (progress, whole, aside) = (x * a + y * b, a * a + b * b, a * y - b * x)
  if progress <= 0 { return x * x + y * y <= reach * reach }
  if progress >= whole {
    return (x - a) * (x - a) + (y - b) * (y - b) <= reach * reach
  }

  aside * aside <= reach * reach * whole
}

// No other place on that edge is nearer.
pub proof fn none_is_nearer(a: Int, b: Int, x: Int, y: Int, reach: Int, top: Int, bottom: Int) {
  spec across = x * bottom - a * top
  spec along = y * bottom - b * top
  spec squared = across * across + along * along
  claim if 0 <= top <= bottom and bottom > 0 and squared <= reach * reach * bottom * bottom {
    comes_within(a, b, x, y, reach)
  }

  spec progress = x * a + y * b
  spec whole = a * a + b * b
  spec aside = a * y - b * x
  spec scale = bottom * bottom
  if not (0 <= top <= bottom and bottom > 0 and squared <= reach * reach * scale) { return }
  if progress <= 0 {
    // The point is behind the edge's start.
    start_is_nearest(a, b, x, y, top, bottom)
  } else if progress >= whole {
    // It's past the end, which is the start of the same edge reversed.
    start_is_nearest(-a, -b, x - a, y - b, bottom - top, bottom)
  } else {
    foot_is_nearest(aside, progress * bottom - whole * top, squared, whole, reach * reach, scale)
  }
}

proof fn start_is_nearest(a: Int, b: Int, x: Int, y: Int, top: Int, bottom: Int) {
  require x * a + y * b <= 0 and top >= 0 and bottom > 0

  spec across = x * bottom - a * top
  spec along = y * bottom - b * top
  claim (x * x + y * y) * bottom * bottom <= across * across + along * along
}

// By Pythagoras, a place that's `ahead` of the foot is further than the foot is.
proof fn foot_is_nearest(aside: Int, ahead: Int, squared: Int, whole: Int, limit: Int, scale: Int) {
  require squared * whole == aside * aside * scale + ahead * ahead
  require scale > 0 and whole > 0 and squared <= limit * scale
  claim aside * aside <= limit * whole
}
