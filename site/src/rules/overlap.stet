// Whether any two cuts want the same cloth. This judges a finished layout, wherever it came from.
import ./cuts { Spot }
import ./geometry { Edge, Point }
import ./layout { Layout }
import ./silhouette { Silhouette }
import ./squares { Square, are_clear, covers }

// The rule: no two cuts overlap, and nor do their seam allowances.
pub spec fn has_clear_cuts(layout: Layout) -> Bool {
  every later in 0..layout.placed.size {
    every earlier in 0..later {
      are_clear(
        layout.edges(layout.placed[earlier]),
        layout.edges(layout.placed[later]),
        layout.pattern.allowance,
      )
    }
  }
}

// It goes by silhouettes, as the packer does, so it may object to two cuts that are only close.
pub fn has_overlap(layout: Layout) -> Bool {
  claim result or has_clear_cuts(layout)

  allowance = layout.pattern.allowance
  var shadows = List<Shadow>()
  for later, it in layout.placed {
    // Each earlier cut has a shadow, which hides all of it.
    invariant shadows.size == later
    invariant every i, shadow in shadows { shadow.hides(layout.edges(layout.placed[i]), allowance) }

    edges = layout.edges(it)
    shadow = Shadow(edges, it.spot.at, allowance)
    for i, earlier in shadows {
      invariant every done in 0..i {
        are_clear(layout.edges(layout.placed[done]), edges, allowance)
      }

      if earlier.meets(shadow) { return true }
      proof apart_shadows_are_clear(
        earlier,
        shadow,
        layout.edges(layout.placed[i]),
        edges,
        allowance,
      )
    }

    shadows.push(shadow)
  }

  false
}

// A cut's silhouette, where it lies on the cloth.
data Shadow { silhouette: Silhouette, at: Point }

spec fn Shadow.fills(self, across: Int, along: Int) -> Bool {
  @silhouette.fills(across - @at.across, along - @at.along)
}

spec fn Shadow.hides(self, edges: [Edge], allowance: Int) -> Bool {
  opaque
  every square: Square {
    if covers(edges, square.across, square.along) {
      @silhouette.fills_round(square.across - @at.across, square.along - @at.along, allowance)
    }
  }
}

fn Shadow.new(edges: [Edge], at: Point, allowance: Int) -> Shadow {
  claim result.hides(edges, allowance)

  from_spot = edges.map(edge => Edge { from: edge.from.minus(at), to: edge.to.minus(at) })
  silhouette = Silhouette(from_spot, allowance)
  prove every square: Square {
    if covers(edges, square.across, square.along) {
      silhouette.fills_round(square.across - at.across, square.along - at.along, allowance)
    }
  } by {
    covers_when_moved(edges, from_spot, at, square)
  }

  Shadow { silhouette, at }
}

proof fn covers_when_moved(edges: [Edge], moved: [Edge], at: Point, square: Square) {
  require moved.size == edges.size
  require every i, edge in edges {
    moved[i].from.across == edge.from.across - at.across
      and moved[i].from.along == edge.from.along - at.along
      and moved[i].to.across == edge.to.across - at.across
      and moved[i].to.along == edge.to.along - at.along
  }

  require covers(edges, square.across, square.along)
  claim covers(moved, square.across - at.across, square.along - at.along)

  prove every i, edge in edges {
    squares.passes_before(moved[i], square.across - at.across, square.along - at.along + 1)
      == squares.passes_before(edge, square.across, square.along + 1)
  }

  prove every i, edge in edges {
    squares.passes_after(moved[i], square.across - at.across, square.along - at.along)
      == squares.passes_after(edge, square.across, square.along)
  }
}

spec fn Shadow.is_apart_from(self, other: Shadow) -> Bool {
  every square: Square {
    not (@fills(square.across, square.along) and other.fills(square.across, square.along))
  }
}

fn Shadow.meets(self, other: Shadow) -> Bool {
  claim result or @is_apart_from(other)

  @silhouette.meets(other.silhouette, other.at.minus(@at))
}

// If two squares were too close, both shadows would fill one that's between them.
proof fn apart_shadows_are_clear(
  one: Shadow,
  other: Shadow,
  first: [Edge],
  second: [Edge],
  allowance: Int,
) {
  require one.hides(first, allowance)
    and other.hides(second, allowance)
    and one.is_apart_from(other)
  claim are_clear(first, second, allowance)

  prove every a: Square {
    every b: Square {
      if covers(first, a.across, a.along) and covers(second, b.across, b.along) {
        max((a.across - b.across).abs(), (a.along - b.along).abs()) > 2 * allowance
      }
    }
  } by {
    spec between = Square {
      across: max(a.across, b.across) - allowance,
      along: max(a.along, b.along) - allowance,
    }

    prove one.silhouette.fills_round(a.across - one.at.across, a.along - one.at.along, allowance)
    prove other.silhouette.fills_round(
      b.across - other.at.across,
      b.along - other.at.along,
      allowance,
    )
    prove not (one.fills(between.across, between.along)
      and other.fills(between.across, between.along))
  }
}
