// The iron of one straight or one round bend, and its distance from other things.
import ./curve { Curve, Line, Motion }
import ./geometry { Gap, Point, Rod, Solid, narrower, point }

// Everything that's within `half_width` to either side of a curve. Both of its ends are square.
pub data Strip { center: Curve, half_width: F64 }

pub fn Strip.moved(self, motion: Motion) -> Strip {
  Strip { ..self, center: @center.moved(motion) }
}

pub fn Strip.beyond(self, length: F64) -> Strip { Strip { ..self, center: @center.beyond(length) } }

// A rod that holds all of it, and is quicker to measure.
pub fn Strip.bound(self) -> Rod {
  Rod { center: @center.chord(), radius: @half_width + @center.bulge() }
}

fn Strip.face(self, middle: Point, across: Point) -> Curve {
  :line(Line { from: middle - across * @half_width, ahead: across, length: 2 * @half_width })
}

fn Strip.faces(self) -> [Curve; 2] {
  ends = @center.chord()
  match @center {
    :line(line) => [
      @face(ends.from, line.ahead.perpendicular()),
      @face(ends.to, line.ahead.perpendicular()),
    ]
    :arc(arc) => [@face(ends.from, arc.from), @face(ends.to, arc.to)]
  }
}

fn Strip.edges(self) -> [Curve; 4] {
  faces = @faces()
  [faces[0], faces[1], @center.shifted(@half_width), @center.shifted(-@half_width)]
}

// It's 0 inside.
fn Strip.distance_to(self, place: Point) -> F64 {
  if @center.distance_beside(place) is some(beside) { return max(beside - @half_width, 0) }
  faces = @faces()
  min(faces[0].distance_to(place), faces[1].distance_to(place))
}

// The gap is 0 for an overlap, and then its point is in both.
pub fn Strip.gap_to_strip(self, other: Strip) -> Gap {
  // Measuring from one place in each covers a strip that's wholly inside the other.
  (own, fixed) = (@center.chord().from, other.center.chord().from)
  var gap = narrower(
    Gap { distance: other.distance_to(own), point: own },
    Gap { distance: @distance_to(fixed), point: fixed },
  )
  other_edges = other.edges()
  for edge in @edges() {
    for other_edge in other_edges { gap = narrower(gap, edge.gap_to(other_edge)) }
  }

  gap
}

// The gap is 0 or less for an overlap, and then its point is in the strip.
pub fn Strip.gap_to(self, solid: Solid) -> Gap {
  match solid {
    :half_plane(direction, distance) => narrower(
      @center.shifted(@half_width).gap_to_half_plane(direction, distance),
      @center.shifted(-@half_width).gap_to_half_plane(direction, distance),
    )
    :rectangle(low, high) => {
      middle = Line {
        from: point(low.x, (low.y + high.y) / 2),
        ahead: point(1, 0),
        length: high.x - low.x,
      }

      @gap_to_strip(Strip { center: :line(middle), half_width: (high.y - low.y) / 2 })
    }
    :rod(disc) => {
      if disc.center.from != disc.center.to { panic("the only rods on a bench are discs") }
      place = disc.center.from
      Gap { distance: @distance_to(place) - disc.radius, point: @center.nearest_to(place) }
    }
  }
}

// These two are quick while the gap is wide, and then give only the least that it could be.
// Otherwise they're exact, and their point is on the center line.
pub fn Strip.least_gap_to(self, solid: Solid) -> Gap {
  bound = @bound()
  rough = bound.gap_to(solid)
  if rough.distance > bound.radius / 4 { rough } else { @centered(@gap_to(solid)) }
}

pub fn Strip.least_gap_to_strip(self, other: Strip) -> Gap {
  (own, fixed) = (@bound(), other.bound())
  rough = own.gap_to(:rod(fixed))
  if rough.distance > (own.radius + fixed.radius) / 4 {
    rough
  } else {
    @centered(@gap_to_strip(other))
  }
}

fn Strip.centered(self, gap: Gap) -> Gap { Gap { ..gap, point: @center.nearest_to(gap.point) } }
