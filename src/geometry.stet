// Distances on the bench, in millimeters. The post is at the origin, x runs to the right and y runs
// away from the smith.
import vectors

pub type Point = vectors.Vec2<F64>

pub data Segment { from: Point, to: Point }

// Something that the bar can strike.
pub type Solid =
  // Everything that's at least this far from the post, in a direction whose length is 1.
  | half_plane(direction: Point, distance: F64)
  | rectangle(low: Point, high: Point)
  // Everything within a radius of a segment. If that has no length, it's a disc.
  | rod(Segment, radius: F64)

// A distance, which is 0 or less for an overlap, and where on the segment it's measured from.
pub data Gap { distance: F64, point: Point }

pub fn point(x: F64, y: F64) -> Point { vectors.vec2(x, y) }

pub const post = point(0, 0)

// The direction that's so many degrees counterclockwise from the x axis.
pub fn heading(degrees: F64) -> Point {
  point(degrees.to_radians().cos(), degrees.to_radians().sin())
}

pub fn dot_at(place: Point) -> Segment { Segment { from: place, to: place } }

pub fn Segment.length(self) -> F64 { (@to - @from).length() }

// How far its farthest point is from the post.
pub fn Segment.reach(self) -> F64 { max(@from.length(), @to.length()) }

// Turns it round the post by a `heading`.
pub fn Segment.turned(self, rotation: Point) -> Segment {
  Segment { from: @from.rotate(rotation), to: @to.rotate(rotation) }
}

fn Segment.nearest_to(self, other: Point) -> Point {
  along = @to - @from
  if along.length_squared() == 0 { return @from }
  @from + along * ((other - @from).dot(along) / along.length_squared()).clamp(0, 1)
}

fn Segment.distance_to(self, other: Point) -> F64 { (@nearest_to(other) - other).length() }

fn narrower(a: Gap, b: Gap) -> Gap {
  if b.distance < a.distance { b } else { a }
}

// Two segments are closest at an end of one of them, or else where they cross.
fn Segment.gap_to_segment(self, other: Segment) -> Gap {
  var gap = Gap { distance: other.distance_to(@from), point: @from }
  for place in [@to, @nearest_to(other.from), @nearest_to(other.to)] {
    gap = narrower(gap, Gap { distance: other.distance_to(place), point: place })
  }

  along = other.to - other.from
  (from_side, to_side) = (along.cross(@from - other.from), along.cross(@to - other.from))
  if from_side * to_side >= 0 { return gap }

  // The crossing is measured like the rest, since rounding can invent one for segments in line.
  crossing = @from.mix(@to, from_side / (from_side - to_side))
  narrower(gap, Gap { distance: other.distance_to(crossing), point: crossing })
}

fn Segment.gap_to_rectangle(self, low: Point, high: Point) -> Gap {
  // Measuring from one end covers a segment that's wholly inside.
  var gap = Gap { distance: (@from.max(low).min(high) - @from).length(), point: @from }
  corners = [low, point(high.x, low.y), high, point(low.x, high.y)]
  for index, corner in corners {
    gap = narrower(gap, @gap_to_segment(Segment { from: corner, to: corners[(index + 1) % 4] }))
  }

  gap
}

pub fn Segment.gap_to(self, solid: Solid) -> Gap {
  match solid {
    :half_plane(direction, distance) => narrower(
      Gap { distance: distance - @from.dot(direction), point: @from },
      Gap { distance: distance - @to.dot(direction), point: @to },
    )
    :rectangle(low, high) => @gap_to_rectangle(low, high)
    :rod(center, radius) => {
      gap = @gap_to_segment(center)
      Gap { ..gap, distance: gap.distance - radius }
    }
  }
}

// How far its farthest point is from the post.
pub fn Solid.reach(self) -> F64 {
  match self {
    :half_plane(_, _) => F64.infinity()
    :rectangle(low, high) => low.abs().max(high.abs()).length()
    :rod(center, radius) => center.reach() + radius
  }
}
