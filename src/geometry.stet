// Distances on the bench, in millimeters. The post's center is at the origin, x runs to the right
// and y runs away from the smith.
import vectors

pub type Point = vectors.Vec2<F64>

pub data Segment { from: Point, to: Point }

// Everything within a radius of a segment. If that has no length, it's a disc. If it has a `cut`,
// which is the direction that it runs in, it stops square at `center.to`.
pub data Rod { center: Segment, radius: F64, cut: Point? = none }

// Something that the bar can strike.
pub type Solid =
  // Everything that's at least this far from the post, in a direction whose length is 1.
  | half_plane(direction: Point, distance: F64)
  | rectangle(low: Point, high: Point)
  | rod(Rod)

// A distance, which is 0 or less for an overlap, and where on the segment it's measured from.
pub data Gap { distance: F64, point: Point }

pub fn point(x: F64, y: F64) -> Point { vectors.vec2(x, y) }

pub const post_center = point(0, 0)

// The direction that's so many degrees counterclockwise from the x axis.
pub fn heading(degrees: F64) -> Point {
  point(degrees.to_radians().cos(), degrees.to_radians().sin())
}

pub fn dot_at(place: Point) -> Segment { Segment { from: place, to: place } }

pub fn Segment.length(self) -> F64 { (@to - @from).length() }

// How far its farthest point is from the post.
pub fn Segment.reach(self) -> F64 { max(@from.length(), @to.length()) }

// Turns it round the post by a `heading`.
pub fn Segment.turned(self, rotation: Point) -> Segment {
  Segment { from: @from.rotate(rotation), to: @to.rotate(rotation) }
}

pub fn Segment.nearest_to(self, other: Point) -> Point {
  along = @to - @from
  if along.length_squared() == 0 { return @from }
  @from + along * ((other - @from).dot(along) / along.length_squared()).clamp(0, 1)
}

fn Segment.distance_to(self, other: Point) -> F64 { (@nearest_to(other) - other).length() }

pub fn narrower(a: Gap, b: Gap) -> Gap {
  if b.distance < a.distance { b } else { a }
}

// Two segments are closest at an end of one of them, or else where they cross. Most of a check's
// time goes here, so it compares squares.
pub fn Segment.gap_to_segment(self, other: Segment) -> Gap {
  var place = @from, offset = other.nearest_to(@from) - @from
  for (own, fixed) in [
    (@to, other.nearest_to(@to)),
    (@nearest_to(other.from), other.from),
    (@nearest_to(other.to), other.to),
  ] {
    if (fixed - own).length_squared() < offset.length_squared() {
      (place, offset) = (own, fixed - own)
    }
  }

  gap = Gap { distance: offset.length(), point: place }
  along = other.to - other.from
  (from_side, to_side) = (along.cross(@from - other.from), along.cross(@to - other.from))
  if from_side * to_side >= 0 { return gap }

  // The crossing is measured like the rest, since rounding can invent one for segments in line.
  crossing = @from.mix(@to, from_side / (from_side - to_side))
  narrower(gap, Gap { distance: other.distance_to(crossing), point: crossing })
}

fn corners_of(low: Point, high: Point) -> [Point; 4] {
  [low, point(high.x, low.y), high, point(low.x, high.y)]
}

fn Segment.gap_to_rectangle(self, low: Point, high: Point) -> Gap {
  // Measuring from one end covers a segment that's wholly inside.
  var gap = Gap { distance: (@from.max(low).min(high) - @from).length(), point: @from }
  corners = corners_of(low, high)
  for index, corner in corners {
    gap = narrower(gap, @gap_to_segment(Segment { from: corner, to: corners[(index + 1) % 4] }))
  }

  gap
}

fn Segment.gap_to_rod(self, rod: Rod) -> Gap {
  gap = @gap_to_segment(rod.center)

  // If it's nearest to the round end that's been cut off, what's left is nearest at the cut.
  if rod.face() is some(face) and rod.is_past_cut(gap.point) { return @gap_to_segment(face) }
  Gap { ..gap, distance: gap.distance - rod.radius }
}

pub fn Segment.gap_to(self, solid: Solid) -> Gap {
  match solid {
    :half_plane(direction, distance) => narrower(
      Gap { distance: distance - @from.dot(direction), point: @from },
      Gap { distance: distance - @to.dot(direction), point: @to },
    )
    :rectangle(low, high) => @gap_to_rectangle(low, high)
    :rod(rod) => @gap_to_rod(rod)
  }
}

pub fn Rod.turned(self, rotation: Point) -> Rod {
  Rod { ..self, center: @center.turned(rotation), cut: @cut.map(ahead => ahead.rotate(rotation)) }
}

// The cut, from corner to corner.
pub fn Rod.face(self) -> Segment? {
  across = (try @cut).perpendicular() * @radius
  Segment { from: @center.to - across, to: @center.to + across }
}

// A place that's level with the cut counts, even if rounding has put it just short.
fn Rod.is_past_cut(self, place: Point) -> Bool {
  @cut is some(ahead) and (place - @center.to).dot(ahead) > -1e-7
}

// The gap is measured from the rod's surface, and its point is on the center line.
pub fn Rod.gap_to(self, solid: Solid) -> Gap {
  gap = @center.gap_to(solid)
  if @face() is some(face) and @is_past_cut(gap.point) {
    return Gap { ..gap, distance: face.gap_to(solid).distance }
  }

  Gap { ..gap, distance: gap.distance - @radius }
}

// None of it is farther from the post than this.
pub fn Rod.reach(self) -> F64 { @center.reach() + @radius }

// None of it is farther from the post than this.
pub fn Solid.reach(self) -> F64 {
  match self {
    :half_plane(_, _) => F64.infinity()
    :rectangle(low, high) => low.abs().max(high.abs()).length()
    :rod(rod) => rod.reach()
  }
}

// Its sharp corners, and the centers of its round ones.
pub fn Solid.corners(self) -> List<Point> {
  match self {
    :half_plane(_, _) => []
    :rectangle(low, high) => corners_of(low, high)
    :rod(rod) if rod.face() is some(face) => [rod.center.from, face.from, face.to]
    :rod(rod) => [rod.center.from, rod.center.to]
  }
}
