// Lines and arcs, of which a bar that's bent round a real post is made.
import ./geometry { Gap, Point, Segment, heading, narrower, point }

// It keeps its direction, whose length is 1, since a straight may be used up and have no length.
pub data Line { from: Point, ahead: Point, length: F64 }

// It turns by less than half a circle, counterclockwise if `degrees` is positive. `from` and `to`
// are the directions from its center to its ends.
pub data Arc { center: Point, radius: F64, degrees: F64, from: Point, to: Point }

pub type Curve = line(Line) | arc(Arc)

// How a pull moves the free arm. It slides back by the length that's wound, and turns round the
// post.
pub data Motion { slide: Point, rotation: Point }

// That of an arm that leaves the post to the right, and is straight as far as it's wound.
pub fn Motion.new(bend_radius: F64, degrees: F64) -> Motion {
  Motion { slide: point(bend_radius * degrees.abs().to_radians(), 0), rotation: heading(degrees) }
}

pub fn Motion.carry(self, place: Point) -> Point { (place - @slide).rotate(@rotation) }

fn Line.segment(self) -> Segment { Segment { from: @from, to: @from + @ahead * @length } }

pub fn Arc.new(center: Point, radius: F64, from: Point, degrees: F64) -> Arc {
  Arc { center, radius, degrees, from, to: from.rotate(heading(degrees)) }
}

// The arc that sets off from a place in this direction.
pub fn Arc.leaving(start: Point, ahead: Point, radius: F64, degrees: F64) -> Arc {
  inward = if degrees < 0 { -ahead.perpendicular() } else { ahead.perpendicular() }
  Arc.new(start + inward * radius, radius, -inward, degrees)
}

// The direction that it ends up going in.
pub fn Arc.ahead(self) -> Point { @to.perpendicular() * @sense() }

// The place on its circle that's in this direction from the center.
pub fn Arc.at(self, direction: Point) -> Point { @center + direction * @radius }

pub fn Arc.partway(self, share: F64) -> Point { @at(@from.rotate(heading(@degrees * share))) }

pub fn Arc.moved(self, motion: Motion) -> Arc {
  Arc {
    ..self,
    center: motion.carry(@center),
    from: @from.rotate(motion.rotation),
    to: @to.rotate(motion.rotation),
  }
}

pub fn Arc.reversed(self) -> Arc { Arc { ..self, degrees: -@degrees, from: @to, to: @from } }

fn Arc.spans(self, direction: Point) -> Bool {
  @from.cross(direction) * @sense() >= 0
    and direction.cross(@to) * @sense() >= 0
    and direction.dot(@from + @to) > 0
}

fn Arc.sense(self) -> F64 {
  if @degrees < 0 { -1 } else { 1 }
}

// The arc is nearest to a curve at one of its own ends, or in one of these directions from its
// center: toward an end of the curve, square to it, or where they cross.
fn Arc.directions_toward(self, other: Curve) -> [Point; 6] {
  // They cross on a line that's square to `axis`, and `depth` along it from the center.
  (axis, depth) = match other {
    :line(line) =>
      (line.ahead.perpendicular(), (line.from - @center).dot(line.ahead.perpendicular()))
    :arc(arc) => {
      between = arc.center - @center
      apart = between.length()
      if apart == 0 {
        (@from, @radius)
      } else {
        (between / apart, (apart + (@radius - arc.radius) * (@radius + arc.radius) / apart) / 2)
      }
    }
  }

  aside = axis.perpendicular() * max((@radius - depth) * (@radius + depth), 0).sqrt()
  ends = other.chord()
  [ends.from - @center, ends.to - @center, axis, -axis, axis * depth + aside, axis * depth - aside]
}

// From one end to the other.
pub fn Curve.chord(self) -> Segment {
  match self {
    :line(line) => line.segment()
    :arc(arc) => Segment { from: arc.at(arc.from), to: arc.at(arc.to) }
  }
}

pub fn Curve.length(self) -> F64 {
  match self {
    :line(line) => line.length
    :arc(arc) => arc.radius * arc.degrees.abs().to_radians()
  }
}

// What's left of it without this length at its start.
pub fn Curve.beyond(self, length: F64) -> Curve {
  match self {
    :line(line) =>
      :line(Line { ..line, from: line.from + line.ahead * length, length: line.length - length })
    :arc(arc) => {
      degrees = (length / arc.radius).to_degrees() * arc.sense()
      :arc(Arc { ..arc, degrees: arc.degrees - degrees, from: arc.from.rotate(heading(degrees)) })
    }
  }
}

// How far it strays from its chord.
pub fn Curve.bulge(self) -> F64 {
  if self is :arc(arc) { arc.radius * (1 - (arc.from + arc.to).length() / 2) } else { 0 }
}

pub fn Curve.moved(self, motion: Motion) -> Curve {
  match self {
    :line(line) => :line(Line {
      ..line,
      from: motion.carry(line.from),
      ahead: line.ahead.rotate(motion.rotation),
    })
    :arc(arc) => :arc(arc.moved(motion))
  }
}

// The curve that runs beside it at this distance, whose sign chooses the side.
pub fn Curve.shifted(self, distance: F64) -> Curve {
  match self {
    :line(line) => :line(Line { ..line, from: line.from + line.ahead.perpendicular() * distance })
    :arc(arc) => :arc(Arc { ..arc, radius: arc.radius + distance })
  }
}

// How far a place is to one side of it, or none if the place is beyond its ends.
pub fn Curve.distance_beside(self, place: Point) -> F64? {
  match self {
    :line(line) if 0 <= (place - line.from).dot(line.ahead) <= line.length =>
      (place - line.from).cross(line.ahead).abs()
    :arc(arc) if arc.spans(place - arc.center) => ((place - arc.center).length() - arc.radius).abs()
    :line(_) | :arc(_) => none
  }
}

pub fn Curve.nearest_to(self, place: Point) -> Point {
  :arc(arc) = self else return @chord().nearest_to(place)
  outward = place - arc.center
  if arc.spans(outward) { return arc.at(outward / outward.length()) }

  (start, end) = (arc.at(arc.from), arc.at(arc.to))
  if (place - start).length_squared() < (place - end).length_squared() { start } else { end }
}

pub fn Curve.distance_to(self, place: Point) -> F64 { (@nearest_to(place) - place).length() }

// The narrowest of the gaps at its ends, and at its places in these directions from its center.
fn Arc.narrowest(self, directions: [Point], distance_from: fn(Point) -> F64) -> Gap {
  (start, end) = (@at(@from), @at(@to))
  var gap = narrower(
    Gap { distance: distance_from(start), point: start },
    Gap { distance: distance_from(end), point: end },
  )
  for direction in directions {
    if not @spans(direction) { continue }
    place = @at(direction / direction.length())
    gap = narrower(gap, Gap { distance: distance_from(place), point: place })
  }

  gap
}

// The gap's point may be on either of them.
pub fn Curve.gap_to(self, other: Curve) -> Gap {
  match (self, other) {
    (:line(own), :line(fixed)) => own.segment().gap_to_segment(fixed.segment())
    (:line(_), :arc(_)) => other.gap_to(self)
    (:arc(arc), _) => arc.narrowest(arc.directions_toward(other), place => other.distance_to(place))
  }
}

pub fn Curve.gap_to_half_plane(self, direction: Point, distance: F64) -> Gap {
  match self {
    :line(line) => line.segment().gap_to(:half_plane(direction, distance))
    :arc(arc) => arc.narrowest([direction], place => distance - place.dot(direction))
  }
}
