// Lays out the part of a half-finished bar that's on one side of the post.
import ./allowance { bend_length, bend_radius, flat_length }
import ./bar { Bar, Shape }
import ./bench { Bench }
import ./curve { Arc, Line, Motion }
import ./geometry { Point, Rod, Segment, dot_at, heading, point }
import ./grip { End, Grip }
import ./measure { PostDiameter, to_float }
import ./strip { Strip }

// The two ends of a bend's length of bar, going out from the post. With a post of 0, they're the
// same.
pub data Mark { bend: Size, near: Point, far: Point }

// The legs run outward from the post, from bend to bend, so one may pass several unbent marks.
// Round a real post, there's an arc between each leg and the next.
pub data Arm { end: End, tip: Point, legs: List<Segment>, arcs: List<Arc>, marks: List<Mark> }

// The arm from the bend that's at the post to one end of the bar, before the pull. The held arm
// leaves the post to the left, and the free arm to the right.
pub fn lay_out(bar: Bar, bench: Bench, shape: Shape, at_post: Size, end: End, grip: Grip) -> Arm {
  require at_post < bar.bends.size and shape.size == bar.bends.size

  // It has every mark from the post to that end, and no other.
  claim result.end == end
  claim result.marks.size == if end is :a { at_post } else { bar.bends.size - at_post - 1 }
  claim every passed, mark in result.marks {
    mark.bend == if end is :a { at_post - 1 - passed } else { at_post + 1 + passed }
  }

  first_straight = if end is :a { at_post } else { at_post + 1 }
  is_mirrored = (end is :a) != (grip.face is :down)
  start = point(0, -bench.pull_direction.sense() * bend_radius(bar, bench.post))
  direction = heading(if end == grip.held { 180 } else { 0 })

  // The bend at the post is still straight bar, and it's part of the free arm.
  unwound = if end == grip.held { 0 } else { bend_length(bar, bench.post, at_post) }
  lead = Segment { from: start, to: start + direction * unwound }
  walk(bar, bench.post, shape, first_straight, end, lead, direction, is_mirrored)
}

// The whole finished bar with its marks up, leaving end A to the right.
pub fn finished(bar: Bar, post: PostDiameter) -> Arm {
  walk(bar, post, bar.finished_shape(), 0, :b, dot_at(point(0, 0)), heading(0), false)
}

// `lead` is the bar that comes before the first straight.
fn walk(
  bar: Bar,
  post: PostDiameter,
  shape: Shape,
  first_straight: Size,
  end: End,
  lead: Segment,
  first_direction: Point,
  is_mirrored: Bool,
) -> Arm {
  mark_count = if end is :a { first_straight } else { bar.bends.size - first_straight }
  var arm = Arm { end, tip: lead.to, legs: [], arcs: [], marks: [] }
  var leg_start = lead.from, direction = first_direction
  arm.marks.reserve(mark_count)
  arm.legs.reserve(mark_count + 1)
  for passed in 0..=mark_count {
    straight = if end is :a { first_straight - passed } else { first_straight + passed }
    arm.tip += direction * flat_length(bar, post, straight)
    if passed == mark_count { break }

    (bend, near) = (if end is :a { straight - 1 } else { straight }, arm.tip)
    if shape[bend] != 0 {
      arm.legs.push(Segment { from: leg_start, to: near })
      turn = to_float(if is_mirrored { -shape[bend] } else { shape[bend] })
      if post > 0 {
        arc = Arc.leaving(near, direction, bend_radius(bar, post), turn)
        arm.arcs.push(arc)
        arm.tip = arc.at(arc.to)
      }

      (leg_start, direction) = (arm.tip, direction.rotate(heading(turn)))
    } else if post > 0 {
      arm.tip += direction * bend_length(bar, post, bend)
    }

    arm.marks.push(Mark { bend, near, far: arm.tip })
  }

  arm.legs.push(Segment { from: leg_start, to: arm.tip })
  arm
}

pub fn Mark.moved(self, motion: Motion) -> Mark {
  Mark { ..self, near: motion.carry(@near), far: motion.carry(@far) }
}

pub fn Arm.moved(self, motion: Motion) -> Arm {
  Arm {
    end: @end,
    tip: motion.carry(@tip),
    legs: @legs.map(leg => Segment { from: motion.carry(leg.from), to: motion.carry(leg.to) }),
    arcs: @arcs.map(arc => arc.moved(motion)),
    marks: @marks.map(mark => mark.moved(motion)),
  }
}

// The iron of an arm that's bent round a real post, from one of its legs out to its cut. That leg's
// direction is given, since it may have no length.
pub fn Arm.strips_from(
  self,
  first_leg: Size,
  first_direction: Point,
  half_thickness: F64,
) -> List<Strip> {
  require @arcs.size == @legs.size - 1

  var strips = List<Strip>(), ahead = first_direction
  for index in first_leg..@legs.size {
    leg = @legs[index]
    strips.push(Strip {
      center: :line(Line { from: leg.from, ahead, length: leg.length() }),
      half_width: half_thickness,
    })

    if @arcs.get(index) is some(arc) {
      strips.push(Strip { center: :arc(arc), half_width: half_thickness })
      ahead = arc.ahead()
    }
  }

  strips
}

// What's left of a length once a leg is taken from it. Lengths are whole tenths, so rounding to one
// keeps a sliver of the leg from falling on the wrong side.
fn left_after(length: F64, leg: Segment) -> F64 { ((length - leg.length()) * 10).round() / 10 }

// What's left of the legs without this much of the bar next to the post, each with its position in
// the arm.
fn Arm.legs_beyond(self, length: F64) -> List<(Size, Segment)> {
  var beyond = List<(Size, Segment)>(), to_drop = length
  beyond.reserve(@legs.size)
  for index, leg in @legs {
    if to_drop <= 0 {
      beyond.push((index, leg))
      continue
    }

    if left_after(to_drop, leg) < 0 {
      beyond.push((index, Segment { ..leg, from: leg.from.mix(leg.to, to_drop / leg.length()) }))
    }

    to_drop = left_after(to_drop, leg)
  }

  beyond
}

// The part that `legs_beyond` drops.
fn Arm.legs_within(self, length: F64) -> List<(Size, Segment)> {
  var within = List<(Size, Segment)>(), to_keep = length
  for index, leg in @legs {
    if to_keep <= 0 { break }

    if left_after(to_keep, leg) >= 0 {
      within.push((index, leg))
    } else {
      within.push((index, Segment { ..leg, to: leg.from.mix(leg.to, to_keep / leg.length()) }))
    }

    to_keep = left_after(to_keep, leg)
  }

  within
}

// The iron round these parts of the legs. Bends are round, and the bar's end is cut square. So any
// part of the last leg stops square, or else its roundness could reach past the cut.
fn Arm.iron_of(self, parts: [(Size, Segment)], half_thickness: F64) -> List<(Size, Rod)> {
  var iron = List<(Size, Rod)>()
  iron.reserve(parts.size)
  for (index, center) in parts {
    leg = @legs[index]
    is_last = index == @legs.size - 1
    cut: Point? = if is_last { (leg.to - leg.from) / leg.length() } else { none }
    iron.push((index, Rod { center, radius: half_thickness, cut }))

    // A bend's own roundness does reach past the cut of a short enough lip.
    if is_last and leg.length() < half_thickness and center.from == leg.from {
      iron.push((index, Rod { center: dot_at(leg.from), radius: half_thickness }))
    }
  }

  iron
}

pub fn Arm.iron(self, half_thickness: F64) -> List<Rod> {
  @iron_of(@legs_beyond(0), half_thickness).map(((_, rod)) => rod)
}

pub fn Arm.iron_beyond(self, length: F64, half_thickness: F64) -> List<(Size, Rod)> {
  @iron_of(@legs_beyond(length), half_thickness)
}

pub fn Arm.iron_within(self, length: F64, half_thickness: F64) -> List<(Size, Rod)> {
  @iron_of(@legs_within(length), half_thickness)
}
