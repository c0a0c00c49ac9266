// Lays out the part of a half-finished bar that's on one side of the post.
import ./bar { Bar, Shape }
import ./geometry { Point, Segment, heading, post }
import ./grip { End, Grip }
import ./measure { to_float }

pub data Mark { bend: Size, place: Point }

// The legs run outward from the post, from corner to corner, so one may pass several unbent marks.
pub data Arm { end: End, tip: Point, legs: List<Segment>, marks: List<Mark> }

// The arm from the bend that's at the post to one end of the bar, before the pull. The held arm
// leaves the post to the left, and the free arm to the right.
pub fn lay_out(bar: Bar, shape: Shape, at_post: Size, end: End, grip: Grip) -> Arm {
  require at_post < bar.bends.size and shape.size == bar.bends.size

  is_mirrored = (end is :a) != (grip.face is :down)
  mark_count = if end is :a { at_post } else { bar.bends.size - at_post - 1 }

  var arm = Arm { end, tip: post, legs: [], marks: [] }
  var corner = post, direction = heading(if end == grip.held { 180 } else { 0 })
  for passed in 0..=mark_count {
    straight = if end is :a { at_post - passed } else { at_post + 1 + passed }
    arm.tip += direction * to_float(bar.straight(straight))
    if passed == mark_count { break }

    bend = if end is :a { straight - 1 } else { straight }
    arm.marks.push(Mark { bend, place: arm.tip })
    if shape[bend] != 0 {
      arm.legs.push(Segment { from: corner, to: arm.tip })
      corner = arm.tip
      turn = to_float(shape[bend])
      direction = direction.rotate(heading(if is_mirrored { -turn } else { turn }))
    }
  }

  arm.legs.push(Segment { from: corner, to: arm.tip })
  arm
}

// Turns it round the post by a `heading`.
pub fn Arm.turned(self, rotation: Point) -> Arm {
  Arm {
    end: @end,
    tip: @tip.rotate(rotation),
    legs: @legs.map(leg => leg.turned(rotation)),
    marks: @marks.map(mark => Mark { ..mark, place: mark.place.rotate(rotation) }),
  }
}

// What's left of the legs without this much of the bar next to the post, each with its position in
// the arm.
pub fn Arm.legs_beyond(self, length: F64) -> List<(Size, Segment)> {
  var beyond = List<(Size, Segment)>(), to_drop = length
  for index, leg in @legs {
    if to_drop <= 0 {
      beyond.push((index, leg))
    } else if to_drop < leg.length() {
      beyond.push((index, Segment { ..leg, from: leg.from.mix(leg.to, to_drop / leg.length()) }))
    }

    to_drop -= leg.length()
  }

  beyond
}
