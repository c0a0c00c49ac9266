// One bend's swing round the post, and the check of whether it strikes anything. The hazards
// here are those of a post of 0, on which the free arm pivots. winding.stet has a real post's.
part feed, winding

import ./allowance { bend_radius }
import ./arm { Arm, lay_out }
import ./bar { Bar, Shape }
import ./bench { Bench, Obstacle }
import ./curve { Arc, Motion }
import ./geometry { Point, Rod, Solid, dot_at, heading, point, post }
import ./grip { Pull, grip_for }
import ./job { Job, Step }
import ./measure { Degrees, to_float }
import ./strip { Strip }

// How far the free arm has been pulled, in trillionths of a degree. One of those has to move the
// farthest tip by less than a stride, or else it could jump something.
pub type Position = Int
pub const degree = 1_000_000_000_000
pub const test_interval = 5 * degree

// A gap this small is a touch, so that rounding doesn't decide an exact fit.
const touching = 1e-6

pub type Part = held | free
pub type Target = obstacle(Size) | itself | post
pub data Contact { part: Part, target: Target }
pub data Strike { position: Position, contact: Contact }

// A leg of the bar, as it lies before the pull, and something that it might meet.
type Hazard { leg: Rod, solid: Solid, contact: Contact }

pub type Swing {
  pub readonly held: Arm,
  pub readonly free: Arm,
  pub readonly finish: Position,
  pub readonly feeds: List<Feed>,
  pull: Pull,
  radius: F64,
  hazards: List<Hazard> = [],
  // A real post has one of these for each feed, in place of hazards.
  windings: List<Winding> = [],
}
  claim @finish > 0

pub fn position_of(angle: Degrees) -> Position { angle.units * (degree / 10) }

// The swing that makes a step's bend, from straight, in a bar whose other bends have this shape.
pub fn Swing.new(bar: Bar, bench: Bench, shape: Shape, step: Step) -> Swing {
  // It goes past the angle that was entered by the springback. Their units are tenths of a degree.
  claim 10 * result.finish == (bar.bends[step.bend].angle + bar.springback).units * degree
  claim result.pull == bench.pull
  claim identical(result.radius, to_float(bar.thickness) / 2)

  // Each arm runs from the step's bend to its own end, with the grip that the smith is told.
  claim result.held.end == step.held and result.free.end != step.held
  claim every part in [result.held, result.free] {
    told = grip_for(bar.bends[step.bend].side, bench.pull, step.held)
    identical(part, lay_out(bar, bench, shape, step.bend, part.end, told))
  }

  // It looks out for every obstacle and for the held arm, and for nothing else.
  claim result.windings.is_empty() == (bench.post == 0)
  claim if bench.post == 0 {
    every hazard: Hazard {
      result.has_hazard(hazard) == result.is_hazard(hazard, bench.obstacles)
    }
  }

  // A real post is in the way too, all through the pull.
  claim covers(result.feeds, result.finish)
  claim if bench.post > 0 { result.windings.size == result.feeds.size }
  claim every index, winding in result.windings { winding.watches(result.feeds[index], bench) }

  bend = bar.bends[step.bend]
  grip = grip_for(bend.side, bench.pull, step.held)
  finish = position_of(bar.pull_for(bend))
  free_arm = lay_out(bar, bench, shape, step.bend, step.held.other(), grip)
  feeds = feeds_of(free_arm, bench.pull, bend_radius(bar, bench.post), bend.angle, finish)
  var swing = Swing {
    held: lay_out(bar, bench, shape, step.bend, step.held, grip),
    free: free_arm,
    finish,
    feeds,
    pull: bench.pull,
    radius: to_float(bar.thickness) / 2,
  }

  if bench.post > 0 {
    swing.windings = swing.windings_on(bench)
    return swing
  }

  (held, free) = (swing.held.iron(swing.radius), swing.free.iron(swing.radius))
  for index, obstacle in bench.obstacles {
    swing.add_obstacle(index, obstacle.outline.solid(), held, free)
  }

  swing.add_held_arm()
  swing
}

fn Swing.add_obstacle(edit self, index: Size, solid: Solid, held: [Rod], free: [Rod]) {
  claim identical(self, Swing { ..old self, hazards: @hazards })
  claim every hazard: Hazard {
    @has_hazard(hazard)
      == ((old self).has_hazard(hazard) or @is_against(hazard, index, solid, held, free))
  }

  target = Target.obstacle(index)
  for done, leg in held {
    invariant every hazard: Hazard {
      @has_hazard(hazard)
        == ((old self).has_hazard(hazard) or @is_against(hazard, index, solid, held[..done], []))
    }

    if leg.gap_to(solid).distance <= touching {
      @hazards.push(Hazard { leg, solid, contact: Contact { part: :held, target } })
    }
  }

  ring = ring_of(solid)
  for done, leg in free {
    invariant every hazard: Hazard {
      @has_hazard(hazard)
        == ((old self).has_hazard(hazard) or @is_against(hazard, index, solid, held, free[..done]))
    }

    if ring.overlaps(ring_of(:rod(leg))) {
      @hazards.push(Hazard { leg, solid, contact: Contact { part: :free, target } })
    }
  }
}

// The arms are joined at the post, and that's no strike. So the first thickness of each arm is set
// only against what's more than two thicknesses along the other.
fn Swing.add_held_arm(edit self) {
  claim identical(self, Swing { ..old self, hazards: @hazards })
  claim every hazard: Hazard {
    @has_hazard(hazard) == ((old self).has_hazard(hazard) or @is_between_arms(hazard))
  }

  (one, two) = (2 * @radius, 4 * @radius)
  @add_pairs(@held.iron_beyond(one, @radius), @free.iron_beyond(one, @radius))
  @add_pairs(@held.iron_within(one, @radius), @free.iron_beyond(two, @radius))
  @add_pairs(@held.iron_beyond(two, @radius), @free.iron_within(one, @radius))
}

// The two legs that form the bend are joined too, so that pair is left out.
fn Swing.add_pairs(edit self, held_legs: [(Size, Rod)], free_legs: [(Size, Rod)]) {
  claim identical(self, Swing { ..old self, hazards: @hazards })
  claim every hazard: Hazard {
    @has_hazard(hazard)
      == ((old self).has_hazard(hazard) or @is_between(hazard, held_legs, free_legs))
  }

  free_rings = free_legs.map(((_, leg)) => ring_of(:rod(leg)))
  for done, (held_index, held_leg) in held_legs {
    // Each held leg so far has been set against every free leg.
    invariant every hazard: Hazard {
      @has_hazard(hazard)
        == ((old self).has_hazard(hazard) or @is_between(hazard, held_legs[..done], free_legs))
    }

    solid = Solid.rod(held_leg)
    ring = ring_of(solid)
    for at, (free_index, leg) in free_legs {
      invariant every hazard: Hazard {
        @has_hazard(hazard)
          == ((old self).has_hazard(hazard)
            or @is_between(hazard, held_legs[..done], free_legs)
            or @is_between(hazard, [held_legs[done]], free_legs[..at]))
      }

      if (held_index > 0 or free_index > 0) and ring.overlaps(free_rings[at]) {
        @hazards.push(Hazard { leg, solid, contact: Contact { part: :free, target: :itself } })
      }
    }
  }
}

spec fn Swing.has_hazard(self, hazard: Hazard) -> Bool {
  any each in @hazards { identical(each, hazard) }
}

spec fn Swing.is_hazard(self, hazard: Hazard, obstacles: [Obstacle]) -> Bool {
  (held, free) = (@held.iron(@radius), @free.iron(@radius))
  (any index, obstacle in obstacles {
    @is_against(hazard, index, obstacle.outline.solid(), held, free)
  }) or @is_between_arms(hazard)
}

spec fn Swing.is_between_arms(self, hazard: Hazard) -> Bool {
  (one, two) = (2 * @radius, 4 * @radius)
  @is_between(hazard, @held.iron_beyond(one, @radius), @free.iron_beyond(one, @radius))
    or @is_between(hazard, @held.iron_within(one, @radius), @free.iron_beyond(two, @radius))
    or @is_between(hazard, @held.iron_beyond(two, @radius), @free.iron_within(one, @radius))
}

// It's a held leg that lies against this obstacle, or a free leg that can reach it.
spec fn Swing.is_against(
  self,
  hazard: Hazard,
  index: Int,
  solid: Solid,
  held: [Rod],
  free: [Rod],
) -> Bool {
  hazard.contact.target is :obstacle(named)
    and named == index
    and identical(hazard.solid, solid)
    and match hazard.contact.part {
      :held => (any leg in held { identical(leg, hazard.leg) })
        and hazard.leg.gap_to(solid).distance <= touching
      :free => (any leg in free { identical(leg, hazard.leg) }) and @is_in_reach(hazard)
    }
}

// It's a free leg and a held leg that it can reach, other than the two that form the bend.
spec fn Swing.is_between(self, hazard: Hazard, held: [(Size, Rod)], free: [(Size, Rod)]) -> Bool {
  hazard.contact == Contact { part: :free, target: :itself }
    and @is_in_reach(hazard)
    and any fixed in held {
      any moving in free {
        (fixed.0, moving.0) != (0, 0)
          and identical(hazard.leg, moving.1)
          and identical(hazard.solid, :rod(fixed.1))
      }
    }
}

spec fn Swing.is_in_reach(self, hazard: Hazard) -> Bool {
  ring_of(hazard.solid).overlaps(ring_of(:rod(hazard.leg)))
}

// The distances from the post that something covers. Turning doesn't change them, so two things can
// meet only if their rings overlap.
type Ring { inner: F64, outer: F64 }

fn ring_of(solid: Solid) -> Ring {
  Ring { inner: dot_at(post).gap_to(solid).distance, outer: solid.reach() + touching }
}

fn Ring.overlaps(self, other: Ring) -> Bool { @inner <= other.outer and other.inner <= @outer }

// How far the free arm has turned counterclockwise.
pub fn Swing.degrees(self, position: Position) -> F64 {
  F64(if @pull is :counterclockwise { position } else { -position }) / F64(degree)
}

pub fn Swing.rotation(self, position: Position) -> Point { heading(@degrees(position)) }

// The gap between the bar's surface and the hazard's solid.
fn Swing.gap(self, hazard: Hazard, rotation: Point) -> geometry.Gap {
  leg = if hazard.contact.part is :free { hazard.leg.turned(rotation) } else { hazard.leg }
  leg.gap_to(hazard.solid)
}

spec fn Swing.is_touching(self, hazard: Hazard, position: Position) -> Bool {
  @gap(hazard, @rotation(position)).distance <= touching
}

spec fn Swing.has_touch(self, position: Position) -> Bool {
  (any winding in @windings { winding.has_touch(position) })
    or any hazard in @hazards { @is_touching(hazard, position) }
}

spec fn Swing.has_contact(self, contact: Contact, position: Position) -> Bool {
  (any winding in @windings { winding.has_contact(contact, position) })
    or any hazard in @hazards { hazard.contact == contact and @is_touching(hazard, position) }
}

pub data Touch { contact: Contact, place: Point }

// What the bar meets when it has been pulled this far, if anything.
pub fn Swing.touch_at(self, position: Position) -> Touch? {
  claim (result is none) == not @has_touch(position)
  claim if result is some(touch) { @has_contact(touch.contact, position) }

  for winding in @windings {
    if winding.touch_at(position) is some(touch) { return touch }
  }

  rotation = @rotation(position)
  for hazard in @hazards {
    gap = @gap(hazard, rotation)
    if gap.distance <= touching { return Touch { contact: hazard.contact, place: gap.point } }
  }

  none
}

// The turn that moves a place so many millimeters, if it's `reach` from the post.
fn turn_to_move(distance: F64, reach: F64) -> Position {
  claim result >= 1

  ((distance / reach).to_degrees() * F64(degree)).to_int_clamped(1, 180 * degree)
}

// A turn that's too small to step over an exact fit, unless that's at the corner of a cut. The rest
// of the bar is round and so is its path, so the gap stays within `touching` for at least this far,
// half on each side of the fit.
//
// It's rounded down to a power of two, so that a longer leg is tested wherever a shorter one is.
// The search relies on that, when it blames the whole bar for a strike in a stretch of it.
fn stride_for(radius: F64, reach: F64) -> Position {
  distance = 2 * (touching * radius).sqrt()
  1 << (turn_to_move(distance, reach).bit_width() - 1)
}

// Where a corner of the leg's cut is in line with the post and a corner of the solid. Two corners
// can meet for less than a stride, but only around there, and only if they pass close by.
fn Swing.passings(self, hazard: Hazard) -> List<Position> {
  face = hazard.leg.face() else return []
  var positions = List<Position>()
  for fixed in hazard.solid.corners() {
    for moving in [face.from, face.to] {
      if (moving.length() - fixed.length()).abs() > 2 * @radius { continue }

      turn = moving.cross(fixed).atan2(moving.dot(fixed)).to_degrees() * F64(degree)
      position = turn.round().to_int() else panic("it's at most half a circle")
      positions.push(if @pull is :counterclockwise { position } else { -position })
    }
  }

  positions
}

// Creeps up on each hazard by whole strides, and skips only those that can't close the gap.
fn Swing.earliest_touch(self) -> Position? {
  claim if result is some(position) { 0 <= position < @finish }
  claim if result is some(position) { @has_touch(position) }

  for winding in @windings {
    if winding.earliest_touch(@finish) is some(position) { return position }
  }

  var earliest: Position? = none
  for hazard in @hazards {
    // They can meet only where both reach, and nothing there moves faster than its rim.
    reach = min(hazard.leg.reach(), hazard.solid.reach() + @radius)
    stride = stride_for(@radius, reach)
    var position = 0
    while position < (earliest else @finish) {
      gap = @gap(hazard, @rotation(position)).distance
      if gap <= touching { earliest = position }
      position += turn_to_move(gap - touching, reach).round_up(stride)
    }

    // No stride misses a gap of half a touch. So what's found here in a stretch of the bar is found
    // in the whole bar too, which has no corner there.
    for passing in @passings(hazard) {
      if not (0 <= passing < (earliest else @finish)) { continue }
      if @gap(hazard, @rotation(passing)).distance <= touching / 2 { earliest = passing }
    }
  }

  earliest
}

// Regular positions alone would let a long tail jump a thin pin, so they're joined by the one at
// which the bar first touches something.
pub fn Swing.tested_positions(self) -> List<Position> {
  claim result.has(@finish)
  claim every index in 0..=@finish / test_interval { result.has(index * test_interval) }
  claim if @earliest_touch() is some(position) { result.has(position) }

  // They never leave the swing, and they cover it in steps of 5 degrees at most.
  claim every position in result { 0 <= position <= @finish }
  claim every position in 0..=@finish by 5 * degree { result.has(position) }
  claim result.is_sorted()

  var positions = List.filled_by(@finish / test_interval + 1, index => index * test_interval)
  positions.push(@finish)
  if @earliest_touch() is some(position) { positions.push(position) }
  positions.sorted()
}

// The check of a step. It's blocked unless this is none.
pub fn Swing.first_strike(self) -> Strike? {
  claim (result is none) == every position in @tested_positions() { @touch_at(position) is none }
  claim if result is some(strike) { @touch_at(strike.position)?.contact == strike.contact }

  // The strike that's reported is the first.
  claim if result is some(strike) { @tested_positions().has(strike.position) }
  claim if result is some(strike) {
    every position in @tested_positions() {
      if position < strike.position { @touch_at(position) is none }
    }
  }

  for position in @tested_positions() {
    if @touch_at(position) is some(touch) { return Strike { position, contact: touch.contact } }
  }

  none
}

pub fn swing_of(job: Job, index: Size) -> Swing {
  require index < job.steps.size

  // It's this step's swing, in the shape that the steps before it leave.
  claim identical(result, Swing.new(job.bar, job.bench, job.shape_after(index), job.steps[index]))

  Swing.new(job.bar, job.bench, job.shape_after(index), job.steps[index])
}

// Checks a step as if those before it had been made, whether or not they're blocked.
pub fn strike_of(job: Job, index: Size) -> Strike? {
  claim result == swing_of(job, index).first_strike()

  // No step is blocked by something that the bar would meet only beyond its pull.
  claim if result is some(strike) {
    pull = job.bar.bends[job.steps[index].bend].angle + job.bar.springback
    0 <= 10 * strike.position <= pull.units * degree
  }

  swing_of(job, index).first_strike()
}
