// One bend's swing round the post, and the check of whether it strikes anything. This file has what
// every swing has. What the bar touches is found in pivot.stet for a post of 0, and in winding.stet
// for a real post.
part feed, joint, piece, pivot, winding

import ./allowance { bend_radius }
import ./arm { Arm, lay_out }
import ./bar { Bar, Shape }
import ./bench { Bench, Obstacle }
import ./curve { Arc, Motion }
import ./geometry { Point, Rod, Solid, dot_at, heading, point, post_center }
import ./grip { PullDirection, grip_for }
import ./job { Job, Step }
import ./measure { Degrees, to_float }
import ./strip { Strip }

// How far the free arm has been pulled, in trillionths of a degree. One of those has to move the
// farthest tip by less than a stride, or else it could jump something.
pub type Position = Int
pub const degree = 1_000_000_000_000
pub const test_interval = 5 * degree

// A gap this small is a touch, so that rounding doesn't decide an exact fit.
const touching = 1e-6

pub type Part = held | free
pub type Target = obstacle(Size) | itself | post
pub data Contact { part: Part, target: Target }
pub data Touch { contact: Contact, place: Point }
pub data Strike { position: Position, contact: Contact }

// The free arm pivots on a post of 0, and wraps round a real one.
type Kind = pivot(Pivot) | wrap(Wrap)

pub type Swing {
  pub readonly held: Arm,
  pub readonly free: Arm,
  pub readonly finish: Position,
  pub readonly feeds: List<Feed>,
  pull_direction: PullDirection,
  kind: Kind,
}
  claim @finish > 0

pub fn position_of(angle: Degrees) -> Position { angle.units * (degree / 10) }

// The swing that makes a step's bend, from straight, in a bar whose other bends have this shape.
pub fn Swing.new(bar: Bar, bench: Bench, shape: Shape, step: Step) -> Swing {
  // It goes past the angle that was entered by the springback. Their units are tenths of a degree.
  claim 10 * result.finish == (bar.bends[step.bend].angle + bar.springback).units * degree
  claim result.pull_direction == bench.pull_direction
  claim covers(result.feeds, result.finish)

  // Each arm runs from the step's bend to its own end, with the grip that the smith is told.
  claim result.held.end == step.held and result.free.end != step.held
  claim every part in [result.held, result.free] {
    told = grip_for(bar.bends[step.bend].side, bench.pull_direction, step.held)
    identical(part, lay_out(bar, bench, shape, step.bend, part.end, told))
  }

  // The post decides which kind it is, and only that kind's check can block it.
  claim (result.kind is :pivot(_)) == (bench.post == 0)
  claim match result.kind {
    :pivot(pivot) => pivot.watches(result.held, result.free, to_float(bar.thickness) / 2, bench)
    :wrap(wrap) => wrap.watches(result.feeds, to_float(bar.thickness) / 2, bench)
  }

  bend = bar.bends[step.bend]
  grip = grip_for(bend.side, bench.pull_direction, step.held)
  finish = position_of(bar.pull_for(bend))
  held = lay_out(bar, bench, shape, step.bend, step.held, grip)
  free = lay_out(bar, bench, shape, step.bend, step.held.other(), grip)
  feeds = feeds_of(free, bench.pull_direction, bend_radius(bar, bench.post), bend.angle, finish)
  half_thickness = to_float(bar.thickness) / 2
  kind: Kind = if bench.post == 0 {
    :pivot(Pivot.new(held, free, half_thickness, bench))
  } else {
    :wrap(Wrap.new(held, free, feeds, half_thickness, bench))
  }

  Swing { held, free, finish, feeds, pull_direction: bench.pull_direction, kind }
}

// The distances from the post that something covers. Turning doesn't change them, so two things can
// meet only if their rings overlap.
type Ring { inner: F64, outer: F64 }

fn ring_of(solid: Solid) -> Ring {
  Ring { inner: dot_at(post_center).gap_to(solid).distance, outer: solid.reach() + touching }
}

fn Ring.overlaps(self, other: Ring) -> Bool { @inner <= other.outer and other.inner <= @outer }

// The turn that moves a place so many millimeters, if it's `reach` from the post.
fn turn_to_move(distance: F64, reach: F64) -> Position {
  claim result >= 1

  ((distance / reach).to_degrees() * F64(degree)).to_int_clamped(1, 180 * degree)
}

// How far the free arm has turned counterclockwise.
fn degrees_turned(pull_direction: PullDirection, position: Position) -> F64 {
  F64(if pull_direction is :counterclockwise { position } else { -position }) / F64(degree)
}

pub fn Swing.degrees(self, position: Position) -> F64 { degrees_turned(@pull_direction, position) }

spec fn Swing.has_touch(self, position: Position) -> Bool {
  match @kind {
    :pivot(pivot) => pivot.has_touch(position)
    :wrap(wrap) => wrap.has_touch(position)
  }
}

spec fn Swing.has_contact(self, contact: Contact, position: Position) -> Bool {
  match @kind {
    :pivot(pivot) => pivot.has_contact(contact, position)
    :wrap(wrap) => wrap.has_contact(contact, position)
  }
}

// What the bar meets when it has been pulled this far, if anything.
pub fn Swing.touch_at(self, position: Position) -> Touch? {
  claim (result is none) == not @has_touch(position)
  claim if result is some(touch) { @has_contact(touch.contact, position) }

  match @kind {
    :pivot(pivot) => pivot.touch_at(position)
    :wrap(wrap) => wrap.touch_at(position)
  }
}

fn Swing.earliest_touch(self) -> Position? {
  claim if result is some(position) { 0 <= position < @finish }
  claim if result is some(position) { @has_touch(position) }

  match @kind {
    :pivot(pivot) => pivot.earliest_touch(@finish)
    :wrap(wrap) => wrap.earliest_touch(@finish)
  }
}

// Regular positions alone would let a long tail jump a thin pin, so they're joined by the one at
// which the bar first touches something.
pub fn Swing.tested_positions(self) -> List<Position> {
  claim result.has(@finish)
  claim if @earliest_touch() is some(position) { result.has(position) }

  // They never leave the swing, and they cover it in steps of 5 degrees at most.
  claim every position in result { 0 <= position <= @finish }
  claim every position in 0..=@finish by 5 * degree { result.has(position) }
  claim result.is_sorted()

  var positions = List.filled_by(@finish / test_interval + 1, index => index * test_interval)
  prove every position in 0..=@finish by 5 * degree {
    positions[position / test_interval] == position
  }

  positions.push(@finish)
  if @earliest_touch() is some(position) { positions.push(position) }
  positions.sorted()
}

// The check of a step. It's blocked unless this is none.
pub fn Swing.first_strike(self) -> Strike? {
  claim (result is none) == every position in @tested_positions() { @touch_at(position) is none }
  claim if result is some(strike) { @touch_at(strike.position)?.contact == strike.contact }

  // The strike that's reported is the first.
  claim if result is some(strike) { @tested_positions().has(strike.position) }
  claim if result is some(strike) {
    every position in @tested_positions() {
      if position < strike.position { @touch_at(position) is none }
    }
  }

  for position in @tested_positions() {
    if @touch_at(position) is some(touch) { return Strike { position, contact: touch.contact } }
  }

  none
}

pub fn swing_of(job: Job, index: Size) -> Swing {
  require index < job.steps.size

  // It's this step's swing, in the shape that the steps before it leave.
  claim identical(result, Swing.new(job.bar, job.bench, job.shape_after(index), job.steps[index]))

  Swing.new(job.bar, job.bench, job.shape_after(index), job.steps[index])
}

// Checks a step as if those before it had been made, whether or not they're blocked.
pub fn strike_of(job: Job, index: Size) -> Strike? {
  claim result == swing_of(job, index).first_strike()

  // No step is blocked by something that the bar would meet only beyond its pull.
  claim if result is some(strike) {
    pull = job.bar.bends[job.steps[index].bend].angle + job.bar.springback
    0 <= 10 * strike.position <= pull.units * degree
  }

  swing_of(job, index).first_strike()
}
