// A slow, plain model of a pull round a real post. For every angle, it follows the whole bar from
// end A, and then moves it onto the post. It shares no geometry with the program.
import math { pi }
import ./bench { Outline }
import ./job { Job }
import ./plain_swing {
  Place, distance, distance_to_corner, distance_to_line, distance_to_outline, is_bent, number,
}

// A straight, or a bend whose curvature is positive to the left. The course is in radians.
pub data Run { start: Place, course: F64, length: F64, curvature: F64 }

// The place that's so far along it, and so far to its left.
pub fn Run.place(self, along: F64, across: F64 = 0) -> Place {
  turn = along * @curvature
  chord = if @curvature == 0 { along } else { 2 * (turn / 2).sin() / @curvature }
  (halfway, last) = (@course + turn / 2, @course + turn)
  (
    @start.0 + chord * halfway.cos() - across * last.sin(),
    @start.1 + chord * halfway.sin() + across * last.cos(),
  )
}

// Lengths and curvatures from end A. Each straight has one, and each bend has two: the part that
// has been wound, which is toward the held end, and the part that hasn't. Past the bend's angle,
// that part's length is negative.
fn recipe(job: Job, step_index: Size, pulled: F64) -> List<(F64, F64)> {
  step = job.steps[step_index]
  radius = (number(job.bench.post) + number(job.bar.thickness)) / 2
  var parts = List<(F64, F64)>(), straight = number(job.bar.first_straight)
  for index, bend in job.bar.bends {
    angle = number(bend.angle).to_radians()
    parts.push((straight - radius * (angle / 2).tan(), 0))
    straight = number(bend.straight) - radius * (angle / 2).tan()

    made = if index == step.bend {
      pulled.to_radians()
    } else if is_bent(job, step_index, index) {
      angle
    } else {
      0
    }

    wound = (radius * made, (if bend.side is :left { 1.0 } else { -1.0 }) / radius)
    rest = (radius * (angle - made), 0.0)
    parts.extend(if step.held is :a { [wound, rest] } else { [rest, wound] })
  }

  parts.push((straight, 0))
  parts
}

fn wound_index(job: Job, step_index: Size) -> Size {
  3 * job.steps[step_index].bend + if job.steps[step_index].held is :a { 1 } else { 2 }
}

// Cuts this much off the end of a run that's nearer end A, or else off the other.
fn Run.shortened(self, cut: F64, is_at_start: Bool) -> Run {
  if not is_at_start { return Run { ..self, length: @length - cut } }
  Run { ..self, start: @place(cut), course: @course + cut * @curvature, length: @length - cut }
}

// What's wound past the bend's angle comes out of the straight bar that follows. What that can't
// give isn't wound.
fn pay_for_springback(edit bar: List<Run>, wound: Size, holds_a: Bool) {
  way = if holds_a { 1 } else { -1 }
  var owed = -bar[wound + way].length, used_up: List<Int> = [wound + way], at = wound + 2 * way
  if owed <= 0 { return }

  while owed > 0 and 0 <= at < bar.size and (bar[at].curvature == 0 or bar[at].length == 0) {
    paid = min(owed, bar[at].length)
    bar[at] = bar[at].shortened(paid, holds_a)
    if bar[at].length == 0 { used_up.push(at) }
    (owed, at) = (owed - paid, at + way)
  }

  bar[wound] = bar[wound].shortened(owed, not holds_a)
  for index in used_up {
    bar[index] = bar[wound].shortened(bar[wound].length, holds_a)
  }
}

// The bar on the bench, when a step has been pulled so many degrees. Straight i is run 3 * i.
pub fn runs(job: Job, step_index: Size, pulled: F64) -> List<Run> {
  var found = List<Run>(), start: Place = (0, 0), course = 0.0
  for (length, curvature) in recipe(job, step_index, pulled) {
    run = Run { start, course, length, curvature }
    found.push(run)
    (start, course) = (run.place(length), course + length * curvature)
  }

  (wound, holds_a) = (found[wound_index(job, step_index)], job.steps[step_index].held is :a)
  center = wound.place(0, 1 / wound.curvature)
  tilt = if holds_a { wound.course } else { wound.course + wound.length * wound.curvature + pi }
  goes_left = (wound.curvature > 0) == holds_a
  mirror = if goes_left == (job.bench.pull is :counterclockwise) { 1.0 } else { -1.0 }
  pay_for_springback(edit found, wound_index(job, step_index), holds_a)
  found.map(run => {
    (x, y) = (run.start.0 - center.0, run.start.1 - center.1)
    Run {
      start: (x * tilt.cos() + y * tilt.sin(), (y * tilt.cos() - x * tilt.sin()) * mirror),
      course: (run.course - tilt) * mirror,
      length: run.length,
      curvature: run.curvature * mirror,
    }
  })
}

// It's negative inside.
fn distance_to_run(place: Place, run: Run, half: F64) -> F64 {
  (x, y) = (place.0 - run.start.0, place.1 - run.start.1)
  (cos, sin) = (run.course.cos(), run.course.sin())
  (ahead, left) = (x * cos + y * sin, y * cos - x * sin)
  if run.curvature == 0 {
    return distance_to_corner(max(-ahead, ahead - run.length), left.abs() - half)
  }

  to_face = min(
    distance_to_line(place, run.place(0, -half), run.place(0, half)),
    distance_to_line(place, run.place(run.length, -half), run.place(run.length, half)),
  )
  radius = 1 / run.curvature.abs()
  outward = radius - left * run.curvature * radius
  if not (0 < ahead.atan2(outward) * radius < run.length) { return to_face }
  max((ahead.hypot(outward) - radius).abs() - half, -to_face)
}

// A gap is measured only up to this.
const widest = 0.5

// Halves a line until each bit is either far from the thing or short enough to have just one dip.
fn least_between(low: F64, high: F64, length: F64, measure: fn(F64) -> F64) -> F64 {
  var least = widest, bits: List<(F64, F64, F64)> = [(low, high, length)]
  while bits.pop() is some((from, to, size)) {
    middle = (from + to) / 2
    if measure(middle) - size / 2 >= least { continue }
    if size > 4 {
      bits.extend([(from, middle, size / 2), (middle, to, size / 2)])
      continue
    }

    var near = from, far = to
    for _ in 0..36 {
      third = (far - near) / 3
      if measure(near + third) < measure(far - third) { far -= third } else { near += third }
    }

    least = min(least, min(measure(near), min(measure(from), measure(to))))
    if least < -widest { break }
  }

  least
}

// The least distance from the run's two sides and two faces.
fn least_round(run: Run, half: F64, measure: fn(Place) -> F64) -> F64 {
  if measure(run.place(run.length / 2)) > run.length / 2 + half + widest { return widest }

  var least = widest
  for across in [-half, half] {
    side = run.length * (1 - across * run.curvature)
    least =
      min(least, least_between(0, run.length, side, along => measure(run.place(along, across))))
  }

  for along in [0, run.length] {
    least =
      min(least, least_between(-half, half, 2 * half, across => measure(run.place(along, across))))
  }

  least
}

// A thing that's small enough may be wholly inside the iron.
fn center_of(outline: Outline) -> Place? {
  match outline {
    :wall(_) => none
    :block(block) => (number(block.x), number(block.y))
    :round(round) => (number(round.x), number(round.y))
  }
}

// Each of these is negative for an overlap.
pub data Gaps { obstacles: List<F64>, post: F64, itself: F64 }

pub fn gaps(job: Job, step_index: Size, pulled: F64) -> Gaps {
  (bar, half) = (runs(job, step_index, pulled), number(job.bar.thickness) / 2)
  var found = Gaps { obstacles: job.bench.obstacles.map(_ => widest), post: widest, itself: widest }
  for run in bar {
    found.post = min(found.post, distance_to_run((0, 0), run, half) - number(job.bench.post) / 2)
    for index, obstacle in job.bench.obstacles {
      edit least = found.obstacles[index]
      least =
        min(least, least_round(run, half, place => distance_to_outline(place, obstacle.outline)))
      if center_of(obstacle.outline) is some(center) {
        least = min(least, distance_to_run(center, run, half))
      }
    }
  }

  // Two runs on one side of the post don't move toward each other.
  wound = wound_index(job, step_index)

  // If the free end has rolled on without winding, the bar has a kink, whose inside is this much
  // too short. Iron that's nearer than that along the inside of the bends is still joined.
  kink = half * (pulled.to_radians() - bar[wound].length * bar[wound].curvature.abs())
  for first in 0..=wound {
    for second in max(wound, first + 1)..bar.size {
      (one, other) = (bar[first], bar[second])
      between = bar[first + 1..second]
      is_joined = between.sum(run => run.length) < 1e-4
        or between.sum(run => run.length * (1 - half * run.curvature.abs())) < kink
      if is_joined or one.length == 0 or other.length == 0 { continue }

      found.itself =
        min(found.itself, least_round(one, half, place => distance_to_run(place, other, half)))
      found.itself =
        min(found.itself, least_round(other, half, place => distance_to_run(place, one, half)))
    }
  }

  found
}
