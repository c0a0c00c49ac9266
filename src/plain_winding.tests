// A slow, plain model of a pull round a real post. For every angle, it follows the whole bar from
// end A, and then moves it onto the post. It shares no geometry with the program.
import math { pi }
import ./bench { Outline }
import ./job { Job }
import ./plain_swing {
  Place, distance_to_corner, distance_to_line, distance_to_outline, is_bent, number,
}

// A straight, or a bend whose curvature is positive to the left. The course is in radians.
pub data Run { start: Place, course: F64, length: F64, curvature: F64 }

// The place that's so far along it, and so far to its left.
pub fn Run.place(self, along: F64, across: F64 = 0) -> Place {
  turn = along * @curvature
  chord = if @curvature == 0 { along } else { 2 * (turn / 2).sin() / @curvature }
  (halfway, last) = (@course + turn / 2, @course + turn)
  (
    @start.0 + chord * halfway.cos() - across * last.sin(),
    @start.1 + chord * halfway.sin() + across * last.cos(),
  )
}

// Lengths and curvatures from end A. Each straight has one, and each bend has two: the part that
// has been wound, which is toward the held end, and the part that hasn't. This goes no further than
// the bend's angle.
fn recipe(job: Job, step_index: Size, pulled: F64) -> List<(F64, F64)> {
  step = job.steps[step_index]
  radius = (number(job.bench.post) + number(job.bar.thickness)) / 2
  var parts = List<(F64, F64)>(), straight = number(job.bar.first_straight)
  for index, bend in job.bar.bends {
    angle = number(bend.angle).to_radians()
    parts.push((straight - radius * (angle / 2).tan(), 0))
    straight = number(bend.straight) - radius * (angle / 2).tan()

    made = if index == step.bend {
      min(pulled.to_radians(), angle)
    } else if is_bent(job, step_index, index) {
      angle
    } else {
      0
    }

    wound = (radius * made, (if bend.side is :left { 1.0 } else { -1.0 }) / radius)
    rest = (radius * (angle - made), 0.0)
    parts.extend(if step.held is :a { [wound, rest] } else { [rest, wound] })
  }

  parts.push((straight, 0))
  parts
}

fn wound_index(job: Job, step_index: Size) -> Size {
  3 * job.steps[step_index].bend + if job.steps[step_index].held is :a { 1 } else { 2 }
}

// Cuts this much off the end of a run that's nearer end A, or else off the other.
fn Run.shortened(self, cut: F64, is_at_start: Bool) -> Run {
  if not is_at_start { return Run { ..self, length: @length - cut } }
  Run { ..self, start: @place(cut), course: @course + cut * @curvature, length: @length - cut }
}

// What's pulled past the bend's angle winds the straight bar that follows. A made bend that curls
// the same way stays as it is, and the winding goes on beyond it. At one that curls away, the rest
// is wound as if there were bar for it, and the straight is left with a negative length.
//
// Returns the part that was wound last.
fn wind_on(edit parts: List<(F64, F64)>, wound: Size, way: Int, radians: F64) -> Size {
  curvature = parts[wound].1
  var owed = radians / curvature.abs(), last = wound, at = wound + way
  while owed > 0 and 0 <= at < parts.size {
    (length, curl) = parts[at]
    if curl == 0 or length == 0 {
      paid = min(owed, length)
      parts[at].0 -= paid
      parts[last].0 += paid
      owed -= paid
    } else if curl == curvature {
      at += way
      last = at
      parts[last] = (0, curvature)
    } else {
      parts[last].0 += owed
      parts[at - way].0 = -owed
      break
    }

    at += way
  }

  last
}

// The bar on the bench. Straight i is run 3 * i, and `last_wound` is where the bar leaves the post.
pub data Lie { runs: List<Run>, last_wound: Size }

pub fn Lie.leaves_post_at(self, holds_a: Bool) -> Place {
  run = @runs[@last_wound]
  if holds_a { run.place(run.length) } else { run.start }
}

pub fn runs(job: Job, step_index: Size, pulled: F64) -> List<Run> {
  lie(job, step_index, pulled).runs
}

// How the bar lies when a step has been pulled so many degrees.
pub fn lie(job: Job, step_index: Size, pulled: F64) -> Lie {
  step = job.steps[step_index]
  (holds_a, past_angle) = (step.held is :a, pulled - number(job.bar.bends[step.bend].angle))
  var parts = recipe(job, step_index, pulled)
  way = if holds_a { 1 } else { -1 }
  last_wound = wind_on(edit parts, wound_index(job, step_index), way, past_angle.to_radians())

  var found = List<Run>(), start: Place = (0, 0), course = 0.0
  for (length, curvature) in parts {
    run = Run { start, course, length, curvature }
    found.push(run)
    (start, course) = (run.place(length), course + length * curvature)
  }

  wound = found[wound_index(job, step_index)]
  center = wound.place(0, 1 / wound.curvature)
  tilt = if holds_a { wound.course } else { wound.course + wound.length * wound.curvature + pi }
  goes_left = (wound.curvature > 0) == holds_a
  mirror = if goes_left == (job.bench.pull_direction is :counterclockwise) { 1.0 } else { -1.0 }

  // The bar that was only owed isn't there.
  if found.find_where(run => run.length < -1e-9) is some(owing) {
    found[last_wound] = found[last_wound].shortened(-found[owing].length, not holds_a)
    for index in min(last_wound + 1, owing)..=max(last_wound - 1, owing) {
      found[index] = found[last_wound].shortened(found[last_wound].length, holds_a)
    }
  }

  on_bench = found.map(run => {
    (x, y) = (run.start.0 - center.0, run.start.1 - center.1)
    Run {
      start: (x * tilt.cos() + y * tilt.sin(), (y * tilt.cos() - x * tilt.sin()) * mirror),
      course: (run.course - tilt) * mirror,
      length: run.length,
      curvature: run.curvature * mirror,
    }
  })

  Lie { runs: on_bench, last_wound }
}

// It's negative inside.
fn distance_to_run(place: Place, run: Run, half: F64) -> F64 {
  (x, y) = (place.0 - run.start.0, place.1 - run.start.1)
  (cos, sin) = (run.course.cos(), run.course.sin())
  (ahead, left) = (x * cos + y * sin, y * cos - x * sin)
  if run.curvature == 0 {
    return distance_to_corner(max(-ahead, ahead - run.length), left.abs() - half)
  }

  to_face = min(
    distance_to_line(place, run.place(0, -half), run.place(0, half)),
    distance_to_line(place, run.place(run.length, -half), run.place(run.length, half)),
  )
  radius = 1 / run.curvature.abs()
  outward = radius - left * run.curvature * radius
  if not (0 < ahead.atan2(outward) * radius < run.length) { return to_face }
  max((ahead.hypot(outward) - radius).abs() - half, -to_face)
}

// A gap is measured only up to this.
const widest = 0.5

// Halves a line until each bit is either far from the thing or short enough to have just one dip.
fn least_between(low: F64, high: F64, length: F64, measure: fn(F64) -> F64) -> F64 {
  var least = widest, bits: List<(F64, F64, F64)> = [(low, high, length)]
  while bits.pop() is some((from, to, size)) {
    middle = (from + to) / 2
    if measure(middle) - size / 2 >= least { continue }
    if size > 4 {
      bits.extend([(from, middle, size / 2), (middle, to, size / 2)])
      continue
    }

    var near = from, far = to
    for _ in 0..36 {
      third = (far - near) / 3
      if measure(near + third) < measure(far - third) { far -= third } else { near += third }
    }

    least = min(least, min(measure(near), min(measure(from), measure(to))))
    if least < -widest { break }
  }

  least
}

// The least distance from the run's two sides and two faces.
fn least_round(run: Run, half: F64, measure: fn(Place) -> F64) -> F64 {
  if measure(run.place(run.length / 2)) > run.length / 2 + half + widest { return widest }

  var least = widest
  for across in [-half, half] {
    side = run.length * (1 - across * run.curvature)
    least =
      min(least, least_between(0, run.length, side, along => measure(run.place(along, across))))
  }

  for along in [0, run.length] {
    least =
      min(least, least_between(-half, half, 2 * half, across => measure(run.place(along, across))))
  }

  least
}

// A thing that's small enough may be wholly inside the iron.
fn center_of(outline: Outline) -> Place? {
  match outline {
    :wall(_) => none
    :block(block) => (number(block.x), number(block.y))
    :round(round) => (number(round.x), number(round.y))
  }
}

// Each of these is negative for an overlap.
pub data Gaps { obstacles: List<F64>, post: F64, itself: F64 }

pub fn gaps(job: Job, step_index: Size, pulled: F64) -> Gaps {
  Lie { runs: bar, last_wound } = lie(job, step_index, pulled)
  half = number(job.bar.thickness) / 2
  var found = Gaps { obstacles: job.bench.obstacles.map(_ => widest), post: widest, itself: widest }
  for run in bar {
    found.post = min(found.post, distance_to_run((0, 0), run, half) - number(job.bench.post) / 2)
    for index, obstacle in job.bench.obstacles {
      edit least = found.obstacles[index]
      least =
        min(least, least_round(run, half, place => distance_to_outline(place, obstacle.outline)))
      if center_of(obstacle.outline) is some(center) {
        least = min(least, distance_to_run(center, run, half))
      }
    }
  }

  // Two runs that are both held, or that both swing, don't move toward each other.
  wound = wound_index(job, step_index)
  (low, high) = (min(wound, last_wound), max(wound, last_wound))

  // It takes more than half a circle for the bar to come back to itself. So places that are within
  // a quarter circle of each other's runs are only joined.
  quarter = (number(job.bench.post) / 2 + half) * pi / 2
  for first in 0..=high {
    for second in max(low, first + 1)..bar.size {
      (one, other) = (bar[first], bar[second])
      joined = max(quarter - bar[first + 1..second].sum(run => run.length), 0)
      found.itself = min(found.itself, gap_between(one, other.shortened(joined, true), half))
      if joined > 0 {
        found.itself = min(found.itself, gap_between(one.shortened(joined, false), other, half))
      }
    }
  }

  found
}

fn gap_between(one: Run, other: Run, half: F64) -> F64 {
  if one.length <= 0 or other.length <= 0 { return widest }
  min(
    least_round(one, half, place => distance_to_run(place, other, half)),
    least_round(other, half, place => distance_to_run(place, one, half)),
  )
}
