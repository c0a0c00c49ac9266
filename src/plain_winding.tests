// A slow, plain model of a pull round a real post. For every angle, it follows the whole bar from
// end A, and then moves it onto the post. It shares no geometry with the program.
import math { pi }
import ./job { Job }
import ./plain_swing { Place, is_bent, number }

// A straight, or a bend whose curvature is positive to the left. The course is in radians.
pub data Run { start: Place, course: F64, length: F64, curvature: F64 }

// The place that's so far along it, and so far to its left.
pub fn Run.place(self, along: F64, across: F64 = 0) -> Place {
  turn = along * @curvature
  chord = if @curvature == 0 { along } else { 2 * (turn / 2).sin() / @curvature }
  (halfway, last) = (@course + turn / 2, @course + turn)
  (
    @start.0 + chord * halfway.cos() - across * last.sin(),
    @start.1 + chord * halfway.sin() + across * last.cos(),
  )
}

// Lengths and curvatures from end A. Each straight has one, and each bend has two: the part that
// has been wound, which is toward the held end, and the part that hasn't.
fn recipe(job: Job, step_index: Size, pulled: F64) -> List<(F64, F64)> {
  step = job.steps[step_index]
  radius = (number(job.bench.post) + number(job.bar.thickness)) / 2
  var parts = List<(F64, F64)>(), straight = number(job.bar.first_straight)
  for index, bend in job.bar.bends {
    angle = number(bend.angle).to_radians()
    parts.push((straight - radius * (angle / 2).tan(), 0))
    straight = number(bend.straight) - radius * (angle / 2).tan()

    made = if index == step.bend {
      pulled.to_radians()
    } else if is_bent(job, step_index, index) {
      angle
    } else {
      0
    }

    wound = (radius * made, (if bend.side is :left { 1.0 } else { -1.0 }) / radius)
    rest = (radius * (angle - made), 0.0)
    parts.extend(if step.held is :a { [wound, rest] } else { [rest, wound] })
  }

  parts.push((straight, 0))
  parts
}

fn wound_index(job: Job, step_index: Size) -> Size {
  3 * job.steps[step_index].bend + if job.steps[step_index].held is :a { 1 } else { 2 }
}

// The bar on the bench, when a step has been pulled so many degrees. Straight i is run 3 * i.
pub fn runs(job: Job, step_index: Size, pulled: F64) -> List<Run> {
  var found = List<Run>(), start: Place = (0, 0), course = 0.0
  for (length, curvature) in recipe(job, step_index, pulled) {
    run = Run { start, course, length, curvature }
    found.push(run)
    (start, course) = (run.place(length), course + length * curvature)
  }

  (wound, holds_a) = (found[wound_index(job, step_index)], job.steps[step_index].held is :a)
  center = wound.place(0, 1 / wound.curvature)
  tilt = if holds_a { wound.course } else { wound.course + wound.length * wound.curvature + pi }
  goes_left = (wound.curvature > 0) == holds_a
  mirror = if goes_left == (job.bench.pull is :counterclockwise) { 1.0 } else { -1.0 }
  found.map(run => {
    (x, y) = (run.start.0 - center.0, run.start.1 - center.1)
    Run {
      start: (x * tilt.cos() + y * tilt.sin(), (y * tilt.cos() - x * tilt.sin()) * mirror),
      course: (run.course - tilt) * mirror,
      length: run.length,
      curvature: run.curvature * mirror,
    }
  })
}
