import math { pi }
import ./measure { Degrees, Length }
import ./samples { ell, job_of, on_post, random_job_on_post }

test "a mark is the end of its arc that's nearer the held end" {
  var job = on_post(30, job_of(149, [(90, 200), (90, 300), (90, 200), (90, 149)]))
  expect marking(job) == Marking { cut: 963.7, marks: [129, 320.4, 611.8, 803.2] }
  job.hold(1, :b)
  job.swap_steps(1, 3)
  expect marking(job) == Marking { cut: 963.7, marks: [129, 351.8, 611.8, 803.2] }
  for index in 0..4 { job.hold(index, :b) }
  expect marking(job) == Marking { cut: 963.7, marks: [160.4, 351.8, 643.2, 834.7] }
}

test "half a tenth goes up" { expect marking(on_post(29.9, ell())).marks == [80.1] }

test "rounding doesn't build up over a thousand bends" {
  (post, straight) = each((Length.units(300), Length.units(500)), (99_990, 100_000))
  stair: (Degrees, Length) = (90, straight)
  found = marking(on_post(post, job_of(straight, List.filled(1000, stair))))
  radius = to_float(post) / 2 + 5
  pitch = to_float(straight) - 2 * radius + radius * pi / 2
  for index, mark in found.marks {
    expect (to_float(mark) - (to_float(straight) - radius + F64(index) * pitch)).abs() <= 0.05
  }

  expect (to_float(found.cut) - (to_float(straight) + 1000 * pitch)).abs() <= 0.05
}

// This works back from each mark to where the lines of its two straights cross. `last_corner` is
// where the corner before would be on the unbent bar, if it were measured back along its straight.
test "a bar that's bent at its marks has its corners where they were drawn" (seed: u64) {
  job = random_job_on_post(seed, 30, scale: each(1, 15))
  found = marking(job)
  radius = to_float(job.bench.post) / 2 + to_float(job.bar.thickness) / 2
  var last_corner = 0.0
  for index, bend in job.bar.bends {
    angle = to_float(bend.angle).to_radians()
    holds_b = job.steps.any(step => step.bend == index and step.held is :b)
    arc_start = to_float(found.marks[index]) - if holds_b { radius * angle } else { 0 }
    to_corner = radius * (1 - angle.cos()) / angle.sin()
    expect (arc_start + to_corner - last_corner - to_float(job.bar.straight(index))).abs()
      < 0.050001
    last_corner += to_float(job.bar.straight(index)) + radius * angle - 2 * to_corner
  }

  last = to_float(job.bar.straight(job.steps.size))
  expect (to_float(found.cut) - last_corner - last).abs() < 0.050001
}
