// Pulls whose springback runs out of straight at a bend that's already made.
import ./grip { PullDirection }
import ./job { Job }
import ./measure { Degrees, Length, Springback }
import ./samples { beside, job_of, on_post, springy, wall }
import ./smith { after_search }
import ./verdicts { verdicts }

// Both of its bends are made holding end B.
fn tight_u(first: Length, middle: Length, springback: Springback) -> Job {
  var job = springy(springback, on_post(30, job_of(first, [(90, middle), (90, 1000)])))
  for index in 0..2 { job.hold(index, :b) }
  job
}

test "a tight U wraps round the post" {
  (middle, springback) = each((Length.units(400), Degrees.units(1)), (40, 3), (40, 15), (40.5, 3))
  expect verdicts(beside(tight_u(100, middle, springback), wall(:back, 300))) == ["clear", "clear"]
}

test "an order is found for a tight U that has to wrap round the post" {
  var job = beside(tight_u(100, 40, 3), wall(:back, 300))
  for index in 0..2 { job.hold(index, :a) }
  expect after_search(job).sees("Suggested order")
}

test "the leg beyond a tight U closes on the held end" {
  var job = tight_u(200, 40, 15)
  job.bench.pull_direction = each(PullDirection.all)
  expect verdicts(job) == ["clear", "the bar strikes itself at 99.7°"]
}

test "a bend that curls away doesn't strike the one that it's joined to" {
  var job = springy(15, on_post(30, job_of(160, [(164.9, 151.1), (1, 20.2), (-90, 100)])))
  job.hold(0, :b)
  job.swap_steps(1, 2)
  expect verdicts(job) == ["clear", "clear", "clear"]
}
