import ./samples { job_of, random_job }

fn three_bends() -> Job { job_of(100, [(90, 50), (-45, 60), (30, 70)]) }

fn order(job: Job) -> List<Size> { job.steps.map(step => step.bend) }

test "the half-finished shapes follow the order" {
  var job = three_bends()
  job.swap_steps(0, 2)
  job.hold(1, :b)
  expect job.shape_after(0) == [0, 0, 0] and job.shape_after(1) == [0, 0, 30]
  expect job.shape_after(2) == [0, -45, 30] and job.shape_after(3) == [90, -45, 30]
}

test "a new bend is made last, and the others keep their order and their ends" {
  var job = three_bends()
  job.swap_steps(0, 2)
  job.hold(0, :b)
  job.insert_bend(1, Bend { side: :left, angle: 10, straight: 5 })
  expect order(job) == [3, 2, 0, 1] and job.steps[0].held == :b

  job.remove_bend(0)
  expect order(job) == [2, 1, 0] and job.shape_after(3) == [10, -45, 30]
}

test "removing a new bend gives the job back" (seed: u64, place: u8) {
  original = random_job(seed, 8)
  index = Int(place) % (original.steps.size + 1)
  var job = copy original
  job.insert_bend(index, Bend { side: :left, angle: 10, straight: 5 })
  job.remove_bend(index)
  expect job == original
}

test "an order is accepted only if it makes each bend once" {
  bends: List<Size> = [each(0..4), each(0..4), each(0..4)]
  steps = bends.map(bend => Step { bend, held: :b })
  expect (three_bends().reordered(steps) is not none) == (bends.sorted() == [0, 1, 2])
  expect three_bends().reordered(steps[..2]) is none
}
