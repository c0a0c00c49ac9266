import ./grip { End }
import ./measure { Degrees, Length }
import ./samples { job_of, random_job, wall }

fn outcome_within(max_tries: Size, job: Job) -> Outcome {
  var search = Search.new(job)
  for _ in 0..max_tries {
    outcome = search.advance()
    if outcome is not :still_looking { return outcome }
  }

  :still_looking
}

// Tries every order and every choice of ends for the steps from this one on.
fn can_be_finished(job: Job, index: Size) -> Bool {
  if index == job.steps.size { return true }
  for other in index..job.steps.size {
    for end in End.all {
      var trial = copy job
      trial.swap_steps(index, other)
      trial.hold(index, end)
      if strike_of(trial, index) is none and can_be_finished(trial, index + 1) { return true }
    }
  }

  false
}

fn is_clear(job: Job) -> Bool {
  List.filled_by(job.steps.size, index => strike_of(job, index)).all(strike => strike is none)
}

test "a clear order is left as it is" {
  job = each(job_of(100, []), job_of(100, [(90, 100), (-90, 100)]))
  expect outcome_within(10, job) == :found(job)
}

test "if holding the other end is enough, the order stays" {
  var job = job_of(100, [(90, 100), (-90, 1000)])
  job.bench.obstacles.push(wall(:back, 500))
  expect outcome_within(20, job) is :found(suggestion)
    and suggestion.steps == [Step { bend: 0, held: :b }, Step { bend: 1, held: :b }]
}

test "each walk finds an order just when trying every order does" {
  var mended = 0, hopeless = 0
  for seed in 0..400 {
    job = random_job(u64(seed), 5)
    is_possible = can_be_finished(job, 0)
    for way in Way.all {
      var walk = Walk.new(way, job.steps.size), progress = Progress.walking
      while progress is :walking { progress = walk.advance(job) }
      expect (progress is :arrived(_)) == is_possible
      if progress is :arrived(steps) {
        expect job.reordered(steps) is some(found) and is_clear(found)
      }
    }

    var hunter = Search.new(job)
    while is_possible and hunter.hunt is not none { expect hunter.hunt_for_knot() is :walking }

    outcome = outcome_within(2000, job)
    expect if is_possible { outcome is :found(_) } else { outcome is :impossible }
    if not is_possible { hopeless += 1 } else if not is_clear(job) { mended += 1 }
  }

  expect mended > 30 and hopeless > 30
}

test "a bar that's too long for the shop is ruled out at once" {
  var job = job_of(100, List.filled_by(40, index => zigzag(index)))
  job.bench.obstacles = [wall(:left, 1000), wall(:right, 1000)]
  expect outcome_within(300, job) is :impossible
}

test "a ring of forty bends that closes on itself is ruled out at once" {
  side: (Degrees, Length) = (9, 100)
  expect outcome_within(300, job_of(100, List.filled(40, side))) is :impossible
}

test "one knot among forty easy bends is found quickly" {
  easy = List.filled_by(20, index => zigzag(index))
  knot: List<(Degrees, Length)> = [(120, 40), (120, 70)]
  expect outcome_within(2000, job_of(100, easy + knot + easy)) is :impossible
}

fn zigzag(index: Int) -> (Degrees, Length) {
  (if index % 2 == 0 { 90 } else { -90 }, 100)
}
