import random
import ./allowance { too_short_count }
import ./bar { Side }
import ./bench { Direction }
import ./grip { End, PullDirection }
import ./measure { PostDiameter, Springback }
import ./samples {
  closed_square, cramped_job_on_post, curly_job_on_post, job_of, on_post, pin, random_job,
  random_job_on_post, springy, wall, with_random_springback,
}
import ./verdicts { is_clear }
import /test/shuffle { shuffled }

fn outcome_within(max_tries: Size, job: Job) -> Outcome {
  var search = Search.new(job)
  for _ in 0..max_tries {
    outcome = search.advance()
    if outcome is not :still_looking { return outcome }
  }

  :still_looking
}

// Tries every order and every choice of ends for the steps from this one on.
fn can_be_finished(job: Job, index: Size) -> Bool {
  if index == job.steps.size { return true }
  for other in index..job.steps.size {
    for end in End.all {
      var trial = copy job
      trial.swap_steps(index, other)
      trial.hold(index, end)
      if strike_of(trial, index) is none and can_be_finished(trial, index + 1) { return true }
    }
  }

  false
}

test "a clear order is left as it is" {
  job = each(job_of(100, []), job_of(100, [(90, 100), (-90, 100)]))
  expect outcome_within(10, job) == :found(job)
}

test "the mender starts from the smith's order" {
  var job = job_of(100, [(90, 100), (-90, 1000)])
  job.swap_steps(0, 1)
  expect mended_within(3, job) == job
  job.bench.obstacles.push(wall(:back, 500))
  expect mended_within(3, job)?.steps == [Step { bend: 1, held: :b }, Step { bend: 0, held: :a }]
}

test "the mender carries on through its fresh starts when no order works" {
  expect mended_within(20_000, closed_square()) is none
}

test "if holding the other end is enough, the order stays" {
  var job = job_of(100, [(90, 100), (-90, 1000)])
  job.bench.obstacles.push(wall(:back, 500))
  expect outcome_within(20, job) is :found(suggestion)
    and suggestion.steps == [Step { bend: 0, held: :b }, Step { bend: 1, held: :b }]
}

test "each walk finds an order just when trying every order does" {
  jobs = List.filled_by(400, seed => random_job(u64(seed), 5))
  expect_answers(jobs, job => can_be_finished(job, 0))
}

test "round a real post, each walk finds an order just when trying every order does" {
  set_time_limit(120s)
  jobs = List.filled_by(600, seed => {
    if seed % 3 == 0 { curly_job_on_post(u64(seed)) } else { random_job_on_post(u64(seed), 5) }
  })

  expect_answers(jobs, job => can_be_finished(job, 0))
}

test "with springback, on either kind of post, each walk finds an order just when there is one" {
  set_time_limit(120s)
  jobs = List.filled_by(450, index => {
    seed = u64(index)
    with_random_springback(seed, match index % 3 {
      0 => random_job(seed, 5)
      1 => random_job_on_post(seed, 5)
      else => curly_job_on_post(seed)
    })
  })

  expect_answers(jobs, job => can_be_finished(job, 0))
}

test "with bends that are cramped together, each walk finds an order just when there is one" {
  set_time_limit(120s)
  jobs = List.filled_by(300, seed => cramped_job_on_post(u64(seed)))
  expect_answers(jobs, has_clear_order)
}

// The hairpin's corner is drawn 229 mm beyond its iron, and that would be in the wall.
test "a stretch isn't blamed for a corner that's only on the drawing" {
  var job = on_post(30, job_of(400, [(90, 400), (-170, 240)]))
  job.bench.obstacles.push(wall(:back, 300))
  expect is_clear(job)
  expect_answer(job, true, max_tries: 100)
}

test "a stretch that would have no end is passed over" {
  slight = on_post(30, job_of(100, [(60, 11.6), (0.1, 100)]))
  expect too_short_count(slight) == 0 and cut_out(slight, 1, 1) is none
  expect_answer(slight, true, max_tries: 100)
}

test "a bar that's too long for the shop is ruled out at once" {
  var job = job_of(100, List.filled_by(40, index => zigzag(index)))
  job.bench.obstacles = [wall(:left, 1000), wall(:right, 1000)]
  expect outcome_within(300, job) is :impossible
}

test "a ring of forty bends that closes on itself is ruled out at once" {
  side: (Degrees, Length) = (9, 100)
  expect outcome_within(300, job_of(100, List.filled(40, side))) is :impossible
}

test "one knot among forty easy bends is found quickly" {
  easy = List.filled_by(20, index => zigzag(index))
  knot: List<(Degrees, Length)> = [(120, 40), (120, 70)]
  expect outcome_within(2000, job_of(100, easy + knot + easy)) is :impossible
  expect outcome_within(2000, on_post(10, job_of(100, easy + knot + easy))) is :impossible
}

test "a knot that only the springback ties is found quickly" {
  easy = List.filled_by(20, index => zigzag(index))
  narrow_u: List<(Degrees, Length)> = [(-90, 20), (-90, 100), (90, 100)]
  job = job_of(100, easy + [(90, 100)] + narrow_u + easy)
  expect is_clear(job)
  expect outcome_within(2000, springy(15, job)) is :impossible
}

// The second corner passes the pin with no room at all.
test "a graze doesn't rule out a bar that has an order which is marked clear" {
  var job = job_of(440, [(90, 240), (120, 100), (-30, 50)])
  job.bench.obstacles.push(pin(200, 150, 10))
  job.swap_steps(1, 2)
  job.swap_steps(0, 1)
  expect (outcome_within(2000, job) is :impossible) == not can_be_finished(job, 0)
}

fn zigzag(index: Int) -> (Degrees, Length) {
  (if index % 2 == 0 { 90 } else { -90 }, 100)
}

// A job whose order is clear, but with no room to spare at any wall. Most random bars of this many
// bends cross themselves, so this one is grown a bend at a time.
fn tight_job(
  edit rng: random.Rng,
  bend_count: Size,
  post: PostDiameter = 0,
  springback: Springback = 0,
) -> Job {
  var job = springy(springback, on_post(post, Job.new(Length.units(10 + rng.below(150)), 100)))
  job.bench.pull_direction = PullDirection.all[rng.below(2)]
  while job.steps.size < bend_count {
    angle = Degrees.units(if rng.below(2) == 0 { 900 } else { 100 + rng.below(1500) })
    straight = Length.units(100 + rng.below(4000))
    var longer = copy job
    longer.insert_bend(rng.below(job.steps.size + 1), Bend {
      side: Side.all[rng.below(2)],
      angle,
      straight,
    })

    longer.hold(job.steps.size, End.all[rng.below(2)])
    if too_short_count(longer) == 0 and is_clear(longer) { job = longer }
  }

  for index, direction in Direction.all {
    job.bench.obstacles.push(wall(direction, 100_000))
    var too_near = 0, enough = 1 << 17
    while enough - too_near > 1 {
      distance = (too_near + enough) / 2
      job.bench.obstacles[index] = wall(direction, Length.units(distance))
      if is_clear(job) { enough = distance } else { too_near = distance }
    }

    job.bench.obstacles[index] = wall(direction, Length.units(enough))
  }

  job
}

// Makes one more bend in every way, keeping one clear order for each set of bends that's made.
fn has_clear_order(job: Job) -> Bool {
  var orders: List<Job> = [job]
  for index in 0..job.steps.size {
    var longer = Map<List<Size>, Job>()
    for order in orders {
      for other in index..job.steps.size {
        var trial = copy order
        trial.swap_steps(index, other)
        made = trial.steps[..=index].map(step => step.bend).sorted()
        for end in End.all {
          trial.hold(index, end)
          if not longer.has(made) and strike_of(trial, index) is none { longer[made] = trial }
        }
      }
    }

    orders = longer.values()
  }

  not orders.is_empty()
}

test "keeping one order for each set of bends is as good as trying every order" (seed: u64) {
  job = random_job(seed, 5)
  expect has_clear_order(job) == can_be_finished(job, 0)
}

fn mended_within(max_tries: Size, job: Job) -> Job? {
  var mender = Mender.new(job)
  for _ in 0..max_tries {
    steps = mender.advance(job) else continue
    return job.reordered(steps) else panic("it lost a step")
  }

  none
}

// The search has to agree with this answer, and so do each walk, the hunt and the mender alone.
fn expect_answer(job: Job, is_possible: Bool, max_tries: Size) {
  for way in Way.all {
    var walk = Walk.new(way, job.steps.size), progress = Progress.walking
    while progress is :walking { progress = walk.advance(job) }
    expect (progress is :arrived(_)) == is_possible
    if progress is :arrived(steps) {
      expect job.reordered(steps) is some(found) and is_clear(found)
    }
  }

  var hunter = Search.new(job)
  while is_possible and hunter.hunt is not none { expect hunter.hunt_for_knot() is :walking }

  mended = mended_within(if is_possible { max_tries } else { 100 }, job)
  expect if is_possible { mended is some(order) and is_clear(order) } else { mended is none }

  outcome = outcome_within(max_tries, job)
  expect if is_possible { outcome is :found(_) } else { outcome is :impossible }
}

// `has_order` gives each job's right answer. More than `enough` of the jobs have to need another
// order, and more than that have to have none, or else the test would show little.
fn expect_answers(
  jobs: [Job],
  has_order: fn(Job) -> Bool,
  max_tries: Size = 2000,
  enough: Size = 30,
) {
  var mended = 0, hopeless = 0
  for job in jobs {
    is_possible = has_order(job)
    expect_answer(job, is_possible, max_tries)
    if not is_possible { hopeless += 1 } else if not is_clear(job) { mended += 1 }
  }

  expect mended > enough and hopeless > enough
}

test "with six to twelve bends, the search finds an order just when there is one" {
  set_time_limit(120s)
  var rng = random.new(1), jobs = List<Job>()
  for round in 0..105 {
    var job = tight_job(edit rng, 6 + round % 7)
    job = shuffled(edit rng, job)
    edit obstacle = job.bench.obstacles[rng.below(4)]
    if edit obstacle.outline is :wall(near) {
      near.distance = Length.units(near.distance.units * (5 + rng.below(5)) / 10)
    }

    jobs.push(job)
  }

  expect_answers(jobs, has_clear_order, max_tries: 100_000, enough: 15)
}

test "an ornament of up to thirty bends that can be made is never ruled out" {
  set_time_limit(120s)
  post: PostDiameter = each(0, 30)
  var rng = random.new(2)
  for bend_count in 13..=30 {
    var job = tight_job(edit rng, bend_count, post)
    job = shuffled(edit rng, job)
    expect outcome_within(100_000, job) is :found(_)
  }
}

// This is all that the hunt takes for granted, and a search seldom lasts until its longer
// stretches.
test "a clear order stays clear for every stretch that the hunt cuts out" {
  set_time_limit(120s)
  post: PostDiameter = each(0, 30, 90)
  springback: Springback = each(0, 15)
  var rng = random.new(3)
  for bend_count in [7, 9, 12, 16, 20, 25] {
    job = tight_job(edit rng, bend_count, post, springback)
    for count in 1..bend_count {
      for first in 0..=bend_count - count {
        hunt = KnotHunt.start(job, first, count) else panic("no stretch")
        steps = job.steps
          .filter(step => first <= step.bend < first + count)
          .map(step => Step { ..step, bend: step.bend - first })
        expect hunt.stretch.reordered(steps) is some(order) and is_clear(order)
      }
    }
  }
}
