// Jobs for the tests, written by hand or generated.
import random
import ./allowance { needed_for }
import ./bar { Bend, Side }
import ./bench { Block, Direction, Obstacle, Outline, Round, Wall }
import ./grip { End, PullDirection }
import ./job { Job }
import ./measure { Degrees, Length, Offset, PostDiameter, Springback, Tenths }

// A 10 mm bar. Each pair is a turn, positive to the left, and the straight after it.
pub fn job_of(first_straight: Length, bends: [(Degrees, Length)]) -> Job {
  var job = Job.new(10, first_straight)
  for index, (turn, straight) in bends {
    side: Side = if turn > 0 { :left } else { :right }
    job.insert_bend(index, Bend { side, angle: turn.abs(), straight })
  }

  job
}

pub fn ell() -> Job { job_of(100, [(90, 500)]) }

// It's 300 by 200, and its ends meet in one long side.
pub fn frame(end: Length) -> Job { job_of(end, [(90, 200), (90, 300), (90, 200), (90, end)]) }

// Its ends meet at a corner, so no order can make it.
pub fn closed_square() -> Job { job_of(200, [(90, 200), (90, 200), (90, 200)]) }

pub fn beside(take job: Job, take obstacle: Obstacle) -> Job {
  job.bench.obstacles.push(obstacle)
  job
}

pub fn on_post(post: PostDiameter, take job: Job) -> Job {
  job.bench.post = post
  job
}

pub fn springy(springback: Springback, take job: Job) -> Job {
  job.set_springback(springback)
  job
}

// It has as much as it can take, or else some lesser amount.
pub fn with_random_springback(seed: u64, take job: Job) -> Job {
  var rng = random.new(seed ^ 0x5b)
  most = min(1799 - (job.bar.bends.map(bend => bend.angle.units).max() else 0), 150)
  springy(Degrees.units(if rng.below(3) == 0 { most } else { rng.below(most + 1) }), job)
}

fn set_straight(edit job: Job, index: Size, straight: Length) {
  if index == 0 {
    job.set_first_straight(straight)
  } else {
    job.set_bend(index - 1, Bend { ..job.bar.bends[index - 1], straight })
  }
}

// Each straight that's too short is given the length that the card asks for.
pub fn lengthened(take job: Job) -> Job {
  for index in 0..=job.bar.bends.size {
    least = needed_for(job.bar, job.bench.post, index) else continue
    set_straight(edit job, index, least)
  }

  job
}

pub fn wall(direction: Direction, distance: Length) -> Obstacle {
  Obstacle { name: "wall", outline: :wall(Wall { direction, distance }) }
}

pub fn pin(x: Offset, y: Offset, diameter: Length) -> Obstacle {
  Obstacle { name: "pin", outline: :round(Round { x, y, diameter }) }
}

pub fn block(x: Offset, y: Offset, side: Length) -> Obstacle {
  Obstacle { name: "block", outline: :block(Block { x, y, width: side, depth: side }) }
}

pub fn nearest_tenth(value: F64) -> Tenths {
  Tenths.from_float(value, :half_up) else panic("lengths have limits")
}

fn between(edit rng: random.Rng, low: Int, high: Int) -> Tenths {
  Tenths.units(low * 10 + rng.below((high - low) * 10 + 1))
}

fn random_outline(edit rng: random.Rng, scale: Int) -> Outline {
  span = 400 * scale
  (x, y) = (between(edit rng, -span, span), between(edit rng, -span, span))
  bulk = if scale > 1 and rng.below(2) == 0 { scale } else { 1 }
  match rng.below(3) {
    0 => :wall(Wall {
      direction: Direction.all[rng.below(4)],
      distance: between(edit rng, 50 * scale, 600 * scale),
    })
    1 => :block(Block {
      x,
      y,
      width: between(edit rng, 1, 150 * bulk),
      depth: between(edit rng, 1, 150 * bulk),
    })
    else => :round(Round { x, y, diameter: between(edit rng, 1, 60 * bulk) })
  }
}

// A long bar still has some short straights.
fn random_straight(edit rng: random.Rng, scale: Int) -> Length {
  between(edit rng, 1, if scale > 1 and rng.below(5) > 0 { 200 * scale } else { 200 })
}

// A shuffled job, on a bench that's crowded enough for clear and blocked steps both to be common.
// Its straights are up to 200 mm times the scale, which spreads the bench out too. The bar and half
// of the obstacles stay as thin as they were.
pub fn random_job(seed: u64, max_bends: Size, scale: Int = 1) -> Job {
  var rng = random.new(seed)
  var job = Job.new(between(edit rng, 1, 16), random_straight(edit rng, scale))
  for index in 0..rng.below(max_bends + 1) {
    angle = if rng.below(3) == 0 { 90 } else { between(edit rng, 1, 179) }
    bend = Bend { side: Side.all[rng.below(2)], angle, straight: random_straight(edit rng, scale) }
    job.insert_bend(rng.below(index + 1), bend)
    job.hold(index, End.all[rng.below(2)])
  }

  job.bench.pull_direction = PullDirection.all[rng.below(2)]
  for index in 0..rng.below(4) {
    job.bench.obstacles.push(Obstacle {
      name: "thing {index}",
      outline: random_outline(edit rng, scale),
    })
  }

  job
}

pub fn random_job_on_post(seed: u64, max_bends: Size, scale: Int = 1) -> Job {
  on_random_post(seed, random_job(seed, max_bends, scale))
}

// Its bends are close together and mostly go one way, so it curls back to the post and to itself.
pub fn curly_job_on_post(seed: u64) -> Job {
  var rng = random.new(seed)
  var job = Job.new(between(edit rng, 1, 16), between(edit rng, 1, 80))
  for index in 0..3 + rng.below(3) {
    side: Side = if rng.below(6) == 0 { :right } else { :left }
    bend = Bend { side, angle: between(edit rng, 20, 140), straight: between(edit rng, 1, 80) }
    job.insert_bend(rng.below(index + 1), bend)
    job.hold(index, End.all[rng.below(2)])
  }

  job.bench.pull_direction = PullDirection.all[rng.below(2)]
  on_random_post(seed, job)
}

// Its bends, which are often very slight or very sharp, are so close together that the springback
// runs from one into the next. They're made in any order.
pub fn cramped_job_on_post(seed: u64) -> Job {
  var rng = random.new(seed)
  var job = Job.new(between(edit rng, 1, 16), 0.1)
  for index in 0..2 + rng.below(4) {
    angle: Degrees = match rng.below(4) {
      0 => Degrees.units(1 + rng.below(50))
      1 => between(edit rng, 100, 175)
      2 => 90
      else => between(edit rng, 5, 100)
    }

    side: Side = if rng.below(3) == 0 { :right } else { :left }
    job.insert_bend(rng.below(index + 1), Bend { side, angle, straight: 0.1 })
    job.hold(index, End.all[rng.below(2)])
  }

  job.bench.pull_direction = PullDirection.all[rng.below(2)]
  job.bench.post = Length.units(1 + rng.below(if rng.below(5) == 0 { 30 } else { 1200 }))
  job = lengthened(with_random_springback(seed, job))
  for index in 0..=job.steps.size {
    most = [0, 0, 3, 60][rng.below(4)]
    set_straight(edit job, index, job.bar.straight(index) + between(edit rng, 0, most))
  }

  for _ in 0..rng.below(3) {
    job.bench.obstacles.push(pin(between(edit rng, -150, 150), between(edit rng, -150, 150), 20))
  }

  job
}

// Each straight is lengthened by what its bends take, or sometimes is only just long enough for
// them.
fn on_random_post(seed: u64, take job: Job) -> Job {
  var rng = random.new(~seed)
  post = Length.units(1 + rng.below(if rng.below(5) == 0 { 30 } else { 1200 }))
  job.bench.post = post
  setbacks = job.bar.bends.map(
    bend => F64((post + job.bar.thickness).units) / 2
      * (F64(bend.angle.units) / 20).to_radians().tan()
  )
  for index in 0..=setbacks.size {
    taken = setbacks[max(index - 1, 0)..min(index + 1, setbacks.size)].sum()
    least = Tenths.units(taken.ceil().to_int() else panic("lengths have limits"))
    straight = if least > 0 and rng.below(4) == 0 { least } else { least + job.bar.straight(index) }
    set_straight(edit job, index, straight)
  }

  job
}
