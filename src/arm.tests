import ./geometry { point }
import ./measure { Degrees, Length }
import ./samples { job_of, random_job_on_post }

fn is_at(place: Point, x: F64, y: F64) -> Bool { (place - point(x, y)).length() < 1e-9 }

// Lays out a bar with its second bend at the post, and its third still unbent.
fn arm_of(end: End, grip: Grip) -> Arm {
  bar = job_of(10, [(90, 20), (90, 30), (90, 40), (-90, 50)]).bar
  lay_out(bar, Bench {}, [90, 0, 0, -90], 1, end, grip)
}

test "an unbent mark doesn't end a leg" {
  arm = arm_of(:b, Grip { held: :a, face: :up })
  expect arm.legs.size == 2 and is_at(arm.legs[0].to, 70, 0) and is_at(arm.tip, 70, -50)
  expect arm.marks.map(mark => mark.bend) == [2, 3] and is_at(arm.marks[0].near, 30, 0)
}

test "a flip mirrors the bar, and changing ends turns it half round" {
  expect is_at(arm_of(:a, Grip { held: :a, face: :up }).tip, -20, 10)
  expect is_at(arm_of(:a, Grip { held: :a, face: :down }).tip, -20, -10)
  expect is_at(arm_of(:a, Grip { held: :b, face: :up }).tip, 20, -10)
  expect is_at(arm_of(:b, Grip { held: :b, face: :down }).tip, -70, -50)
}

test "the bar next to the post is dropped, even round a corner" {
  arm = arm_of(:a, Grip { held: :a, face: :up })
  expect arm.legs_beyond(5).size == 2 and is_at(arm.legs_beyond(5)[0].1.from, -5, 0)
  expect arm.legs_beyond(24) is [(1, leg)] and is_at(leg.from, -20, 4)
  expect arm.legs_beyond(31).is_empty()
}

test "the bar next to the post is kept by itself, even round a corner" {
  arm = arm_of(:a, Grip { held: :a, face: :up })
  expect arm.legs_within(5) is [(0, leg)] and is_at(leg.from, 0, 0) and is_at(leg.to, -5, 0)
  expect arm.legs_within(24) is [(0, first), (1, second)]
    and is_at(first.to, -20, 0)
    and is_at(second.to, -20, 4)
  expect arm.legs_within(31) is [_, (1, last)] and is_at(last.to, -20, 10)
}

test "a leg is within or beyond a length just as its straights add up" (numbers: [(u8, u8); 4]) {
  bends = numbers.map(
    ((turn, straight)) => (Degrees.units(1 + 7 * Int(turn)), Length.units(1 + Int(straight)))
  )
  bar = job_of(0.3, bends).bar
  whole = finished(bar, 0)
  for last in 0..=bends.size {
    length = to_float(bar.mark(last))
    within = whole.legs_within(length)
    beyond = whole.legs_beyond(length)
    expect within.size == last + 1 and (within + beyond).map(((_, leg)) => leg) == whole.legs
  }
}

test "the finished bar turns left and right as it's read from end A" {
  whole = finished(job_of(10, [(90, 20), (-90, 30)]).bar, 0)
  expect whole.legs.size == 3 and is_at(whole.marks[1].near, 10, 20) and is_at(whole.tip, 40, 20)
}

test "round a post, it's the same ornament with its corners rounded" (seed: u64) {
  job = random_job_on_post(seed, 30, scale: each(1, 15))
  (sharp, round) = (finished(job.bar, 0), finished(job.bar, job.bench.post))
  expect (round.tip - sharp.tip).length() < 1e-6 and round.arcs.size == job.steps.size
  for index, leg in round.legs {
    expect [leg.from, leg.to].all(end => (sharp.legs[index].nearest_to(end) - end).length() < 1e-6)
  }
}
