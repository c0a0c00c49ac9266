import random
import ./bar { Bend }
import ./grip { End }
import ./measure { Length, Tenths }
import ./plain_swing
import ./samples {
  beside, block, closed_square, ell, job_of, nearest_tenth, pin, random_job, wall,
  with_random_springback,
}
import ./verdicts { is_clear }

fn is_near(strike: Strike?, degrees: F64, contact: Contact) -> Bool {
  found = strike else return false
  found.contact == contact and (F64(found.position) / F64(degree) - degrees).abs() < 0.1
}

const tail_hits = Contact { part: :free, target: :obstacle(0) }
const hits_itself = Contact { part: :free, target: :itself }

test "a long tail strikes the wall, unless it's the end that's held" {
  var job = beside(job_of(100, [(90, 1000)]), wall(:back, 505))
  expect is_near(strike_of(job, 0), 30, tail_hits)
  job.hold(0, :b)
  expect strike_of(job, 0) is none
}

test "the pull decides where the tail goes, whichever side the bend is to" {
  var job = beside(job_of(100, [(each(90, -90), 1000)]), wall(:front, 505))
  expect strike_of(job, 0) is none
  job.bench.pull_direction = :clockwise
  expect is_near(strike_of(job, 0), 30, tail_hits)
}

test "a swing that starts and finishes clear can be blocked on the way" {
  swing = swing_of(beside(job_of(100, [(170, 1000)]), wall(:back, 505)), 0)
  expect swing.touch_at(0) is none and swing.touch_at(swing.finish) is none
  expect is_near(swing.first_strike(), 30, tail_hits)
}

test "the held end needs room to lie" {
  job = beside(job_of(600, [(90, 100)]), wall(:left, 500))
  expect is_near(strike_of(job, 0), 0, Contact { part: :held, target: :obstacle(0) })
}

test "an exact fit is a touch, and a tenth more is clear" {
  expect strike_of(beside(ell(), block(-10, 400, 10)), 0) is not none
  expect strike_of(beside(ell(), block(-10.1, 400, 10)), 0) is none
}

// The last bend is 500 mm from the post and the pin is 510, and neither fit comes at a round angle.
test "an exact fit in mid-swing is a touch" {
  (near, far) = each((300, 400), (400, 300))
  var job = job_of(100, [(90, Length.units(10 * near)), (90, Length.units(10 * far)), (135, 50)])
  job.swap_steps(0, 2)
  expect strike_of(beside(job, wall(:back, 505)), 2)?.contact == tail_hits
  expect strike_of(beside(job, pin(-142.8, 489.6, 10)), 2)?.contact == tail_hits
  expect strike_of(beside(job, wall(:back, 505.1)), 2) is none
}

test "the longest, thinnest tail doesn't jump the thinnest pin" {
  var job = beside(job_of(100, [(90, 100_000)]), pin(72_000, 54_000, 0.1))
  job.set_thickness(0.1)
  expect is_near(strike_of(job, 0), 36.87, tail_hits)
}

// The held arm curls round until its tip is just this far from the post, at 126.87 degrees. The
// free arm is straight, and is well clear of it at 125 and at 130.
fn hook(reach: Int, thickness: Length, free_length: Length) -> Job {
  var job = job_of(Length.units(6 * reach), [
    (90, Length.units(8 * reach)),
    (90, Length.units(12 * reach)),
    (170, free_length),
  ])
  job.set_thickness(thickness)
  job
}

test "a long tail doesn't jump the bar's own tip, however thin they are" {
  reach = each(1000, 1500, 3000, 12_000, 80_000)
  thickness: Length = each(0.1, 2, 10)
  var job = hook(reach, thickness, Length.units(10 * reach))
  job.bench.pull_direction = each(PullDirection.all)
  swing = swing_of(job, 2)
  expect List.filled_by(35, index => index * test_interval).all(at => swing.touch_at(at) is none)
  expect strike_of(job, 2) is some(strike)
    and strike.contact == hits_itself
    and 126 * degree < strike.position < 12_687 * degree / 100
}

// A millionth of a degree is half a millimeter out there, which is more than both tips are thick.
test "a tip doesn't jump another that's 30 km from the post" {
  jog: List<(Degrees, Length)> = [(90, 1000), (-90, 100_000), (-90, 1000), (90, 100_000)]
  run = List.filled(150, jog).flat_map(bends => bends)
  over: List<(Degrees, Length)> = [(90, 100_000), (90, 100_000)]
  round_post: List<(Degrees, Length)> = [(90, 99_999.7), (90.1, 50_000)]
  var job = job_of(100_000, over + run + round_post + run)
  job.set_thickness(0.1)
  last = job.steps.size - 1
  job.swap_steps(603, last)
  expect is_near(strike_of(job, last), 90, hits_itself)
}

// The corners of the two cuts overlap by less than a hundredth of a millimeter.
test "the bar's own tips touch at the closest fit, and a tenth of room is clear" {
  reach = each(1000, 3000, 80_000)
  closest_fit = Length.units(10 * reach) - 4
  expect strike_of(hook(reach, 10, closest_fit + each(0, 0.2)), 2)?.contact == hits_itself
  expect strike_of(hook(reach, 10, closest_fit - 0.1), 2) is none
}

// Each tip has a lip that's turned out of the way, so it's the outsides of two bends that pass.
fn lipped_hook(reach: Int, free_length: Length) -> Job {
  var job = hook(reach, 10, free_length)
  job.insert_bend(3, Bend { side: :left, angle: 135, straight: 50 })
  job.insert_bend(0, Bend { side: :right, angle: 90, straight: job.bar.first_straight })
  job.set_first_straight(50)
  job.swap_steps(2, 4)
  job
}

test "the bar's own bends touch at an exact fit, and a tenth of room is clear" {
  reach = each(1000, 3000, 80_000)
  exact_fit = Length.units(10 * reach) - 10
  expect strike_of(lipped_hook(reach, exact_fit + each(0, 0.2)), 4)?.contact == hits_itself
  expect strike_of(lipped_hook(reach, exact_fit - 0.1), 4) is none
}

// A corner that passes another touches it for far less than a stride. The free end's corner is at
// (5 * length, 5 * half), and a 3-4-5 turn brings it to a place that can be entered exactly.
test "the corner of a cut doesn't jump another corner that it fits exactly" {
  var rng = random.new(5)
  for _ in 0..300 {
    half = Length.units(1 + rng.below(40))
    length = 10 * half + Tenths.units(rng.below(10.pow(1 + rng.below(5))))
    (across, back) = (3 * length - 4 * half, 4 * length + 3 * half)
    for room in [Tenths.units(0), 0.1] {
      var job = beside(job_of(100, [(90, 5 * length - room)]), block(across + 5, back + 5, 10))
      job.set_thickness(10 * half)
      expect strike_of(job, 0)?.contact == if room == 0 { tail_hits } else { none }

      // The held arm curls round until the inner corner of its own cut is in such a place.
      (rise, run) = (4 * length + 2 * half, 6 * length + 4 * half)
      var curl = job_of(3 * length, [(90, rise), (90, run), (170, 5 * length - room)])
      curl.set_thickness(10 * half)
      curl.bench.pull_direction = PullDirection.all[rng.below(2)]
      expect strike_of(curl, 2)?.contact == if room == 0 { hits_itself } else { none }
    }
  }
}

test "a longer leg is tested wherever a shorter one is" (thickness: Length, reach: [Length; 2]) {
  half_thickness = to_float(thickness) / 2
  (shorter, longer) = (to_float(reach[0]), to_float(reach[0] + reach[1]))
  expect stride_for(half_thickness, shorter) % stride_for(half_thickness, longer) == 0
}

test "a frame strikes itself as it closes, unless a gap is left" {
  expect strike_of(closed_square(), 1) is none
  expect strike_of(closed_square(), 2)?.contact == hits_itself
  expect strike_of(job_of(200, [(90, 200), (90, 200), (90, 189)]), 2) is none
}

test "a tail strikes an earlier corner though the finished shape is clear" {
  var job = job_of(200, [(90, 100), (90, 150), (90, 80), (90, 100)])
  job.swap_steps(2, 3)
  swing = swing_of(job, 3)
  expect swing.first_strike()?.contact == hits_itself and swing.touch_at(swing.finish) is none
}

test "straights shorter than the bar is thick don't strike each other" {
  job = job_of(100, [(20, 4), (20, 4), (20, 4), (20, 4), (20, 100)])
  expect strike_of(job, each(0..5)) is none
}

test "long legs that cross are caught, however short the straight between them" {
  expect strike_of(job_of(100, [(100, 8), (100, 100)]), 1)?.contact == hits_itself
}

// The bar doubles back with a millimeter of room, and last of all its end is turned in.
test "a lip strikes the leg that it's bent into, even if it's no longer than the bar is thick" {
  var job = job_of(each(5, 10, 10.1), [(90, 200), (90, 11), (90, 300)])
  job.swap_steps(0, 1)
  job.swap_steps(1, 2)
  job.hold(2, each(:a, :b))
  expect strike_of(job, 0) is none and strike_of(job, 1) is none
  expect strike_of(job, 2)?.contact == hits_itself
}

// The held arm is just one thickness long, and the free one is under two.
test "a cut that's exactly a thickness from the post is still next to the post" {
  expect strike_of(job_of(2, [(45, 8), (165, 19)]), 1) is none
}

test "a hairpin isn't a strike" { expect strike_of(job_of(100, [(179, 100)]), 0) is none }

// A 10 mm bar, in a shuffled order, whose straights are mostly about as short as it's thick.
fn stubby_job(edit rng: random.Rng) -> Job {
  var job = Job.new(10, Length.units(10 + rng.below(150)))
  for index in 0..3 + rng.below(3) {
    bend = Bend {
      side: if rng.below(5) == 0 { :right } else { :left },
      angle: Degrees.units(300 + rng.below(1100)),
      straight: Length.units(10 + rng.below(if rng.below(2) == 0 { 150 } else { 500 })),
    }

    job.insert_bend(rng.below(index + 1), bend)
    job.hold(index, End.all[rng.below(2)])
  }

  job
}

// A disc of iron in the finished bar, with its straight and how far it is from end A.
type Spot { place: plain_swing.Place, radius: F64, straight: Int, along: F64 }

fn finished_spots(job: Job) -> List<Spot> {
  last = job.steps.size - 1
  corners = plain_swing.places(job, last, to_float(job.bar.bends[job.steps[last].bend].angle))
  var spots = List<Spot>(), start = 0.0
  whole_length = to_float(job.bar.length())
  for straight in 0..=job.bar.bends.size {
    (from, to) = (corners[straight], corners[straight + 1])
    length = plain_swing.distance(from, to)
    for twentieth in 0..=20 {
      share = F64(twentieth) / 20
      place = plain_swing.partway(from, to, share)
      along = start + length * share
      radius = min(min(along, whole_length - along), 5)
      if radius == 5 {
        spots.push(Spot { place, radius, straight, along })
        continue
      }

      // Close to a cut, only smaller discs fit. They go out to its corners.
      for side in [-1.0, 0.0, 1.0] {
        out = side * (5 - radius) / length
        beside = (place.0 + (from.1 - to.1) * out, place.1 + (to.0 - from.0) * out)
        spots.push(Spot { place: beside, radius, straight, along })
      }
    }

    start += length
  }

  spots
}

// This knows nothing of posts or swings. Iron that's near along the bar, or on the two legs of one
// bend, is joined anyway. No other iron can share a place.
test "no clear order ends with the bar inside itself" {
  set_time_limit(120s)
  var rng = random.new(1), clear = 0
  for _ in 0..3000 {
    job = stubby_job(edit rng)
    if not is_clear(job) { continue }

    spots = finished_spots(job)
    expect spots.all(one => spots.all(other => {
      is_apart = other.straight > one.straight + 1 and other.along > one.along + 30
      not is_apart or plain_swing.distance(one.place, other.place) > one.radius + other.radius
    }))

    clear += 1
  }

  expect clear > 500
}

fn expect_plain_places(job: Job) {
  for index, step in job.steps {
    swing = swing_of(job, index)
    expected = plain_swing.places(job, index, to_float(job.bar.bends[step.bend].angle))
    for part in [swing.held, swing.free_at(swing.finish)] {
      end = expected[if part.end is :a { 0 } else { expected.size - 1 }]
      expect plain_swing.distance((part.tip.x, part.tip.y), end) < 1e-6
      for mark in part.marks {
        expect plain_swing.distance((mark.near.x, mark.near.y), expected[mark.bend + 1]) < 1e-6
        expect mark.far == mark.near
      }
    }
  }
}

test "the bar lies where the plain model puts it" (seed: u64) {
  expect_plain_places(random_job(seed, 7, scale: each(1, 15, 160)))
}

test "a bar of a hundred bends, slight and sharp, lies where the plain model puts it" {
  turns: List<Degrees> = [0.1, -179.9, 0.9, 45, -0.1, 179.9, -90]
  var job = job_of(100, List.filled_by(100, index => (turns[index % 7], Length.units(300 + index))))
  for index in 0..100 {
    job.swap_steps(index, index * 37 % 100)
    if index % 3 == 0 { job.hold(index, :b) }
  }

  job.bench.pull_direction = each(PullDirection.all)
  expect_plain_places(job)
}

test "every strike is real, and the plain model finds none before it" {
  set_time_limit(120s)
  var clear = 0, on_bench = 0, on_itself = 0
  for seed in 0..150 {
    job = random_job(u64(seed), 6)
    for index in 0..job.steps.size {
      swing = swing_of(job, index)
      strike = swing.first_strike()
      stop = strike?.position else swing.finish
      for position in 0..stop by degree {
        expect plain_swing.clearance(job, index, F64(position) / F64(degree)) > 0
      }

      at_stop = plain_swing.clearance(job, index, F64(stop) / F64(degree))
      expect if strike is none { at_stop > 0 } else { at_stop < 1e-4 }
      match strike?.contact.target {
        none => clear += 1
        some(:obstacle(_)) => on_bench += 1
        some(:itself) => on_itself += 1
        some(:post) => panic("a point is never in the way")
      }
    }
  }

  expect clear > 100 and on_bench > 50 and on_itself > 20
}

test "the plain model's narrowest gap is no wider than the gap at any angle" {
  for seed in 0..20 {
    job = random_job(u64(seed), 5, scale: 1 + seed % 2 * 14)
    for index in 0..job.steps.size {
      least = plain_swing.least_clearance(job, index, 179)
      for angle in 0..179 by 2 {
        expect least <= plain_swing.clearance(job, index, F64(angle)) + 1e-6
      }
    }
  }
}

// Checks a step's verdict against the plain model's whole swing, and returns it.
fn expect_plain_verdict(job: Job, index: Size) -> Strike? {
  strike = strike_of(job, index)
  stop = if strike is some(found) {
    F64(found.position) / F64(degree)
  } else {
    to_float(job.bar.bends[job.steps[index].bend].angle + job.bar.springback)
  }

  at_stop = plain_swing.clearance(job, index, stop)
  expect if strike is none { at_stop > 0 } else { at_stop < 1e-4 }

  // It's stopped before it has gone more than a stride into anything.
  expect stop == 0
    or plain_swing.least_clearance(job, index, stop) > if strike is none { 0 } else { -0.006 }
  strike
}

// The straights are up to 200 mm, 3 m and 32 m.
test "at no angle does a bar of any size pass through anything" {
  set_time_limit(120s)
  scale = each(1, 15, 160)
  var clear = 0, on_bench = 0, on_itself = 0
  for seed in 1000..1500 {
    job = random_job(u64(seed), 7, scale)
    for index in 0..job.steps.size {
      strike = expect_plain_verdict(job, index)
      if strike?.position == 0 { continue }

      match strike?.contact.target {
        none => clear += 1
        some(:obstacle(_)) => on_bench += 1
        some(:itself) => on_itself += 1
        some(:post) => panic("a point is never in the way")
      }
    }
  }

  expect clear > 500 and on_bench > 50 and on_itself > 50
}

test "a bar passes through nothing as it's pulled past its angle" {
  set_time_limit(120s)
  var clear = 0, overpulled = 0
  for seed in 2000..2600 {
    job = with_random_springback(u64(seed), random_job(u64(seed), 6, scale: 1 + seed % 2 * 14))
    for index, step in job.steps {
      match expect_plain_verdict(job, index) {
        none => clear += 1
        some(strike) if strike.position > position_of(job.bar.bends[step.bend].angle) =>
          overpulled += 1
        some(_) => {}
      }
    }
  }

  expect clear > 500 and overpulled > 20
}

// Here the cuts are close to the post, to bends and to unbent marks, whose roundness isn't theirs.
test "a stubby bar is blocked just when iron that's really there meets something" {
  set_time_limit(120s)
  var rng = random.new(4), clear = 0, on_bench = 0, on_itself = 0
  for _ in 0..400 {
    var job = stubby_job(edit rng)
    (x, y) = (Tenths.units(rng.below(1200) - 600), Tenths.units(rng.below(1200) - 600))
    size = Length.units(1 + rng.below(100))
    job.bench.obstacles.push(if rng.below(2) == 0 { pin(x, y, size) } else { block(x, y, size) })
    for index in 0..job.steps.size {
      match expect_plain_verdict(job, index)?.contact.target {
        none => clear += 1
        some(:obstacle(_)) => on_bench += 1
        some(:itself) => on_itself += 1
        some(:post) => panic("a point is never in the way")
      }
    }
  }

  expect clear > 500 and on_bench > 100 and on_itself > 100
}

// The free arm's iron that's farthest from the post: the outside of a bend, or a corner of the cut.
fn outermost(swing: Swing, thickness: Length) -> Point {
  (legs, half_thickness) = (swing.free.legs, to_float(thickness) / 2)
  last = legs[legs.size - 1]
  across = (last.to - last.from).perpendicular() * half_thickness / last.length()
  bends = legs[1..].map(leg => leg.from * (1 + half_thickness / leg.from.length()))
  places = bends + [last.to + across, last.to - across]
  places.max_by(place => place.length()) else panic("a cut has corners")
}

// A pin that the bar brushes in mid-swing, by less than a hundred-thousandth of a millimeter.
fn brushed_pin(edit rng: random.Rng, swing: Swing, thickness: Length) -> Obstacle? {
  corner = outermost(swing, thickness)
  diameter = Length.units(1 + rng.below(if rng.below(2) == 0 { 3 } else { 500 }))
  exact_fit = corner.length() + to_float(diameter) / 2
  for _ in 0..5000 {
    rotation = heading(swing.degrees(rng.below(swing.finish)))
    aim = corner.rotate(rotation) * exact_fit / corner.length()
    (x, y) = (nearest_tenth(aim.x), nearest_tenth(aim.y))
    depth = exact_fit - to_float(x).hypot(to_float(y))
    if 0 <= depth < 1e-5 { return pin(x, y, diameter) }
  }

  none
}

test "however lightly the bar brushes something, the step is blocked" {
  set_time_limit(120s)
  var rng = random.new(2), brushes = 0
  for seed in 0..600 {
    var job = random_job(u64(seed), 6, scale: 1 + seed % 2 * 14)
    if seed % 3 == 0 { job.set_thickness(0.1) }
    job.bench.obstacles.clear()
    for index in 0..job.steps.size {
      swing = swing_of(job, index)
      if swing.first_strike() is not none { continue }

      obstacle = brushed_pin(edit rng, swing, job.bar.thickness) else continue
      expect strike_of(beside(job, obstacle), index) is not none
      brushes += 1
    }
  }

  expect brushes > 200
}
