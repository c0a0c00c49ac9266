import ./bench { Obstacle }
import ./measure { Length }
import ./samples { job_of, pin, wall }

fn with_obstacle(take job: Job, take obstacle: Obstacle) -> Job {
  job.bench.obstacles.push(obstacle)
  job
}

fn is_near(strike: Strike?, degrees: F64, contact: Contact) -> Bool {
  found = strike else return false
  found.contact == contact and (F64(found.position) / F64(degree) - degrees).abs() < 0.1
}

const tail_hits = Contact { part: :free, target: :obstacle(0) }
const hits_itself = Contact { part: :free, target: :itself }

test "a long tail strikes the wall, unless it's the end that's held" {
  var job = with_obstacle(job_of(100, [(90, 1000)]), wall(:back, 505))
  expect is_near(strike_of(job, 0), 30, tail_hits)
  job.hold(0, :b)
  expect strike_of(job, 0) is none
}

test "the pull decides where the tail goes, whichever side the bend is to" {
  var job = with_obstacle(job_of(100, [(each(90, -90), 1000)]), wall(:front, 505))
  expect strike_of(job, 0) is none
  job.bench.pull = :clockwise
  expect is_near(strike_of(job, 0), 30, tail_hits)
}

test "a swing that starts and finishes clear can be blocked on the way" {
  swing = swing_of(with_obstacle(job_of(100, [(170, 1000)]), wall(:back, 505)), 0)
  expect swing.touch_at(0) is none and swing.touch_at(swing.finish) is none
  expect is_near(swing.first_strike(), 30, tail_hits)
}

test "the held end needs room to lie" {
  job = with_obstacle(job_of(600, [(90, 100)]), wall(:left, 500))
  expect is_near(strike_of(job, 0), 0, Contact { part: :held, target: :obstacle(0) })
}

test "an exact fit is a touch, and a tenth more is clear" {
  expect strike_of(with_obstacle(job_of(100, [(90, 500)]), wall(:back, 505)), 0) is not none
  expect strike_of(with_obstacle(job_of(100, [(90, 500)]), wall(:back, 505.1)), 0) is none
}

test "the longest, thinnest tail doesn't jump the thinnest pin" {
  var job = with_obstacle(job_of(100, [(90, 100_000)]), pin(72_000, 54_000, 0.1))
  job.set_start(0.1, 100)
  expect is_near(strike_of(job, 0), 36.87, tail_hits)
}

fn frame(first: Length, last: Length) -> Job { job_of(first, [(90, 200), (90, 200), (90, last)]) }

test "a frame strikes itself as it closes, unless a gap is left" {
  expect strike_of(frame(200, 200), 1) is none
  expect strike_of(frame(200, 200), 2)?.contact == hits_itself
  expect strike_of(frame(200, 189), 2) is none
}

test "a tail strikes an earlier corner though the finished shape is clear" {
  var job = job_of(200, [(90, 100), (90, 150), (90, 80), (90, 100)])
  job.swap_steps(2, 3)
  swing = swing_of(job, 3)
  expect swing.first_strike()?.contact == hits_itself and swing.touch_at(swing.finish) is none
}

test "straights shorter than the bar is thick don't strike each other" {
  job = job_of(100, [(20, 4), (20, 4), (20, 4), (20, 4), (20, 100)])
  expect strike_of(job, each(0..5)) is none
}

test "long legs that cross are caught, however short the straight between them" {
  expect strike_of(job_of(100, [(100, 8), (100, 100)]), 1)?.contact == hits_itself
}

test "a hairpin isn't a strike" { expect strike_of(job_of(100, [(179, 100)]), 0) is none }
