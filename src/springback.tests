// A step is pulled past its bend's angle, and the bend then settles at that angle.
import ./bar { Bend }
import ./card { describe_strike }
import ./grip { PullDirection }
import ./measure { Degrees, Length }
import ./samples { beside, ell, frame, job_of, on_post, pin, springy, wall }
import ./smith { Smith, after_search, left, right }
import ./swing { strike_of }
import ./verdicts { verdicts }

// At 93°, the pin is 0.05 mm from the bar's side.
test "what's met only past the bend's angle blocks the step" {
  job = beside(ell(), pin(-26.6, 400, 1))
  expect verdicts(springy(each(0, 3), job)) == ["clear"]
  expect verdicts(springy(each(3.1, 15), job)) == ["the free end strikes the pin at 93°"]
}

test "round a real post, the bar winds on as far as its pull" {
  job = beside(on_post(30, ell()), pin(0, 400, 1))
  expect verdicts(springy(each(0, 2), job)) == ["clear"]
  expect verdicts(springy(3, job)) == ["the free end strikes the pin at 92°"]
}

test "a later step has the bend as it has settled" {
  job = springy(15, job_of(500, [(90, 100), (10, 100)]))
  expect verdicts(beside(job, pin(-105.5, 450, 1)))
    == ["clear", "the held end can't be laid, as it meets the pin"]
  expect verdicts(beside(job, pin(-105.6, 450, 1))) == ["clear", "clear"]
}

// If a corner beside the gap is made last, one end slips past the other.
test "the springback closes a frame's gap if a far corner is made last, and a suggestion mends it" {
  var job = on_post(each(0, 30), frame(149))
  job.swap_steps(1, 3)
  expect verdicts(job)[3] == "clear"
  expect verdicts(springy(3, job))[3].starts_with("the bar strikes itself at 90.")
  var smith = after_search(springy(3, job))
  smith.press("\r")
  expect verdicts(smith.job()) == List.filled(4, "clear") and smith.job().bar.springback == 3
}

// The bend uses up the last straight, so the cut ends level with the post's center. That's too
// short for a job, but the search checks such stretches of a longer bar.
test "no iron is wound beyond the cut" {
  var job = springy(15, on_post(30, job_of(100, [(90, 20)])))
  expect strike_of(beside(job, wall(:back, 3)), 0) is none
  expect strike_of(beside(job, pin(24.9, 0.2, 0.2)), 0) is none

  job.set_bend(0, Bend { side: :left, angle: 90, straight: 21 })
  struck = beside(job, pin(24.9, 1.3, 0.2))
  expect strike_of(struck, 0) is some(strike)
    and describe_strike(struck, strike) == "the free end strikes the pin at 92.3°"
  expect strike_of(beside(job, pin(24.9, 1.4, 0.2)), 0) is none
}

// 3° winds 1.05 mm.
test "a made bend that's drawn onto the post is clear, whichever way it curls" {
  (turn, between) = each((Degrees.units(900), Length.units(400)), (90, 41), (90, 41.1), (-90, 40))
  var job = springy(3, on_post(30, job_of(100, [(turn, between), (90, 100)])))
  job.bench.pull_direction = each(PullDirection.all)
  job.hold(1, each(:a, :b))
  expect verdicts(job) == ["clear", "clear"]
}

test "the Order page and the card tell the same pull" {
  (angle, springback, pull) =
    each((Degrees.units(900), "3", "93"), (90, "15", "105"), (90, "0", "90"), (175, "4.9", "179.9"))
  var smith = Smith.new(job_of(100, [(angle, 500)]))
  smith.press("1s{springback}\r3")
  expect smith.sees(" {pull}° A    up   clear")
  expect smith.sees("Step 1: lay the bar, hold end A, marks up, pull {pull}° at mark 1.")
  smith.press("4")
  expect smith.sees(" {pull}° ") and smith.sees("for springback") == (springback != "0")
}

test "a springback of 0 gives the plain card, and undoing it brings the pull back" {
  var smith = Smith.new(springy(3, ell()))
  smith.press("1s0\r4")
  expect smith.sees("mark 1    90°") and not smith.sees("93°") and not smith.sees("springback")
  smith.press("u")
  expect smith.sees("mark 1    93°") and smith.sees("Each pull includes 3° for springback.")
}

test "a blocked step and its suggestion both have the whole pull" {
  job = springy(3, beside(ell(), wall(:back, 300)))
  expect Smith.new(job).sees("strikes the back wall at 36.2°") and Smith.new(job).sees("pull 93°")
  var smith = after_search(job)
  expect smith.sees("Suggested order") and smith.sees("hold end B, marks down, pull 93° at mark 1.")
  smith.press("\r")
  expect smith.job().steps[0].held is :b and smith.job().bar.springback == 3
}

test "a job that's too short still has its pulls" {
  var smith = Smith.new(springy(3, on_post(30, job_of(100, [(90, 39.9), (45, 100), (90, 19.9)]))))
  expect smith.sees("1 TOO SHORT") and smith.sees("   2  48° A") and smith.sees("pull 93° at")
  smith.press("1")
  expect smith.sees("needs 21.1 mm") and smith.sees("to end B, with 3° springback.")
}

test "the picture goes as far as the pull" {
  var smith = Smith.new(springy(3, ell()))
  for (keys, angle) in [("", "93"), (left, "90"), (right, "93"), (right, "93"), (" ", "0")] {
    smith.press(keys)
    expect smith.sees("pulled {angle}°")
  }

  smith.wait(25)
  expect smith.sees("pulled 93°") and not smith.app.is_playing
}
