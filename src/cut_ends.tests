// The bar's ends are cut square. These read each verdict from the shop card.
import ./card
import ./checked { Checked }
import ./samples { beside, ell, frame, job_of, pin, wall }
import ./smith { after_search }
import ./swing { strike_of }
import ./verdicts { verdicts }

test "a frame with a gap for the weld is clear" {
  expect card.summary(Checked.new(frame(each(149, 149.9)))) == "4 bends, 0 flips, all clear"
}

// The inner corners meet at 86.18°, and the card rounds down.
test "a frame with no gap can't be made" {
  expect verdicts(frame(150)) == ["clear", "clear", "clear", "the bar strikes itself at 86.1°"]
  expect after_search(frame(150)).sees("No order works")
}

test "a frame that strikes the wall gets an order that's clear" {
  job = beside(frame(149), wall(:back, 600))
  expect verdicts(job) == [
    "the free end strikes the back wall at 44.6°",
    "the free end strikes the back wall at 67.1°",
    "clear",
    "clear",
  ]

  var smith = after_search(job)
  expect smith.sees("Suggested order")
  smith.press("\r")
  expect verdicts(smith.job()) == ["clear", "clear", "clear", "clear"]
}

test "a frame can close at a corner" {
  expect verdicts(job_of(193, [(90, 300), (90, 200), (90, 305)])) == ["clear", "clear", "clear"]
}

test "each end stops at its cut" {
  job = ell()
  expect verdicts(beside(job, wall(:left, 100.1))) == ["clear"]
  expect verdicts(beside(job, wall(:left, 100)))
    == ["the held end can't be laid, as it meets the left wall"]
  expect verdicts(beside(job, pin(0, 506, 10))) == ["clear"]
}

// The corner is exactly 26 mm from the post.
test "the corner of a cut strikes like the rest" {
  var job = job_of(100, [(90, 24)])
  job.set_thickness(20)
  expect verdicts(beside(job, wall(:back, 26))) == ["the free end strikes the back wall at 67.3°"]
  expect verdicts(beside(job, wall(:back, 26.1))) == ["clear"]
}

test "the outside of a bend is round" {
  var job = job_of(100, [(90, 500), (135, 50)])
  job.swap_steps(0, 1)
  expect strike_of(beside(job, wall(:back, 505)), 0) is none
  expect strike_of(beside(job, wall(:back, 505)), 1) is some(strike)
    and strike.position > 8999 * swing.degree / 100
  expect verdicts(beside(job, wall(:back, 505.1))) == ["clear", "clear"]
}

// It's at 5.89°.
test "the corner of a lip strikes the leg that it's bent into" {
  var job = job_of(10, [(90, 200), (90, 11), (90, 300)])
  job.swap_steps(0, 1)
  job.swap_steps(1, 2)
  expect verdicts(job) == ["clear", "clear", "the bar strikes itself at 5.8°"]
}

// The last verdict is false, and README.md gives it as a known limit.
test "just after a crossing, a step may say that the bar strikes itself at 0°" {
  expect verdicts(job_of(100, [(90, 100), (90, 100), (90, 108), (-90, 200)]))
    == ["clear", "clear", "the bar strikes itself at 86.9°", "the bar strikes itself at 0°"]
}
