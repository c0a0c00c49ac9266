import ./example { greek_key }
import ./samples { closed_square, job_of, on_post, pin }
import ./smith { Smith, after_search, escape, left, right, up }

test "the Order page opens on the first blocked step, and says why it's blocked" {
  var smith = Smith.new(greek_key())
  expect smith.sees("6 bends, 0 flips, 1 BLOCKED")
  expect smith.sees("Step 6: swap ends, hold end A, marks down, pull 90° at mark 6.")
  expect smith.sees("BLOCKED: the free end strikes the back wall at 58.5°.")
  smith.press(up)
  expect smith.sees("Step 5:") and smith.sees("This swing is clear.")
}

test "each change of end or order is checked again, and can be undone" {
  var smith = Smith.new(greek_key())
  smith.press("h")
  expect smith.sees("BLOCKED: the free end strikes the vise")
  smith.press("[")
  expect smith.marks() == [1, 2, 3, 4, 6, 5] and smith.sees("all clear") and smith.sees("Step 5:")
  expect not smith.sees("BLOCKED")
  smith.press("uuu")
  expect smith.job() == greek_key() and smith.sees("1 BLOCKED")
}

test "a step stops at each end of the list" {
  var smith = Smith.new(greek_key())
  smith.press("]")
  expect smith.marks() == [1, 2, 3, 4, 5, 6]
  smith.press("[[[[[[[")
  expect smith.marks() == [6, 1, 2, 3, 4, 5]
}

test "the arrows go through the tested positions, including the strike" {
  var smith = Smith.new(greek_key())
  for (keys, angle) in [(left, "55"), (right, "58.5"), (right, "60"), (left, "58.5")] {
    smith.press(keys)
    expect smith.sees("pulled {angle}°")
  }

  smith.press(right.repeat(20))
  expect smith.sees("pulled 90°")
  smith.press(left.repeat(30))
  expect smith.sees("pulled 0°")
}

test "Space plays the swing as far as the strike" {
  var smith = Smith.new(greek_key())
  smith.press(" ")
  smith.wait(2)
  expect smith.sees("pulled 10°")
  smith.wait(20)
  expect smith.sees("pulled 58.5°") and not smith.app.is_playing
}

test "z brings a distant obstacle into the picture, and takes it out again" {
  var job = on_post(30, job_of(100, [(90, 100)]))
  job.bench.obstacles.push(pin(2000, 0, 100))
  var smith = Smith.new(job)
  for (keys, is_shown) in [("", false), ("z", true), ("z", false)] {
    smith.press(keys)

    // One ░ is in the picture's key.
    expect (smith.screen.count("░") > 1) == is_shown
  }
}

test "with no bends, the keys do nothing" {
  var smith = Smith.new(job_of(100, []))
  smith.press("3h[] {left}{right}")
  expect smith.sees("no bends yet")
}

test "a suggestion changes nothing until it's accepted, and can then be undone" {
  var smith = after_search(greek_key())
  smith.press("h[u")
  expect smith.sees("Suggested order") and smith.sees("all clear") and smith.job() == greek_key()
  smith.press("\r")
  expect smith.marks() == [1, 2, 3, 4, 6, 5] and not smith.sees("Suggested order")
  smith.press("s")
  expect smith.sees("already clear")
  smith.press("u")
  expect smith.job() == greek_key() and not smith.sees("already clear")
}

test "Esc turns a suggestion down" {
  var smith = after_search(greek_key())
  smith.press(escape)
  expect smith.job() == greek_key() and smith.sees("1 BLOCKED")
}

test "Esc stops a search" {
  var smith = Smith.new(greek_key())
  smith.press("s")
  expect smith.sees("Looking for an order")
  smith.press(escape)
  smith.wait(2)
  expect not smith.sees("Looking for an order") and not smith.sees("Suggested order")
}

test "the Order page says so when no order works" {
  expect after_search(closed_square()).sees("No order works")
}
