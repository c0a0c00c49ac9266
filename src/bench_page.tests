import ./example { greek_key }
import ./samples { ell, job_of, on_post, pin, wall }
import ./smith { Smith, down }

test "the verdict follows a wall as it's added, moved and deleted" {
  var smith = Smith.new(ell())
  smith.press("2w\r400\r\r")
  expect smith.sees("back wall") and smith.sees("1 BLOCKED")
  smith.press("\rf\r\r\r")
  expect smith.job().bench.obstacles == [wall(:front, 400)] and smith.sees("all clear")
  smith.press("p")
  expect smith.sees("goes clockwise") and smith.sees("1 BLOCKED")
  smith.press("dd\r")
  expect smith.sees("Nothing is in the way") and smith.sees("all clear")
}

test "a block and a round are typed in" {
  var smith = Smith.new(job_of(100, []))
  smith.press("2b-300\r200\r40\r50\ranvil\rr10\r-90\r8\rpin\r")
  anvil = Obstacle {
    name: "anvil",
    outline: :block(Block { x: -300, y: 200, width: 40, depth: 50 }),
  }

  expect smith.job().bench.obstacles == [anvil, pin(10, -90, 8)] and smith.app.obstacle == 1
  expect smith.sees("300 left, 200 behind") and smith.sees("10 right, 90 in front")
}

test "deleting the last obstacle selects the one before it" {
  var smith = Smith.new(greek_key())
  smith.press("2{down}{down}dd")
  expect smith.job().bench.obstacles == [wall(:back, 600)]
}

test "the post is typed in, made a point again, and brought back" {
  var smith = Smith.new(greek_key())
  expect smith.job().bench.post == 0 and job_of(100, []).bench.post == 0
  smith.press("2o30\r")
  expect smith.job() == on_post(30, greek_key()) and smith.sees("The post is 30 mm across")
  expect smith.sees("o post") and smith.sees("q quit")
  smith.press("o\r")
  expect smith.job().bench.post == 30
  smith.press("o0\r")
  expect smith.job() == greek_key() and not smith.sees("mm across")
  smith.press("u")
  expect smith.job().bench.post == 30
}

test "a post that's neither a length nor 0 is refused" {
  var smith = Smith.new(greek_key())
  smith.press("2o{each("-0.1", "100000.1", "0.05", "wide")}\r")
  expect smith.sees("Type ") and smith.sees("Esc cancels") and smith.job() == greek_key()
}
