import ./example { greek_key }
import ./samples { ell, job_of, springy }
import ./smith { Smith, down, escape, up }

test "an ornament is typed in, and its steps appear" {
  var smith = Smith.new(job_of(100, []))
  expect smith.sees("Finished, with the marks up")
  smith.press("\r250\r\ra\r\r80\ra45\rr\r60.5\r")
  expect smith.job() == job_of(250, [(90, 80), (-45, 60.5)])
  expect smith.sees("45° right") and smith.sees("390.5 mm of 10 mm bar")
  smith.press("3")
  expect smith.sees("Step 1: lay the bar") and smith.sees("2 bends, 1 flip, all clear")
}

test "a bend is changed, another is put in before it, and the last is deleted" {
  var smith = Smith.new(job_of(100, [(90, 50), (30, 60)]))
  smith.press("1{down}\r\rr\r\r{up}a10\r\r\r{down}{down}d")
  expect smith.job().bar == job_of(100, [(10, 100), (-90, 50)]).bar and smith.marks() == [2, 1]
  smith.press("ddd")
  expect smith.job() == job_of(100, [])
}

test "a mistake keeps the form open at that field" {
  var smith = Smith.new(job_of(100, []))
  smith.press("a180\r\r70\r")
  expect smith.sees("Type 0.1 to 179.9 degrees") and smith.job() == job_of(100, [])
  smith.press("\x7f\r\r\r")
  expect smith.job() == job_of(100, [(18, 70)])
}

test "a form takes the letters, and Esc drops it" {
  var smith = Smith.new(job_of(100, []))
  smith.press("aqu3")
  smith.press(escape)
  expect not smith.session.has_quit() and not smith.sees("New bend")
  expect smith.job() == job_of(100, [])
}

test "the springback is typed in, named under the list, and undone" {
  plain = ell()
  expect plain.bar.springback == 0 and greek_key().bar.springback == 0
  var smith = Smith.new(plain)
  smith.press("1")
  expect smith.sees("s springback") and smith.sees("q quit")
  before = copy smith.screen
  smith.press("s3\r")
  expect smith.job() == springy(3, plain)
  expect smith.sees("600 mm of 10 mm bar, read from end A to end B, with 3° springback.")

  // The list and the picture keep the angle that was entered.
  expect smith.screen.lines().filter(line => line.contains("│"))
    == before.lines().filter(line => line.contains("│"))

  smith.press("s\r")
  expect smith.job() == springy(3, plain)
  smith.press("s0\r")
  expect smith.screen == before
  smith.press("u")
  expect smith.job() == springy(3, plain)
}

test "a springback that isn't 0 to 15, to a tenth, is refused" {
  var smith = Smith.new(ell())
  smith.press("1s{each("-1", "15.1", "2.55", "x")}\r")
  expect smith.sees("Type ") and smith.sees("Esc cancels") and smith.job() == ell()
}

test "no entry can make a pull of more than 179.9°" {
  var smith = Smith.new(job_of(100, [(175, 500)]))
  smith.press("1s4.9\r")
  (keys, reason) = each(
    ("s5\r", "Mark 1's pull would be 180°"),
    ("{down}\r175.1\r\r\r", "Springback makes the pull 180°"),
    ("a175.1\rr\r\r", "Springback makes the pull 180°"),
    ("a179.9\r\r\r", "Springback makes the pull 184.8°"),
  )
  smith.press(keys)
  expect smith.sees("{reason}. The most is 179.9°.") and smith.sees("Esc cancels")
  expect smith.job() == springy(4.9, job_of(100, [(175, 500)])) and smith.app.past.size == 1
}

test "a bend may be pulled just 179.9°, and the refusal names the one that can't" {
  var smith = Smith.new(springy(4.9, job_of(100, [(10, 500)])))
  smith.press("1{down}a175\rr\r\rs15\r")
  expect smith.job() == springy(4.9, job_of(100, [(10, 500), (-175, 100)]))
  expect smith.sees("Mark 2's pull would be 190°.")
}
