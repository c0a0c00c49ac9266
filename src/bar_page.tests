import ./samples { job_of }
import ./smith { Smith, down, escape, up }

test "an ornament is typed in, and its steps appear" {
  var smith = Smith.new(job_of(100, []))
  expect smith.sees("Finished, with the marks up")
  smith.press("\r250\r\ra\r\r80\ra45\rr\r60.5\r")
  expect smith.job() == job_of(250, [(90, 80), (-45, 60.5)])
  expect smith.sees("45° right") and smith.sees("390.5 mm of 10 mm bar")
  smith.press("3")
  expect smith.sees("Step 1: lay the bar") and smith.sees("2 bends, 1 flip, all clear")
}

test "a bend is changed, another is put in before it, and the last is deleted" {
  var smith = Smith.new(job_of(100, [(90, 50), (30, 60)]))
  smith.press("1{down}\r\rr\r\r{up}a10\r\r\r{down}{down}d")
  expect smith.job().bar == job_of(100, [(10, 100), (-90, 50)]).bar and smith.marks() == [2, 1]
  smith.press("ddd")
  expect smith.job() == job_of(100, [])
}

test "a mistake keeps the form open at that field" {
  var smith = Smith.new(job_of(100, []))
  smith.press("a180\r\r70\r")
  expect smith.sees("Type 0.1 to 179.9 degrees") and smith.job() == job_of(100, [])
  smith.press("\x7f\r\r\r")
  expect smith.job() == job_of(100, [(18, 70)])
}

test "a form takes the letters, and Esc drops it" {
  var smith = Smith.new(job_of(100, []))
  smith.press("aqu3")
  smith.press(escape)
  expect not smith.session.has_quit() and not smith.sees("New bend")
  expect smith.job() == job_of(100, [])
}
