// Straights that their bends would more than use up, on the card and on the screen.
import ./allowance { marking, needed_for }
import ./card { shop_card }
import ./checked { Checked }
import ./grip { End }
import ./job { Job }
import ./measure { Degrees, Length, to_float }
import ./samples {
  job_of, lengthened, on_post, random_job_on_post, springy, with_random_springback,
}
import ./smith { Smith, down, left, right }

fn u_of(middle: Length) -> Job { on_post(30, job_of(100, [(90, middle), (90, 100)])) }

// The tangents of 15° and 75° add up to 4.
test "bends may use up a straight exactly, and no more" {
  (first, second, radii) = each((Degrees.units(900), Degrees.units(900), 2), (30, -150, 4))
  for post in 1..499_000 by 37 {
    exact = Length.units((post + 100) * radii / 2)
    expect needed_for(job_of(1, [(first, exact), (second, 1)]).bar, Length.units(post), 1) is none
    expect needed_for(job_of(1, [(first, exact - 0.1), (second, 1)]).bar, Length.units(post), 1)
      == exact
  }
}

test "the card lists what's too short, and has no cut, marks or steps" {
  expect shop_card(Checked.new(u_of(39.9))) == """
    SHOP CARD: 2 bends, 1 TOO SHORT

    For 10 mm bar round a 30 mm post:
    The straight between marks 1 and 2 needs 40 mm.
    """
  expect shop_card(Checked.new(on_post(29.9, u_of(39.9)))).contains("all clear")
}

test "the least length is rounded up, at either end" {
  expect shop_card(Checked.new(on_post(30, job_of(48.2, [(-135, 100)]))))
    .ends_with(":\nThe straight between end A and mark 1 needs 48.3 mm.")
  expect not Checked.new(on_post(30, job_of(48.3, [(-135, 100)]))).is_too_short()

  // These need 11.547 mm.
  both = shop_card(Checked.new(on_post(30, job_of(11.5, [(60, 1)]))))
  expect both.starts_with("SHOP CARD: 1 bend, 2 TOO SHORT\n")
  expect both.ends_with("11.6 mm.\nThe straight between mark 1 and end B needs 11.6 mm.")
}

test "no step has a verdict, though the order can still be changed" {
  var smith = Smith.new(u_of(39.9))
  for keys in ["", "h]", " z{left}{right}", "1", "2", "4", "3s"] {
    smith.press(keys)
    smith.wait(1)
    expect smith.screen.lines()[0].trim_end().ends_with(" 2 bends, 1 TOO SHORT")
    expect not smith.sees("clear") and not smith.sees("BLOCKED") and not smith.sees("mm of")
  }

  expect smith.sees("│   2  90° A    up ") and smith.sees("│   1  90° B    down ")
  expect smith.marks() == [2, 1] and smith.app.mode is :browsing
  smith.saving = :failed("the disk is full")
  smith.look()
  expect smith.sees("A straight is too short for its bends. Lengthen it on the Bar page.")
  expect smith.sees("NOT SAVED")
}

test "the Bar page flags a straight until it's long enough" {
  var smith = Smith.new(u_of(50))
  smith.press("1{down}\r\r\r39.9\r")
  expect smith.sees("39.9 mm needs 40 mm") and smith.screen.count("needs") == 1
  smith.press("\r\r\r40\r")
  expect not smith.sees("needs") and smith.sees("222.8 mm of 10 mm bar") and smith.sees("all clear")
}

test "deleting a bend can leave the last straight too short, until that's undone" {
  var smith = Smith.new(springy(3, on_post(30, job_of(100, [(90, 20.5), (1, 100)]))))
  expect smith.sees("2 bends, 0 flips, all clear")
  smith.press("1{down}{down}d")
  expect smith.sees("1 bend, 1 TOO SHORT") and smith.sees("1 90° left 20.5 mm needs 21.1 mm")
  smith.press("3")
  expect smith.sees("│   1  93° A    up ")
  expect not smith.sees("clear") and not smith.sees("BLOCKED") and not smith.sees("HOLD")
  smith.press("u")
  expect smith.sees("2 bends, 0 flips, all clear")
}

test "the longest flag fits beside the longest row" {
  hairpin: (Degrees, Length) = (-179.9, 99_999.9)
  var smith = Smith.new(on_post(100_000, job_of(1, List.filled(1000, hairpin))))
  smith.press("1")
  expect smith.sees("179.9° right 99999.9 mm needs 114602989.1 mm")
}

fn springy_stub(last: Length) -> Job { springy(3, on_post(30, job_of(500, [(90, last)]))) }

// 3° winds 1.05 mm.
test "an end needs the bar that the springback winds, whichever end is held" {
  var job = springy_stub(each(20, 21))
  job.hold(0, each(End.all))
  expect shop_card(Checked.new(job)) == """
    SHOP CARD: 1 bend, 1 TOO SHORT

    For 10 mm bar round a 30 mm post:
    The straight between mark 1 and end B needs 21.1 mm.
    """
  expect shop_card(Checked.new(springy(3, on_post(30, job_of(21, [(90, 500)])))))
    .ends_with(":\nThe straight between end A and mark 1 needs 21.1 mm.")
}

test "the cut and the mark make no allowance for the bar that the springback winds" {
  card = shop_card(Checked.new(springy_stub(21.1)))
  expect card.starts_with("SHOP CARD: 1 bend, 0 flips, all clear\n\nCut 512.5 mm")
  expect card.contains(" 480 mm  90° left") and card.ends_with(" 93°")
}

test "a straight needs no extra bar with no springback, post or bend, or between two bends" {
  job = each(
    springy(0, springy_stub(20)),
    on_post(0, springy_stub(0.1)),
    springy(15, on_post(30, job_of(0.1, []))),
    springy(15, u_of(40)),
  )
  expect not Checked.new(job).is_too_short()
}

// The bar that's beyond a step's mark is read from the card's own cut and marks, which are rounded.
test "no pull on a card runs past the end of the bar" {
  var tight = 0
  for seed in 0..2000 {
    job = lengthened(with_random_springback(u64(seed), random_job_on_post(u64(seed), 4)))
    expect not Checked.new(job).is_too_short()
    found = marking(job)
    radius = to_float(job.bench.post + job.bar.thickness) / 2
    for step in job.steps {
      mark = found.marks[step.bend]
      beyond = to_float(if step.held is :a { found.cut - mark } else { mark })
      pull = to_float(job.bar.bends[step.bend].angle + job.bar.springback)
      spare = beyond - radius * pull.to_radians()
      expect spare > -0.1
      if spare < 0.2 { tight += 1 }
    }
  }

  expect tight > 100
}
