// Steps that leave the smith little or nothing to hold.
import ./card { shop_card }
import ./checked { Checked }
import ./job { Job }
import ./measure { Length }
import ./samples { beside, job_of, on_post, wall }
import ./smith { Smith, after_search, down }

fn stub_by_wall(last: Length) -> Job {
  beside(on_post(30, job_of(500, [(90, last)])), wall(:left, 400))
}

test "a suggestion that leaves too little to hold says so, and so does its card" {
  (last, hold) = each((Length.units(200), "0"), (25, "5"), (69.9, "49.9"))
  warning = "SHORT HOLD: only {hold} mm to hold"
  var smith = after_search(stub_by_wall(last))
  expect smith.sees("Suggested order")
  for keys in ["", "\r"] {
    smith.press(keys)
    expect smith.sees("90° B    down HOLD?") and smith.sees("1 bend, 0 flips, all clear")
    expect smith.screen.lines().any(line => line.trim() == warning)
    expect not smith.sees("This swing is clear.")
  }

  card = shop_card(smith.app.work)
  expect card.ends_with("mark 1    90°\n      {warning}") and card.contains(" 511.4 mm  90° left")
  expect card.contains("\nCut 511.4 mm") == (last == 20)
  smith.press("s")
  expect smith.sees("Every step is already clear.")
}

test "50 mm is enough to hold" {
  var smith = after_search(stub_by_wall(70))
  smith.press("\r")
  expect smith.sees("90° B    down clear") and smith.sees("This swing is clear.")
  expect not shop_card(smith.app.work).contains("HOLD")
}

fn short_u() -> Job { job_of(30, [(90, 100), (90, 500)]) }

test "with a post of 0, only the step that's short is warned of" {
  expect shop_card(Checked.new(short_u())).ends_with("""
       1  lay the bar  end A  up     mark 1    90°
          SHORT HOLD: only 30 mm to hold
       2  slide        end A  up     mark 2    90°
    """)
  var smith = Smith.new(short_u())
  expect smith.sees("1  90° A    up   HOLD?") and smith.sees("2  90° A    up   clear")
  smith.press(down)
  expect smith.sees("This swing is clear.") and not smith.sees("SHORT HOLD")
}

test "a blocked step has only its BLOCKED line" {
  job = beside(short_u(), wall(:back, 300))
  expect shop_card(Checked.new(job)).contains("mark 1    90°\n      BLOCKED: ")
  expect not shop_card(Checked.new(job)).contains("HOLD") and not Smith.new(job).sees("HOLD")
}
