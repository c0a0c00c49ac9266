import ./example { greek_key }
import ./samples { random_job }
import ./smith { Smith, down, escape, left, right, up }

test "the card's page follows the order, and scrolls" {
  var smith = Smith.new(greek_key())
  smith.press("4")
  expect smith.sees("SHOP CARD: 6 bends, 0 flips, 1 BLOCKED")
  smith.press(down.repeat(10))
  expect smith.sees("BLOCKED: the free end strikes the back wall")
  smith.press("3h[")
  smith.press("4")
  expect smith.sees("SHOP CARD: 6 bends, 2 flips, all clear")
}

test "any keys, on a screen of any size, can all be undone" (seed: u64, choices: [u8; 60]) {
  keys: List<Text> = "123334[]hsz uadwbrp\r\r\r\r\r\t9".chars.map(char => "{char}")
    + [up, down, left, right, escape, "\r\r\r", "a\r\r\r", "3s"]
  job = random_job(seed, 5)
  var smith = Smith.new(job, size: (Int(seed % 91), Int(seed % 29)))
  for choice in choices {
    smith.press(keys[Int(choice) % keys.size])
    smith.wait(Int(choice) % 2)
  }

  smith.press(escape)
  smith.press("u".repeat(smith.app.past.size))
  expect smith.job() == job
}
