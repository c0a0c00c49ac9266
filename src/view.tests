import random
import ./allowance { marking, too_short_count }
import ./example { greek_key }
import ./job { Job }
import ./measure { short }
import ./samples { closed_square, random_job }
import ./smith { Smith, down, escape, left, right, up }
import ./swing { strike_of }

test "the card's page follows the order, and scrolls" {
  var smith = Smith.new(greek_key())
  smith.press("4")
  expect smith.sees("SHOP CARD: 6 bends, 0 flips, 1 BLOCKED")
  smith.press(down.repeat(10))
  expect smith.sees("BLOCKED: the free end strikes the back wall")
  smith.press("3h[")
  smith.press("4")
  expect smith.sees("SHOP CARD: 6 bends, 2 flips, all clear")
}

fn keys_to_try() -> List<Text> {
  "123334[]hsz uadwbrp\r\r\r\r\r\t9".chars.map(char => "{char}")
    + [up, down, left, right, escape, "\r\r\r", "a\r\r\r", "3s", "2o30\r3", "2o300\r3", "2o0\r3"]
    + ["1s3\r3", "1s15\r3"]
}

test "any keys, on a screen of any size, can all be undone" (seed: u64, choices: [u8; 60]) {
  keys = keys_to_try()
  job = random_job(seed, 5)
  var smith = Smith.new(job, size: (Int(seed % 91), Int(seed % 29)))
  for choice in choices {
    smith.press(keys[Int(choice) % keys.size])
    smith.wait(Int(choice) % 2)
  }

  smith.press(escape)
  smith.press("u".repeat(smith.app.past.size))
  expect smith.job() == job
}

// Checks the screen's verdicts against a fresh check of the job that it should be showing.
fn expect_fresh_verdicts(smith: Smith, job: Job) {
  if job.steps.is_empty() { return }

  if too_short_count(job) > 0 {
    expect smith.sees(", {too_short_count(job)} TOO SHORT")
    expect not smith.sees("clear") and not smith.sees("BLOCKED")
    return
  }

  is_blocked = List.filled_by(job.steps.size, index => strike_of(job, index) is not none)
  blocked = is_blocked.count(each => each)
  lines = smith.screen.lines()
  expect lines[0].trim_end()
    .ends_with(if blocked == 0 { ", all clear" } else { ", {blocked} BLOCKED" })
  if smith.app.page is not :order { return }

  found = marking(job)
  verdicts = List.filled_by(job.steps.size, index => {
    mark = found.marks[job.steps[index].bend]
    hold = if job.steps[index].held is :a { mark } else { found.cut - mark }
    if is_blocked[index] { "BLOCKED" } else if hold < 50 { "HOLD?" } else { "clear" }
  })

  expect smith.sees("This swing is clear.") == (verdicts[smith.app.step] == "clear")
  expect smith.sees("SHORT HOLD") == (verdicts[smith.app.step] == "HOLD?")

  // The picture is of the same swing. One X is in its key.
  if smith.app.pulled is none {
    expect smith.screen.count("X") == if is_blocked[smith.app.step] { 2 } else { 1 }
  }

  for index, step in job.steps {
    cells = lines[3 + index].split_text("││").first() else ""
    words = cells.trim_prefix("│").words().list()
    expect words[0] == "{step.bend + 1}" and words[2] == step.held.letter
    expect words[1] == "{short(job.bar.bends[step.bend].angle + job.bar.springback)}°"
    expect words[3] == job.grip(step).face.name
    expect words[4] == verdicts[index]
  }
}

test "whatever is pressed, no verdict is stale, and a suggestion is for the job as it stands" {
  set_time_limit(120s)
  keys = keys_to_try()
  var rng = random.new(1), searches = 0, suggestions = 0
  for seed in 0..36 {
    var smith =
      Smith.new(if seed % 2 == 0 { greek_key() } else { random_job(u64(seed), 8) }, size: (80, 26))
    for _ in 0..60 {
      (before, was_busy) = (smith.job(), smith.app.mode is :searching(_) | :suggesting(_))
      key = keys[rng.below(keys.size)]
      smith.press(key)
      smith.wait(rng.below(2))
      job = smith.job()
      if was_busy and key.size == 1 { expect job.bar == before.bar and job.bench == before.bench }

      match smith.app.mode {
        :browsing => expect_fresh_verdicts(smith, job)
        :entering(_) => {}
        :searching(search) => {
          expect search.job == job
          searches += 1
        }
        :suggesting(suggestion) => {
          expect suggestion.job.bar == job.bar and suggestion.job.bench == job.bench
          expect_fresh_verdicts(smith, suggestion.job)
          expect not smith.sees("BLOCKED")
          suggestions += 1
        }
      }
    }
  }

  expect searches > 20 and suggestions > 20
}

// Two smiths press the same keys, and one of them can't save.
test "whatever is going on, a failed save is on the screen, and hides nothing" {
  set_time_limit(120s)
  keys = keys_to_try() + ["3s", "9".repeat(200)]
  scenes = [
    "Looking for", "Suggested", "already clear", "No order", "Esc cancels", "Printed when",
    "Obstacles", "Finished",
  ]
  var rng = random.new(2), seen = Set<Text>()
  for seed in 0..24 {
    job = [greek_key(), closed_square(), random_job(u64(seed), 25)][seed % 3]
    var saved = Smith.new(job), unsaved = Smith.new(job)
    unsaved.saving = :failed("the disk is full ".repeat(1 + seed % 2 * 20))
    for _ in 0..50 {
      (key, beats) = (keys[rng.below(keys.size)], rng.below(2))
      saved.press(key)
      saved.wait(beats)
      unsaved.press(key)
      unsaved.wait(beats)
      expect unsaved.sees("NOT SAVED") and not saved.sees("NOT SAVED")
      expect saved.screen.lines().all(line => unsaved.sees(line.trim()))
      for scene in scenes {
        if saved.sees(scene) { seen.add(scene) }
      }
    }
  }

  expect seen.size == scenes.size
}
