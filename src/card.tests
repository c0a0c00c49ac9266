import ./samples { job_of, random_job, wall }

test "a card with every kind of handling, and a blocked step" {
  var job = job_of(100, [(90, 50.5), (22.5, 60), (-90, 70), (45, 80), (90, 1000)])
  job.hold(3, :b)
  job.bench.obstacles.push(wall(:back, 1004))
  expect shop_card(Checked.new(job)) == """
    SHOP CARD: 5 bends, 2 flips, 3 BLOCKED

    Cut 1360.5 mm of 10 mm bar. Make every mark on the same face.
    Marks are on the center line, with no allowance for the bends.

    Mark  From end A  Turns (reading from A, marks up)
       1      100 mm  90° left
       2    150.5 mm  22.5° left
       3    210.5 mm  90° right
       4    280.5 mm  45° left
       5    360.5 mm  90° left

    Keep the held end left of the post, and pull the free end counterclockwise.
    FLIP turns the other face up. Swapping ends turns the bar flat on the bench.

    Step  First            Hold   Marks  At post   Pull
       1  lay the bar      end A  up     mark 1     90°
          BLOCKED: the free end strikes the back wall at 52.4°
       2  slide            end A  up     mark 2   22.5°
       3  FLIP             end A  down   mark 3     90°
          BLOCKED: the free end strikes the back wall at 60.3°
       4  swap ends        end B  down   mark 4     45°
       5  swap ends, FLIP  end A  up     mark 5     90°
          BLOCKED: the free end strikes the back wall at 87.4°
    """
}

test "a straight bar is only cut" {
  expect shop_card(Checked.new(job_of(500, [])))
    == "SHOP CARD: No bends yet\n\nCut 500 mm of 10 mm bar."
}

test "a smith who does what the card says gets her shape, and every warning" (seed: u64) {
  job = random_job(seed, 12)
  card = shop_card(Checked.new(job))
  lines = card.lines()
  var shape = job.bar.unbent_shape(), done = 0, holds_a = true, is_up = true
  for at, line in lines {
    [_, .., "end", end, face, "mark", mark, pull] = line.words().list() else continue
    if line.contains("lay the bar") { (holds_a, is_up) = (end == "A", face == "up") }
    if line.contains("swap ends") { holds_a = not holds_a }
    if line.contains("FLIP") { is_up = not is_up }
    expect holds_a == (end == "A") and is_up == (face == "up")

    angle = Degrees.read(pull.trim_suffix("°")) else panic("no angle in {line}")
    reversals = [holds_a, is_up, card.contains("counterclockwise")].count(is_usual => not is_usual)
    shape[(mark.to_int() else panic("no mark in {line}")) - 1] += if reversals % 2 == 0 {
      angle
    } else {
      -angle
    }

    is_warned = lines.get(at + 1) is some(next) and next.contains("BLOCKED")
    expect is_warned == (swing.strike_of(job, done) is not none)
    if is_warned { expect not card.contains("all clear") }
    done += 1
  }

  expect shape == job.bar.finished_shape()
}
