import ./measure { Length, Millimeters }
import ./samples {
  closed_square, ell, job_of, on_post, random_job, random_job_on_post, springy, wall,
  with_random_springback,
}
import ./verdicts { verdicts }

test "a card with every kind of handling, and a blocked step" {
  var job = job_of(100, [(90, 50.5), (22.5, 60), (-90, 70), (45, 80), (90, 1000)])
  job.hold(3, :b)
  job.bench.obstacles.push(wall(:back, 1000))
  expect shop_card(Checked.new(job)) == """
    SHOP CARD: 5 bends, 2 flips, 3 BLOCKED

    Cut 1360.5 mm of 10 mm bar. Make every mark on the same face.
    Marks are on the center line, with no allowance for the bends.

    Mark  From end A  Turns (reading from A, marks up)
       1      100 mm  90° left
       2    150.5 mm  22.5° left
       3    210.5 mm  90° right
       4    280.5 mm  45° left
       5    360.5 mm  90° left

    Keep the held end left of the post, and pull the free end counterclockwise.
    FLIP turns the other face up. Swapping ends turns the bar flat on the bench.

    Step  First            Hold   Marks  At post   Pull
       1  lay the bar      end A  up     mark 1     90°
          BLOCKED: the free end strikes the back wall at 52.2°
       2  slide            end A  up     mark 2   22.5°
       3  FLIP             end A  down   mark 3     90°
          BLOCKED: the free end strikes the back wall at 60.1°
       4  swap ends        end B  down   mark 4     45°
       5  swap ends, FLIP  end A  up     mark 5     90°
          BLOCKED: the free end strikes the back wall at 89.4°
    """
}

test "a card for a real post names it, and says that the marks depend on the ends" {
  expect shop_card(Checked.new(on_post(30, ell()))).starts_with("""
    SHOP CARD: 1 bend, 0 flips, all clear

    Cut 591.4 mm of 10 mm bar. Make every mark on the same face.
    Each mark is where the bar touches the 30 mm post before its pull.
    The marks suit only the ends that this card has you hold.

    Mark  From end A  Turns (reading from A, marks up)
       1       80 mm  90° left
    """)
}

test "a card with springback has it in each pull, and says so" {
  expect shop_card(Checked.new(springy(3, ell()))) == """
    SHOP CARD: 1 bend, 0 flips, all clear

    Cut 600 mm of 10 mm bar. Make every mark on the same face.
    Marks are on the center line, with no allowance for the bends.

    Mark  From end A  Turns (reading from A, marks up)
       1      100 mm  90° left

    Keep the held end left of the post, and pull the free end counterclockwise.
    Each pull includes 3° for springback.
    FLIP turns the other face up. Swapping ends turns the bar flat on the bench.

    Step  First        Hold   Marks  At post  Pull
       1  lay the bar  end A  up     mark 1    93°
    """
}

test "round a real post, the springback changes the pulls and not the cut or the marks" {
  var job = springy(2.5, on_post(30, job_of(150, [(90, 200), (-45, 120), (22.5, 150)])))
  var pulls = ["92.5°", "47.5°", "25°"], second_mark = "333.1"
  if each(false, true) {
    job.swap_steps(1, 2)
    job.hold(2, :b)
    (pulls, second_mark) = (["92.5°", "25°", "47.5°"], "348.8")
  }

  card = shop_card(Checked.new(job))
  expect card.contains("\nCut 610.5 mm") and card.contains("includes 2.5° for")
  expect rows_under("Mark  ", card)
    == ["1 130 mm 90° left", "2 {second_mark} mm 45° right", "3 456.6 mm 22.5° left"]
  rows = rows_under("Step  ", card)
  expect rows.size == 3
  for index, pull in pulls { expect rows[index].ends_with(" {pull}") }
}

test "a card for a clockwise pull has its flips, its swaps and its short holds" {
  var job = springy(4, on_post(40, job_of(60, [(90, 200), (-45, 150), (120, 70)])))
  job.set_thickness(12)
  job.bench.pull_direction = :clockwise
  job.swap_steps(0, 1)
  job.swap_steps(1, 2)
  job.hold(1, :b)
  card = shop_card(Checked.new(job))
  expect card.starts_with("SHOP CARD: 3 bends, 1 flip, all clear\n\nCut 432.1 mm of 12 mm bar.")
  expect rows_under("Mark  ", card)
    == ["1 34 mm 90° left", "2 238.1 mm 45° right", "3 407.1 mm 120° left"]
  expect card.ends_with("""
    Step  First            Hold   Marks  At post  Pull
       1  lay the bar      end A  up     mark 2    49°
       2  swap ends        end B  up     mark 3   124°
          SHORT HOLD: only 25 mm to hold
       3  swap ends, FLIP  end A  down   mark 1    94°
          SHORT HOLD: only 34 mm to hold
    """)
}

test "a straight bar is only cut" {
  expect shop_card(Checked.new(springy(each(0, 3), job_of(500, []))))
    == "SHOP CARD: No bends yet\n\nCut 500 mm of 10 mm bar."
}

fn expect_right_steps(job: Job) {
  card = shop_card(Checked.new(job))
  lines = card.lines()
  var shape = job.bar.unbent_shape(), done = 0, holds_a = true, is_up = true
  for at, line in lines {
    [_, .., "end", end, face, "mark", mark, pull] = line.words().list() else continue
    if line.contains("lay the bar") { (holds_a, is_up) = (end == "A", face == "up") }
    if line.contains("swap ends") { holds_a = not holds_a }
    if line.contains("FLIP") { is_up = not is_up }
    expect holds_a == (end == "A") and is_up == (face == "up")

    pulled = Degrees.read(pull.trim_suffix("°")) else panic("no angle in {line}")
    angle = pulled - job.bar.springback
    reversals = [holds_a, is_up, card.contains("counterclockwise")].count(is_usual => not is_usual)
    shape[(mark.to_int() else panic("no mark in {line}")) - 1] += if reversals % 2 == 0 {
      angle
    } else {
      -angle
    }

    is_warned = lines.get(at + 1) is some(next) and next.contains("BLOCKED")
    expect is_warned == (swing.strike_of(job, done) is not none)
    if is_warned { expect not card.contains("all clear") }
    done += 1
  }

  expect shape == job.bar.finished_shape()
}

test "a smith who does what the card says gets her shape, and every warning" (seed: u64) {
  expect_right_steps(random_job(seed, each(12, 30)))
}

test "a card with springback gives the smith her shape, her marks and every warning" (seed: u64) {
  job = with_random_springback(seed, random_job(seed, 12))
  expect_right_steps(job)
  expect_right_marks(job)
}

test "a card of two hundred steps gives the smith her shape, and every warning" {
  turns: List<Degrees> = [90, -90, -22.5, 22.5, 0.1]
  var job = job_of(100, List.filled_by(200, index => (turns[index % 5], Length.units(500 + index))))
  for index in 0..200 {
    job.swap_steps(index, index * 37 % 200)
    if index % 3 == 0 { job.hold(index, :b) }
  }

  job.bench.obstacles.push(wall(:back, 3000))
  last_steps = verdicts(job).last_items(20)
  expect last_steps.has("clear") and last_steps.any(verdict => verdict != "clear")
  expect_right_steps(job)
}

// Writes a number without the program's own formatting.
fn written(tenths: Int) -> Text {
  if tenths % 10 == 0 { "{tenths / 10}" } else { "{tenths / 10}.{tenths % 10}" }
}

// The rows under a table's heading, each with single spaces between its words.
fn rows_under(heading: Str, card: Str) -> List<Text> {
  lines = card.lines()
  start = lines.find_where(line => line.starts_with(heading)) else return []
  below = lines[start + 1..]
  below[..below.find_where(line => line.is_empty()) else below.size].map(
    line => line.words().list().join(" ")
  )
}

fn expect_right_marks(job: Job) {
  var from_end_a = job.bar.first_straight.units, rows = List<Text>()
  for index, bend in job.bar.bends {
    side = if bend.side is :left { "left" } else { "right" }
    rows.push("{index + 1} {written(from_end_a)} mm {written(bend.angle.units)}° {side}")
    from_end_a += bend.straight.units
  }

  card = shop_card(Checked.new(job))
  expect rows_under("Mark  ", card) == rows
  expect card.contains(
    "\nCut {written(from_end_a)} mm of {written(job.bar.thickness.units)} mm bar."
  )
}

test "every mark, and the cut, is as far from end A as the straights before it" (seed: u64) {
  expect_right_marks(random_job(seed, 30, scale: each(1, 15, 160)))
}

test "a thousand marks and the cut are right, with the longest and shortest straights" {
  bends: List<(Degrees, Length)> = [(0.1, 100_000), (-0.1, 0.1), (-22.5, 99_999.9), (22.5, 1234.5)]
  expect_right_marks(job_of(0.1, List.filled_by(1001, index => bends[index % 4])))
}

test "the steps are numbered in the smith's order, and the heading counts them" (seed: u64) {
  job = random_job(seed, 30, scale: each(1, 15))
  if job.steps.is_empty() { return }

  card = shop_card(Checked.new(job))
  rows = rows_under("Step  ", card)
  steps =
    rows.filter(row => not row.starts_with("BLOCKED: ") and not row.starts_with("SHORT HOLD: "))
  expect steps.size == job.steps.size
  for index, step in job.steps {
    expect steps[index].starts_with("{index + 1} ")
    expect steps[index].contains(" end {if step.held is :a { "A" } else { "B" }} ")
    expect steps[index].contains(" mark {step.bend + 1} ")
    expect steps[index].contains("lay the bar") == (index == 0)
  }

  flips = steps.count(row => row.contains("FLIP"))
  blocked = rows.count(row => row.starts_with("BLOCKED: "))
  verdict = if blocked == 0 { "all clear" } else { "{blocked} BLOCKED" }
  counts = "{steps.size.with_noun("bend", "bends")}, {flips.with_noun("flip", "flips")}"
  expect card.starts_with("SHOP CARD: {counts}, {verdict}\n")
}

// The cut, the marks and the held ends are read back from the card itself.
test "a clear step is warned of just when the card leaves it less than 50 mm to hold" (seed: u64) {
  card = shop_card(Checked.new(each(random_job(seed, 8), random_job_on_post(seed, 8))))
  cut = number_in(card.lines()[2], 1)
  marks = rows_under("Mark  ", card).map(row => number_in(row, 1))
  rows = rows_under("Step  ", card)
  var warnings = 0
  for at, row in rows {
    [_, .., "end", end, _, "mark", number, _] = row.words().list() else continue
    mark = marks[(number.to_int() else panic("no mark in {row}")) - 1]
    hold = if end == "A" { mark } else { cut - mark }
    below = rows.get(at + 1) else ""
    if hold < 50 and not below.starts_with("BLOCKED: ") {
      expect below == "SHORT HOLD: only {written(hold.units)} mm to hold"
      warnings += 1
    }
  }

  expect card.count("SHORT HOLD") == warnings
}

fn number_in(line: Str, word: Size) -> Millimeters {
  Millimeters.read(line.words().list()[word]) else panic("no number in {line}")
}

test "a warning says what's in the way" {
  var job = job_of(600, [(90, 300)])
  job.bench.obstacles = [wall(:front, 50), wall(:left, 500)]
  expect shop_card(Checked.new(job))
    .ends_with("BLOCKED: the held end can't be laid, as it meets the left wall")
  job.hold(0, :b)
  job.bench.obstacles[1] = wall(:right, 500)
  expect shop_card(Checked.new(job))
    .ends_with("BLOCKED: the free end can't be laid, as it meets the right wall")
  expect shop_card(Checked.new(closed_square()))
    .ends_with("BLOCKED: the bar strikes itself at 88.5°")
}

test "a wall is called by its side too, unless its name has that already" {
  (name, title) = each(("door", "back door"), ("Back fence", "Back fence"))
  var job = on_post(30, ell())
  job.bench.obstacles.push(wall(:back, 300))
  job.bench.obstacles[0].name = name
  expect shop_card(Checked.new(job)).ends_with("BLOCKED: the free end strikes the {title} at 38.7°")
}
