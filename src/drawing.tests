import ./example
import ./measure { Length, PostDiameter }
import ./samples {
  cramped_job_on_post, curly_job_on_post, job_of, on_post, random_job, random_job_on_post, springy,
}

fn picture(job: Job, index: Size, position: Position, zoom: Zoom = :swing) -> Text {
  var frame = Frame.new((48, 16))
  draw_swing(edit frame, job, swing.swing_of(job, index), position, zoom)
  frame.text()
}

fn cell_of(text: Str, char: Char) -> (Int, Int) {
  for row, line in text.lines() {
    if line.char_list().find(char) is some(column) { return (column, row) }
  }

  panic("there's no {char}")
}

test "the example's last step shows the stem in the wall, behind the post and to its right" {
  job = example.greek_key()
  strike = swing.strike_of(job, 5) else panic("it's blocked")
  text = picture(job, 5, strike.position)
  (hit, center) = (cell_of(text, 'X'), cell_of(text, 'O'))
  expect hit.0 > center.0 and hit.1 < center.1 and text.contains("▓X▓")
  expect "AB12345".chars.all(char => text.char_list().has(char))

  start = picture(job, 5, 0)
  expect cell_of(start, 'O') == center and not start.contains("X") and not start.contains("▓")
}

test "zooming out brings in a distant obstacle" {
  var job = samples.job_of(100, [(90, 100)])
  job.bench.obstacles.push(samples.pin(2000, 0, 1))
  expect not picture(job, 0, 0).contains("░") and picture(job, 0, 0, :bench).contains("░")
}

test "a picture has an X just when its step is blocked" (seed: u64) {
  job = each(
    random_job(seed, 4),
    random_job_on_post(seed, 4),
    curly_job_on_post(seed),
    cramped_job_on_post(seed),
  )
  for index in 0..job.steps.size {
    strike = swing.strike_of(job, index)
    position = strike?.position else swing.swing_of(job, index).finish
    expect picture(job, index, position).contains("X") == (strike is not none)
  }
}

// The runs of letters and digits in a picture.
fn labels_in(text: Str) -> List<Text> {
  spaced = text.chars.map(char => if char is '0'..='9' | 'A'..='Z' { "{char}" } else { " " })
  spaced.join("").words().map(word => "{word}")
}

fn ornament(job: Job) -> Text {
  var frame = Frame.new((48, 16))
  draw_ornament(edit frame, job, 0)
  frame.text()
}

test "the numbers of marks that are close together don't run into one" {
  job = samples.job_of(40, [(90, 40), (-90, 40), (-90, 40), (90, 40), (90, 40), (-90, 1200)])
  for text in [ornament(job), picture(job, 4, 0)] {
    labels = labels_in(text)
    expect labels.all(label => label.size == 1) and labels.size >= 5
  }
}

test "every word in a picture names one thing that's there" (seed: u64) {
  var job = random_job(seed, each(9, 25))
  job.set_first_straight(each(100, 2000))
  var pictures: List<Text> = [ornament(job)]
  for index in 0..min(job.steps.size, 3) { pictures.push(picture(job, index, 0)) }

  var names = Set.of(List.filled_by(job.steps.size, index => "{index + 1}"))

  // The post and a strike are drawn where they are, which may be side by side.
  for word in ["A", "B", "O", "X", "OX", "XO"] { names.add(word) }
  for text in pictures {
    labels = labels_in(text)
    expect labels.all(label => names.has(label)) and Set.of(labels).size == labels.size
  }
}

fn is_dots(char: Char) -> Bool { 0x2800 < Int(char) <= 0x28ff }

// The columns that have dots, counted from the post's, in its row.
fn dots_beside_post(text: Str) -> List<Int> {
  (center, row) = cell_of(text, 'O')
  chars = text.lines()[row].char_list()
  List
    .filled_by(chars.size, column => column - center)
    .filter(away => is_dots(chars[center + away]))
}

// The U's legs are 100 mm from the post's center.
test "the post is drawn to scale, between the legs of a U" {
  (diameter, thickness) = each((Length.units(500), Length.units(1500)), (100, 100))
  var job = on_post(diameter, job_of(150, [(90, 200), (90, 150)]))
  job.set_thickness(thickness)
  columns = dots_beside_post(picture(job, 1, swing.position_of(90)))
  [leg, rim, other_rim, other_leg, ..] = columns else panic("it has only {columns}")
  expect (F64(other_rim - rim) - F64(other_leg - leg) * to_float(diameter) / 200).abs() <= 1
}

// The U's far leg has turned 15° past level, and mark 1 stays at the back of the post.
test "a tight U is drawn wrapped round the post" {
  var job = springy(15, on_post(190, job_of(300, [(90, 200), (90, 300)])))
  job.hold(1, :b)
  text = picture(job, 1, swing.position_of(105))
  ((post_column, post_row), (a_column, a_row)) = (cell_of(text, 'O'), cell_of(text, 'A'))
  expect not text.contains("X") and a_column < post_column and a_row < post_row
  expect cell_of(text, '1').0 == post_column and cell_of(text, '1').1 < a_row
}

test "the plan of the bench has a rim round a real post" {
  diameter: PostDiameter = each(0, 30)
  var frame = Frame.new((48, 16))
  draw_bench(edit frame, on_post(diameter, job_of(100, [])), 0)
  text = frame.text()
  (column, row) = cell_of(text, 'O')
  behind = text.lines()[row - 3..row].filter_map(line => line.char_list().get(column - 1))
  expect behind.any(char => is_dots(char)) == (diameter > 0)
}

test "a bend is drawn round, with its mark at the end that's nearer the held one" {
  var job = on_post(190, job_of(110, [(90, 110)]))
  text = ornament(job)
  ((a_column, a_row), (b_column, b_row)) = (cell_of(text, 'A'), cell_of(text, 'B'))
  expect text.lines()[a_row].trim_end().char_count() < b_column - 5
  expect (cell_of(text, '1').0 - a_column).abs() <= 3

  job.hold(0, :b)
  expect (cell_of(ornament(job), '1').1 - b_row).abs() <= 3
}

test "an ornament with a straight that's too short is drawn as it was entered" {
  job = job_of(100, [(90, 39.9), (90, 100)])
  expect ornament(on_post(30, job)) == ornament(job)
}
