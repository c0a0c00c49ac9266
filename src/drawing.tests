import ./example
import ./job { Job }
import ./samples { random_job }

fn picture(job: Job, index: Size, position: Position, zoom: Zoom = :swing) -> Text {
  var frame = Frame.new((48, 16))
  draw_swing(edit frame, job.bench, swing.swing_of(job, index), position, zoom)
  frame.text()
}

fn cell_of(text: Str, char: Char) -> (Int, Int) {
  for row, line in text.lines() {
    if line.char_list().find(char) is some(column) { return (column, row) }
  }

  panic("there's no {char}")
}

test "the example's last step shows the stem in the wall, behind the post and to its right" {
  job = example.greek_key()
  strike = swing.strike_of(job, 5) else panic("it's blocked")
  text = picture(job, 5, strike.position)
  (hit, center) = (cell_of(text, 'X'), cell_of(text, 'O'))
  expect hit.0 > center.0 and hit.1 < center.1 and text.contains("▓X▓")
  expect "AB12345".chars.all(char => text.char_list().has(char))

  start = picture(job, 5, 0)
  expect cell_of(start, 'O') == center and not start.contains("X") and not start.contains("▓")
}

test "zooming out brings in a distant obstacle" {
  var job = samples.job_of(100, [(90, 100)])
  job.bench.obstacles.push(samples.pin(2000, 0, 1))
  expect not picture(job, 0, 0).contains("░") and picture(job, 0, 0, :bench).contains("░")
}

test "a picture has an X just when its step is blocked" (seed: u64) {
  job = random_job(seed, 4)
  for index in 0..job.steps.size {
    strike = swing.strike_of(job, index)
    position = strike?.position else swing.swing_of(job, index).finish
    expect picture(job, index, position).contains("X") == (strike is not none)
  }
}

// The runs of letters and digits in a picture.
fn labels_in(text: Str) -> List<Text> {
  spaced = text.chars.map(char => if char is '0'..='9' | 'A'..='Z' { "{char}" } else { " " })
  spaced.join("").words().map(word => "{word}")
}

fn ornament(job: Job) -> Text {
  var frame = Frame.new((48, 16))
  draw_ornament(edit frame, job.bar, 0)
  frame.text()
}

test "the numbers of marks that are close together don't run into one" {
  job = samples.job_of(40, [(90, 40), (-90, 40), (-90, 40), (90, 40), (90, 40), (-90, 1200)])
  for text in [ornament(job), picture(job, 4, 0)] {
    labels = labels_in(text)
    expect labels.all(label => label.size == 1) and labels.size >= 5
  }
}

test "every word in a picture names one thing that's there" (seed: u64) {
  var job = random_job(seed, each(9, 25))
  job.set_start(job.bar.thickness, each(100, 2000))
  var pictures: List<Text> = [ornament(job)]
  for index in 0..min(job.steps.size, 3) { pictures.push(picture(job, index, 0)) }

  var names = Set.of(List.filled_by(job.steps.size, index => "{index + 1}"))

  // The post and a strike are drawn where they are, which may be side by side.
  for word in ["A", "B", "O", "X", "OX", "XO"] { names.add(word) }
  for text in pictures {
    labels = labels_in(text)
    expect labels.all(label => names.has(label)) and Set.of(labels).size == labels.size
  }
}
