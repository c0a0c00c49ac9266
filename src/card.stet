// The shop card of marks, flips and bends. The screen borrows its wording.
import unicode
import ./allowance { marking, needed_for }
import ./bar { Bend }
import ./checked { Checked, Verdict }
import ./grip { Grip }
import ./job { Job, Step }
import ./measure { Degrees, Millimeters, PostDiameter, Springback, short }
import ./swing { Position, Strike, degree }

// What the smith does with the bar before a step.
pub table Handling | words: Str        | is_flip: Bool {
  lay              | "lay the bar"     | false
  slide            | "slide"           | false
  flip             | "FLIP"            | true
  swap_ends        | "swap ends"       | false
  swap_and_flip    | "swap ends, FLIP" | true
}

fn handling_between(before: Grip, after: Grip) -> Handling {
  claim result.is_flip == (before.face != after.face)
  claim (result is :swap_ends | :swap_and_flip) == (before.held != after.held)

  match (before.held == after.held, before.face == after.face) {
    (true, true) => :slide
    (true, false) => :flip
    (false, true) => :swap_ends
    (false, false) => :swap_and_flip
  }
}

pub fn handling(job: Job, index: Size) -> Handling {
  // She's told to flip, or to swap ends, just when this step's grip needs it.
  claim (result is :lay) == (index == 0)
  claim if index > 0 {
    (before, step) = (job.steps[index - 1], job.steps[index])
    result.is_flip == (job.grip(before).face != job.grip(step).face)
      and (result is :swap_ends | :swap_and_flip) == (before.held != step.held)
  }

  if index == 0 { return :lay }
  handling_between(job.grip(job.steps[index - 1]), job.grip(job.steps[index]))
}

pub fn describe_bend(bend: Bend) -> Text { "{short(bend.angle)}° {bend.side.name}" }

pub fn describe_pull(job: Job, step: Step) -> Text {
  claim result == "{short(job.bar.bends[step.bend].angle + job.bar.springback)}°"

  "{short(job.bar.pull_for(job.bar.bends[step.bend]))}°"
}

// Rounds down to a tenth of a degree.
pub fn describe_position(position: Position) -> Text {
  "{short(Degrees.units(position / (degree / 10)))}°"
}

pub fn describe_strike(job: Job, strike: Strike) -> Text {
  angle = describe_position(strike.position)
  name: Text = match strike.contact.target {
    :itself => return "the bar strikes itself at {angle}"
    :post => "post"
    :obstacle(index) => job.bench.obstacles[index].title()
  }

  match strike.contact.part {
    :held => "the held end can't be laid, as it meets the {name}"
    :free if strike.position == 0 => "the free end can't be laid, as it meets the {name}"
    :free => "the free end strikes the {name} at {angle}"
  }
}

pub fn describe_short_hold(hold: Millimeters) -> Text {
  "SHORT HOLD: only {short(hold)} mm to hold"
}

pub fn summary(checked: Checked) -> Text {
  // One blocked step is enough to keep it from saying that all is clear.
  claim if checked.finding is :plan(plan) {
    if plan.verdicts.any(verdict => verdict is :blocked(_)) {
      result.ends_with(" BLOCKED")
    } else if plan.verdicts.size > 0 {
      result.ends_with(", all clear")
    }
  }

  claim if checked.finding is :too_short(_) { result.ends_with(" TOO SHORT") }

  steps = checked.job.steps.size
  bends = steps.with_noun("bend", "bends")
  blocked = match checked.finding {
    :too_short(count) => return "{bends}, {count} TOO SHORT"
    :plan(plan) => plan.blocked_count()
  }

  if steps == 0 { return "No bends yet" }

  flips = List.filled_by(steps, index => handling(checked.job, index)).count(each => each.is_flip)
  verdict = if blocked == 0 { "all clear" } else { "{blocked} BLOCKED" }
  "{bends}, {flips.with_noun("flip", "flips")}, {verdict}"
}

// The mark table's cells, below a row of titles.
fn mark_rows(job: Job, marks: [Millimeters]) -> List<List<Text>> {
  proved require marks == marking(job).marks

  // Each bend has its own row, with its own distance from end A.
  claim result.size == job.bar.bends.size + 1
  claim every index, bend in job.bar.bends {
    result[index + 1]
      == ["{index + 1}", "{short(marking(job).marks[index])} mm", describe_bend(bend)]
  }

  var rows: List<List<Text>> = [["Mark", "From end A", "Turns (reading from A, marks up)"]]
  for index, bend in job.bar.bends {
    rows.push(["{index + 1}", "{short(marks[index])} mm", describe_bend(bend)])
  }

  rows
}

fn mark_table(job: Job, marks: [Millimeters]) -> Text {
  proved require marks == marking(job).marks

  unicode.format_table(mark_rows(job, marks), [:right, :right])
}

fn about_marks(post: PostDiameter) -> Text {
  if post == 0 {
    return "Marks are on the center line, with no allowance for the bends."
  }

  """
    Each mark is where the bar touches the {short(post)} mm post before its pull.
    The marks suit only the ends that this card has you hold.
    """
}

fn about_springback(springback: Springback) -> Text {
  if springback == 0 { "" } else { "Each pull includes {short(springback)}° for springback.\n" }
}

// The step table's cells, below a row of titles.
fn step_rows(job: Job) -> List<List<Text>> {
  // Each step has its own row, which ends with its own pull.
  claim result.size == job.steps.size + 1
  claim every index, step in job.steps { result[index + 1].last() == describe_pull(job, step) }

  var rows: List<List<Text>> = [["Step", "First", "Hold", "Marks", "At post", "Pull"]]
  for index, step in job.steps {
    rows.push([
      "{index + 1}",
      handling(job, index).words,
      "end {step.held.letter}",
      job.grip(step).face.name,
      "mark {step.bend + 1}",
      describe_pull(job, step),
    ])
  }

  rows
}

fn step_table(job: Job, verdicts: [Verdict]) -> Text {
  aligned = unicode.format_table(step_rows(job), [:right, :left, :left, :left, :left, :right])
  lines = aligned.lines()
  var text: Text = lines[0]
  for index, verdict in verdicts {
    text.add("\n{lines[index + 1]}")
    match verdict {
      :clear => {}
      :short_hold(hold) => text.add("\n      {describe_short_hold(hold)}")
      :blocked(strike) => text.add("\n      BLOCKED: {describe_strike(job, strike)}")
    }
  }

  text
}

fn describe_straight(job: Job, straight: Size) -> Text {
  if straight == 0 { return "between end A and mark 1" }
  if straight == job.bar.bends.size { return "between mark {straight} and end B" }
  "between marks {straight} and {straight + 1}"
}

fn too_short_list(job: Job) -> Text {
  var text = "For {short(job.bar.thickness)} mm bar round a {short(job.bench.post)} mm post:"
  for straight in 0..=job.bar.bends.size {
    least = needed_for(job.bar, job.bench.post, straight) else continue
    text.add("\nThe straight {describe_straight(job, straight)} needs {short(least)} mm.")
  }

  text
}

pub fn shop_card(checked: Checked) -> Text {
  claim if checked.finding is :too_short(_) {
    result == "SHOP CARD: {summary(checked)}\n\n{too_short_list(checked.job)}"
  } else {
    result.starts_with("SHOP CARD: {summary(checked)}\n\nCut {short(marking(checked.job).cut)} mm")
  }

  job = checked.job
  heading = "SHOP CARD: {summary(checked)}"
  :plan(plan) = checked.finding else return "{heading}\n\n{too_short_list(job)}"

  cut = "Cut {short(plan.marking.cut)} mm of {short(job.bar.thickness)} mm bar."
  if job.steps.is_empty() { return "{heading}\n\n{cut}" }

  """
    {heading}

    {cut} Make every mark on the same face.
    {about_marks(job.bench.post)}

    {mark_table(job, plan.marking.marks).trim_end()}

    Keep the held end left of the post, and pull the free end {job.bench.pull_direction.name}.
    {about_springback(job.bar.springback)}FLIP turns the other face up. Swapping ends turns the bar flat on the bench.

    {step_table(job, plan.verdicts)}
    """
}
