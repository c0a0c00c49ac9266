// A job with the verdict on each of its steps, so that a redraw needn't check them all again.
import ./allowance { Marking, marking, too_short_count }
import ./job { Job }
import ./measure { Millimeters }
import ./swing { Strike, strike_of }

// A step that leaves less than this to hold gets a warning.
const least_hold: Millimeters = 50

pub type Checked {
  pub readonly job: Job,
  // How many straights are too short. If any is, there's no bar to bend, and no step has a verdict.
  pub readonly too_short: Size,
  pub readonly strikes: List<Strike?>,
  marking: Marking?,
}
  // No verdict is left over from before an edit.
  claim @too_short == too_short_count(@job)
  claim @strikes.size == if @too_short > 0 { 0 } else { @job.steps.size }
  claim every index, strike in @strikes { strike == strike_of(@job, index) }
  claim (@marking is none) == (@too_short > 0)
  claim if @marking is some(found) { found == marking(@job) }

pub fn Checked.new(take job: Job) -> Checked {
  claim result.job == old job

  too_short = too_short_count(job)
  var strikes = List<Strike?>()
  if too_short == 0 {
    for index in 0..job.steps.size { strikes.push(strike_of(job, index)) }
  }

  found: Marking? = if too_short == 0 { marking(job) } else { none }
  Checked { job, too_short, strikes, marking: found }
}

pub fn Checked.blocked_count(self) -> Size { @strikes.count(strike => strike is not none) }

// How much bar a step leaves to hold, if the step is clear and that's too little.
pub fn Checked.short_hold(self, index: Size) -> Millimeters? {
  require index < @strikes.size

  found = @marking else panic("a job with verdicts has a marking")
  step = @job.steps[index]
  hold = if step.held is :a { found.marks[step.bend] } else { found.cut - found.marks[step.bend] }
  if @strikes[index] is none and hold < least_hold { hold } else { none }
}
