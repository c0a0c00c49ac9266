// A job with the verdict on each of its steps, so that a redraw needn't check them all again.
import ./allowance { too_short_count }
import ./job { Job }
import ./swing { Strike, strike_of }

pub type Checked {
  pub readonly job: Job,
  // How many straights are too short. If any is, there's no bar to bend, and no step has a verdict.
  pub readonly too_short: Size,
  pub readonly strikes: List<Strike?>,
}
  // No verdict is left over from before an edit.
  claim @too_short == too_short_count(@job)
  claim @strikes.size == if @too_short > 0 { 0 } else { @job.steps.size }
  claim every index, strike in @strikes { strike == strike_of(@job, index) }

pub fn Checked.new(take job: Job) -> Checked {
  claim result.job == old job

  too_short = too_short_count(job)
  var strikes = List<Strike?>()
  if too_short == 0 {
    for index in 0..job.steps.size { strikes.push(strike_of(job, index)) }
  }

  Checked { job, too_short, strikes }
}

pub fn Checked.blocked_count(self) -> Size { @strikes.count(strike => strike is not none) }
