// A job with the verdict on each of its steps, so that a redraw needn't check them all again.
import ./job { Job }
import ./swing { Strike, strike_of }

pub type Checked { pub readonly job: Job, pub readonly strikes: List<Strike?> }
  // No verdict is left over from before an edit.
  claim @strikes.size == @job.steps.size
  claim every index, strike in @strikes { strike == strike_of(@job, index) }

pub fn Checked.new(take job: Job) -> Checked {
  claim result.job == old job

  var strikes = List<Strike?>()
  for index in 0..job.steps.size { strikes.push(strike_of(job, index)) }
  Checked { job, strikes }
}

pub fn Checked.blocked_count(self) -> Size { @strikes.count(strike => strike is not none) }
