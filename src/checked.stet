// A job with its marks and the verdict on each of its steps, so that a redraw needn't work them all
// out again.
import ./allowance { Marking, marking, too_short_count }
import ./job { Job }
import ./measure { Millimeters }
import ./swing { Strike, strike_of }

// A step that leaves less than this to hold gets a warning.
const least_hold: Millimeters = 50

// A short hold has how much bar is left to hold. It's only a warning, and its swing is clear.
pub type Verdict = clear | short_hold(Millimeters) | blocked(Strike)

// How to mark the bar, and a verdict for each step.
pub data Plan { marking: Marking, verdicts: List<Verdict> }

// While any straight is too short there's no bar to bend, so there's only a count of those.
pub type Finding = too_short(Size) | plan(Plan)

pub type Checked { pub readonly job: Job, pub readonly finding: Finding }
  // Nothing is left over from before an edit.
  claim (@finding is :too_short(_)) == (too_short_count(@job) > 0)
  claim if @finding is :too_short(count) { count == too_short_count(@job) }
  claim if @finding is :plan(plan) {
    plan.marking == marking(@job) and plan.verdicts.size == @job.steps.size
  }
  claim if @finding is :plan(plan) {
    every index, verdict in plan.verdicts {
      verdict.strike() == strike_of(@job, index)
        and verdict == verdict_of(@job, plan.marking, index)
    }
  }

pub fn Checked.new(take job: Job) -> Checked {
  claim result.job == old job

  too_short = too_short_count(job)
  if too_short > 0 { return Checked { job, finding: :too_short(too_short) } }

  found = marking(job)
  var verdicts = List<Verdict>()
  for index in 0..job.steps.size { verdicts.push(verdict_of(job, found, index)) }
  Checked { job, finding: :plan(Plan { marking: found, verdicts }) }
}

fn verdict_of(job: Job, found: Marking, index: Size) -> Verdict {
  claim result.strike() == strike_of(job, index)

  if strike_of(job, index) is some(strike) { return :blocked(strike) }

  step = job.steps[index]
  hold = if step.held is :a { found.marks[step.bend] } else { found.cut - found.marks[step.bend] }
  if hold < least_hold { :short_hold(hold) } else { :clear }
}

pub fn Verdict.strike(self) -> Strike? {
  if self is :blocked(strike) { strike } else { none }
}

pub fn Plan.blocked_count(self) -> Size { @verdicts.count(verdict => verdict is :blocked(_)) }

pub fn Checked.is_too_short(self) -> Bool { @finding is :too_short(_) }

// It's none while a straight is too short.
pub fn Checked.verdict(self, index: Size) -> Verdict? {
  require index < @job.steps.size

  if @finding is :plan(plan) { plan.verdicts[index] } else { none }
}

pub fn Checked.first_blocked(self) -> Size? {
  :plan(plan) = @finding else return none
  plan.verdicts.find_where(verdict => verdict is :blocked(_))
}
