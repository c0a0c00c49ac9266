// What the check says of a whole job, for the tests.
import ./card
import ./checked { Checked }
import ./job { Job }
import ./swing { strike_of }

// Each step's strike in the card's words, or else "clear". A job that's too short has none.
pub fn verdicts(job: Job) -> List<Text> {
  :plan(plan) = Checked.new(job).finding else return []
  plan.verdicts.map(verdict => {
    if verdict is :blocked(strike) { card.describe_strike(job, strike) } else { "clear" }
  })
}

// No swing strikes anything. This doesn't ask whether the straights are long enough.
pub fn is_clear(job: Job) -> Bool {
  List.filled_by(job.steps.size, index => strike_of(job, index)).all(strike => strike is none)
}
