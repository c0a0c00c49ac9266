// Mends a whole order by sliding one step at a time to a better place in it. It can't tell that no
// order works, but on a long border it finds one far sooner than a walk, which has to try all that
// could follow an early mistake before it takes that back.
import random
import ./job { Job, Step }
import ./swing { Swing }

// These were tuned on borders of 20 to 36 bends, where half or twice as much did nearly as well.
const weight_gain = 0.1
const weight_decay = 0.002
const jitter = 0.8
const slides_per_bend = 400

// The penalty is 0 just when the step is clear. Otherwise it's higher the sooner the swing stops.
type Graded { step: Step, penalty: F64 }

// A step that's on its way through a copy of the order, toward the start or the end. `best` is the
// score of the best place so far.
type Slide { trial: List<Graded>, at: Size, way: Int, best: F64 }

pub type Mender {
  // The order that this attempt began with. Its steps are graded into `order` one at a time.
  start: List<Step>,
  order: List<Graded> = [],
  // A bend weighs more the longer it stays blocked, until it's worth blocking others to clear it.
  weights: List<F64>,
  slide: Slide? = none,
  slides: Size = 0,
  // The penalty of each step that has been checked, by which bends were made before it.
  known: Map<(List<Bool>, Step), F64> = Map(),
  rng: random.Rng,
}

// It starts from the smith's own order. The seed is fixed, so a job always gets the same
// suggestion.
pub fn Mender.new(job: Job) -> Mender { Mender.starting_from(job.steps, random.new(1)) }

fn Mender.starting_from(take start: List<Step>, take rng: random.Rng) -> Mender {
  Mender { weights: List.filled(start.size, 1.0), start, rng }
}

// Checks at most four swings. Returns the order once it's clear.
pub fn Mender.advance(edit self, job: Job) -> List<Step>? {
  if @start.get(@order.size) is some(step) {
    next = @graded(job, made_by(job, @order), step)
    @order.push(next)
  } else if @order.all(each => each.penalty == 0) {
    return @order.map(each => each.step)
  } else if @slide.take() is some(slide) {
    @slide = @slide_on(job, slide)
  } else if @slides < slides_per_bend * @order.size {
    @slide = @start_slide()
  } else {
    // Some orders have no better one within a slide, whatever the weights.
    @rng.shuffle(edit @start)
    self = Mender.starting_from(@start, @rng)
  }

  none
}

fn Mender.start_slide(edit self) -> Slide {
  for each in @order {
    edit weight = @weights[each.step.bend]
    weight += (1 - weight) * weight_decay + if each.penalty > 0 { weight_gain } else { 0 }
  }

  @slides += 1
  way = 2 * @rng.below(2) - 1
  best = @score(@order) + jitter * @rng.float()
  Slide { trial: @order, at: @rng.below(@order.size), way, best }
}

// Moves the step on by one place, which changes the shape only for it and the step that it passes.
// Returns none once no further place could be the best.
fn Mender.slide_on(edit self, job: Job, take slide: Slide) -> Slide? {
  (from, to) = (slide.at, slide.at + slide.way)
  behind = if slide.way > 0 { slide.trial[..from] } else { slide.trial[from + 1..] }
  if not (0 <= to < slide.trial.size) or @score(behind) > slide.best { return none }

  (moving, passed) = (slide.trial[from].step, slide.trial[to].step)
  slide.at = to
  slide.trial[to] = Graded { step: moving, penalty: 0 }
  slide.trial[from] = @graded(job, made_by(job, slide.trial[..from]), passed)

  // Its own swing needs checking only if the others leave it a chance.
  luck = jitter * @rng.float()
  if @score(slide.trial) + luck >= slide.best { return slide }

  slide.trial[to] = @graded(job, made_by(job, slide.trial[..to]), moving)
  score = @score(slide.trial) + luck
  if score < slide.best { (@order, slide.best) = (slide.trial, score) }
  slide
}

fn Mender.score(self, steps: [Graded]) -> F64 {
  steps.sum(each => each.penalty * @weights[each.step.bend])
}

fn made_by(job: Job, steps: [Graded]) -> List<Bool> {
  var is_made = List.filled(job.steps.size, false)
  for each in steps { is_made[each.step.bend] = true }
  is_made
}

// The step keeps its held end, unless the other does better.
fn Mender.graded(edit self, job: Job, is_made: List<Bool>, step: Step) -> Graded {
  var best = Graded { step, penalty: F64.infinity() }
  for held in [step.held, step.held.other()] {
    tried = Step { ..step, held }
    penalty = @known.get_or_insert_by((is_made, tried), () => penalty_of(job, is_made, tried))
    if penalty < best.penalty { best = Graded { step: tried, penalty } }
    if penalty == 0 { break }
  }

  best
}

fn penalty_of(job: Job, is_made: [Bool], step: Step) -> F64 {
  swing = Swing.new(job.bar, job.bench, job.bar.shape_with(bend => is_made[bend]), step)
  strike = swing.first_strike() else return 0
  1 - F64(strike.position) / F64(swing.finish) / 4
}
