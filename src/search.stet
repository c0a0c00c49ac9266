// Looks for an order in which no step is blocked. The number of orders explodes with the number of
// bends, so the search goes one swing at a time, and its caller decides how long to keep at it.
part search_proof

import ./allowance { whole_setback }
import ./bar { Bar, Bend, Shape, turn }
import ./job { Job, Step, is_made, makes_every_bend, makes_no_bend_twice }
import ./measure { Degrees, Length, Millimeters }
import ./mender { Mender }
import ./swing { Swing, strike_of }
import ./turns { whose_turn }

pub type Outcome = still_looking | found(Job) | impossible

// Walls tend to rule out the first steps, while the bar is long, and the bar itself the last ones.
// So one walk bends the straight bar, another unbends the finished one, and they take turns with a
// hunt for a knot. If they have no quick answer, a mender joins in.
pub type Search {
  pub readonly job: Job,
  pub readonly tries: Size = 0,
  bending_walk: Walk,
  unbending_walk: Walk,
  hunt: KnotHunt?,
  mender: Mender,
}
  claim @bending_walk.has_missed_nothing(@job) and @unbending_walk.has_missed_nothing(@job)
  claim if @hunt is some(hunt) { hunt.has_missed_nothing(@job) }

pub fn Search.new(job: Job) -> Search {
  claim result.job == job

  count = job.steps.size
  Search {
    job,
    bending_walk: Walk.new(:bending, count),
    unbending_walk: Walk.new(:unbending, count),
    hunt: KnotHunt.start(job, 0, 1),
    mender: Mender.new(job),
  }
}

pub fn Search.advance(edit self) -> Outcome {
  claim @job == old @job
  claim if result is :found(suggestion) { is_sound(suggestion, @job) }

  // It gives up only if no order works for the bar, or for a stretch that's cut out of it.
  claim if result is :impossible { is_hopeless(@job) or has_knot(@job) }

  progress: Progress = match whose_turn(@tries, @job.steps.size) {
    :bending_walk => @bending_walk.advance(@job)
    :unbending_walk => @unbending_walk.advance(@job)
    :knot_hunt => @hunt_for_knot()
    :mender => if @mender.advance(@job) is some(steps) { :arrived(steps) } else { :walking }
  }

  @tries += 1
  match progress {
    :walking => :still_looking
    :exhausted => :impossible
    :arrived(steps) => :found(vetted(@job, steps) else panic("the search found an unsound order"))
  }
}

// A suggestion is the same bar on the same bench, with no step blocked.
pub spec fn is_sound(suggestion: Job, job: Job) -> Bool {
  suggestion.bar == job.bar
    and suggestion.bench == job.bench
    and every index in 0..suggestion.steps.size { strike_of(suggestion, index) is none }
}

// It's an order of the job's bends, with any ends held, whose check finds every step clear.
pub spec fn works(order: Job, job: Job) -> Bool {
  order.bar == job.bar and order.bench == job.bench and every index in 0..order.steps.size {
    strike_of(order, index) returns _ and strike_of(order, index) is none
  }
}

pub spec fn is_hopeless(job: Job) -> Bool {
  every order: Job { not works(order, job) }
}

pub spec fn has_knot(job: Job) -> Bool {
  any stretch: Job, first_bend: Size {
    is_cut_from(stretch, job, first_bend) and is_hopeless(stretch)
  }
}

// It has some of the job's bends in a row, on the same bench. At each end, it has what the next
// bend leaves of the straight, so that it has no iron that the job doesn't.
pub spec fn is_cut_from(stretch: Job, job: Job, first_bend: Size) -> Bool {
  end = first_bend + stretch.bar.bends.size
  end <= job.bar.bends.size
    and stretch.bar.first_straight == stub(job, first_bend, first_bend - 1)
    and stretch.bar.thickness == job.bar.thickness
    and stretch.bar.springback == job.bar.springback
    and stretch.bench == job.bench
    and every index, bend in stretch.bar.bends {
      whole = job.bar.bends[first_bend + index]
      bend.side == whole.side
        and bend.angle == whole.angle
        and bend.straight
          == if first_bend + index + 1 < end { whole.straight } else { stub(job, end, end) }
    }
}

// What's left of a straight when a bend beside it is cut off.
fn stub(job: Job, straight: Size, cut_off: Int) -> Millimeters {
  job.bar.straight(straight) - whole_setback(job.bar, job.bench.post, cut_off)
}

fn vetted(job: Job, steps: [Step]) -> Job? {
  claim if result is some(suggestion) { is_sound(suggestion, job) }

  suggestion = try job.reordered(steps)
  for index in 0..suggestion.steps.size {
    if strike_of(suggestion, index) is not none { return none }
  }

  suggestion
}

// A knot is a stretch of the bar that couldn't be made even if the rest were cut off. It dooms the
// whole bar, but a walk would meet it again for every set of the other bends. The hunt tries each
// stretch by itself, from the shortest up.
type KnotHunt { first_bend: Size, stretch: Job, walk: Walk }

// Returns none once the stretch would be the whole bar.
fn KnotHunt.start(job: Job, first_bend: Size, count: Size) -> KnotHunt? {
  claim if result is some(hunt) { hunt.has_missed_nothing(job) }

  for size in count..job.steps.size {
    for first in (if size == count { first_bend } else { 0 })..job.steps.size - size + 1 {
      stretch = cut_out(job, first, size) else continue
      return KnotHunt { first_bend: first, stretch, walk: Walk.new(:unbending, size) }
    }
  }

  none
}

// Returns none if less than a tenth would be left at one of its ends.
fn cut_out(job: Job, first_bend: Size, count: Size) -> Job? {
  require count > 0 and first_bend + count <= job.bar.bends.size

  claim if result is some(stretch) {
    is_cut_from(stretch, job, first_bend) and stretch.steps.size == count
  }

  end = first_bend + count
  last_straight = try Length.of(stub(job, end, end))
  var stretch = Job.new(job.bar.thickness, try Length.of(stub(job, first_bend, first_bend - 1)))
  stretch.set_springback(job.bar.springback)
  for index in 0..count {
    invariant stretch.bar.bends == job.bar.bends[first_bend..first_bend + index]

    stretch.insert_bend(index, job.bar.bends[first_bend + index])
  }

  stretch.set_bend(count - 1, Bend { ..job.bar.bends[end - 1], straight: last_straight })
  stretch.bench = copy job.bench
  stretch
}

fn Search.hunt_for_knot(edit self) -> Progress {
  claim @job == old @job
  claim if result is :exhausted { has_knot(@job) }

  edit hunt = @hunt else return :walking
  progress = hunt.walk.advance(hunt.stretch)
  if progress is not :arrived(_) { return progress }

  @hunt = KnotHunt.start(@job, hunt.first_bend + 1, hunt.stretch.steps.size)
  :walking
}

type Way = bending | unbending
type Progress = walking | arrived(List<Step>) | exhausted

// A depth-first walk, in which each choice stands for a `candidate`.
type Walk {
  way: Way,
  choices: List<Size> = [],
  next_choice: Size = 0,
  is_chosen: List<Bool>,
  // A swing depends on which bends are made, and not on their order. So a set of bends that led
  // nowhere once is never tried again.
  dead_ends: Set<List<Bool>> = Set(),
}

fn Walk.new(way: Way, bend_count: Size) -> Walk {
  Walk { way, is_chosen: List.filled(bend_count, false) }
}

// The smith's own order and ends come first, so that a suggestion keeps much of them.
fn Walk.candidate(self, job: Job, choice: Size) -> Step {
  claim if choice < 2 * job.steps.size { result == step_for(job, @way, choice) }

  step = job.steps[if @way is :bending { choice / 2 } else { job.steps.size - 1 - choice / 2 }]
  if choice % 2 == 0 { step } else { Step { ..step, held: step.held.other() } }
}

// Whichever way the walk goes, a step starts with its own bend straight.
fn Walk.shape_before(self, job: Job, step: Step) -> Shape {
  require @is_chosen.size == job.steps.size

  claim is_shape_before(result, job.bar, @way, @is_chosen, step)

  job.bar.shape_with(bend => bend != step.bend and @is_chosen[bend] == (@way is :bending))
}

// Checks at most one swing.
fn Walk.advance(edit self, job: Job) -> Progress {
  proved require @has_missed_nothing(job)

  claim @has_missed_nothing(job)
  claim if result is :exhausted { is_hopeless(job) }

  if @choices.size == job.steps.size {
    steps = @choices.map(choice => @candidate(job, choice))
    return :arrived(if @way is :bending { steps } else { steps.reversed() })
  }

  for choice in @next_choice..2 * job.steps.size {
    // A choice is passed over only if it's ruled out.
    invariant is_ruled_out_before(job, @way, @is_chosen, choice)

    step = @candidate(job, choice)
    if @is_chosen[step.bend] { continue }

    var with_step = copy @is_chosen
    with_step[step.bend] = true
    if @dead_ends.has(with_step) { continue }

    if Swing.new(job.bar, job.bench, @shape_before(job, step), step).first_strike() is none {
      proof extends_the_trail(job, @way, @choices, @is_chosen, choice, with_step)
      @choices.push(choice)
      (@is_chosen, @next_choice) = (with_step, 0)
    } else {
      @next_choice = choice + 1
    }

    return :walking
  }

  proof is_doomed_with_no_choices(job, @way, @is_chosen)
  prove if @choices.is_empty() { is_hopeless(job) } by {
    is_hopeless_from_the_start(job, @way, @is_chosen)
  }

  last = @choices.pop() else return :exhausted
  @dead_ends.add(@is_chosen)
  @is_chosen[@candidate(job, last).bend] = false
  proof backs_up(job, @way, old @choices, old @is_chosen, last, @is_chosen)
  @next_choice = last + 1
  :walking
}
