// Why a walk that runs out of choices has missed no order.
//
// A set of chosen bends is doomed if no clear order passes through it. A walk passes over a choice
// only if its swing is blocked or it leads to a doomed set, and a set with no other choices is
// doomed too. The last set that it gives up is the one that every order starts from.
part of search

// After this many of the order's steps, the bends that are made are those that the walk has made.
spec fn passes_through(order: Job, count: Int, way: Way, is_chosen: [Bool]) -> Bool {
  0 <= count <= order.steps.size and every bend, chosen in is_chosen {
    (chosen == (way is :bending)) == is_made(bend, order.steps[..count])
  }
}

spec fn is_doomed(job: Job, way: Way, is_chosen: [Bool]) -> Bool {
  every order: Job, count: Int {
    if works(order, job) { not passes_through(order, count, way, is_chosen) }
  }
}

spec fn is_shape_before(
  shape: [Degrees],
  bar: Bar,
  way: Way,
  is_chosen: [Bool],
  step: Step,
) -> Bool {
  shape.size == bar.bends.size
    and is_chosen.size == bar.bends.size
    and every index, bend in bar.bends {
      shape[index]
        == if index != step.bend and is_chosen[index] == (way is :bending) {
          turn(bend.side, bend.angle)
        } else {
          0
        }
    }
}

spec fn is_blocked(job: Job, way: Way, is_chosen: [Bool], step: Step) -> Bool {
  any shape: Shape {
    is_shape_before(shape, job.bar, way, is_chosen, step)
      and Swing.new(job.bar, job.bench, shape, step) returns _
      and Swing.new(job.bar, job.bench, shape, step).first_strike() is not none
  }
}

spec fn step_for(job: Job, way: Way, choice: Int) -> Step {
  step = job.steps.get(if way is :bending { choice / 2 } else { job.steps.size - 1 - choice / 2 })
    else Step { bend: 0, held: :a }
  if choice % 2 == 0 {
    step
  } else {
    Step { ..step, held: if step.held is :a { :b } else { :a } }
  }
}

spec fn is_ruled_out(job: Job, way: Way, is_chosen: [Bool], step: Step) -> Bool {
  step.bend < is_chosen.size
    and (is_chosen[step.bend]
      or is_blocked(job, way, is_chosen, step)
      or is_doomed(job, way, is_chosen.with_item_at(step.bend, true)))
}

spec fn is_ruled_out_before(job: Job, way: Way, is_chosen: [Bool], next: Int) -> Bool {
  every choice in 0..next {
    is_ruled_out(job, way, is_chosen, step_for(job, way, choice))
  }
}

// These choices lead to this set, and each was the first that wasn't ruled out.
spec fn is_trail(job: Job, way: Way, choices: [Size], is_chosen: [Bool]) -> Bool {
  last = choices.last() else return every chosen in is_chosen { not chosen }
  bend = step_for(job, way, last).bend
  last < 2 * job.steps.size
    and bend < is_chosen.size
    and is_chosen[bend]
    and is_ruled_out_before(job, way, is_chosen.with_item_at(bend, false), last)
    and is_trail(job, way, choices[..choices.size - 1], is_chosen.with_item_at(bend, false))
}

spec fn Walk.has_missed_nothing(self, job: Job) -> Bool {
  @is_chosen.size == job.steps.size
    and @is_chosen.count(chosen => chosen) == @choices.size
    and is_trail(job, @way, @choices, @is_chosen)
    and is_ruled_out_before(job, @way, @is_chosen, @next_choice)
    and every dead_end in @dead_ends { is_doomed(job, @way, dead_end) }
}

spec fn KnotHunt.has_missed_nothing(self, job: Job) -> Bool {
  is_cut_from(@stretch, job, @first_bend) and @walk.has_missed_nothing(@stretch)
}

// A trail goes on by the first choice that isn't ruled out.
proof fn extends_the_trail(
  job: Job,
  way: Way,
  choices: [Size],
  is_chosen: [Bool],
  choice: Size,
  with_step: [Bool],
) {
  spec bend = step_for(job, way, choice).bend

  require choice < 2 * job.steps.size and bend < is_chosen.size and not is_chosen[bend]
  require with_step == is_chosen.with_item_at(bend, true)
  require is_trail(job, way, choices, is_chosen)
  require is_ruled_out_before(job, way, is_chosen, choice)

  claim is_trail(job, way, choices + [choice], with_step)

  prove with_step.with_item_at(bend, false) == is_chosen
  prove (choices + [choice])[..choices.size] == choices
}

// Once a trail's set is doomed, the choice that led to it is ruled out too.
proof fn backs_up(
  job: Job,
  way: Way,
  choices: [Size],
  is_chosen: [Bool],
  last: Size,
  without_step: [Bool],
) {
  spec bend = step_for(job, way, last).bend

  require choices.last() == last and is_trail(job, way, choices, is_chosen)
  require bend < is_chosen.size and without_step == is_chosen.with_item_at(bend, false)
  require is_doomed(job, way, is_chosen)

  claim is_trail(job, way, choices[..choices.size - 1], without_step)
  claim is_ruled_out_before(job, way, without_step, last + 1)

  // The choices before it were ruled out already, and it leads to the doomed set.
  prove is_ruled_out_before(job, way, without_step, last)
  prove without_step.with_item_at(bend, true) == is_chosen
  prove is_ruled_out(job, way, without_step, step_for(job, way, last))
}

// Each step, with either end held, is one of the choices.
proof fn is_a_choice(job: Job, way: Way, step: Step) {
  require step.bend < job.bar.bends.size

  claim any choice in 0..2 * job.steps.size { step_for(job, way, choice) == step }

  makes_every_bend(job)
  if job.steps.find_where(each => each.bend == step.bend) is some(at) {
    first = 2 * if way is :bending { at } else { job.steps.size - 1 - at }
    prove step_for(job, way, first) == step or step_for(job, way, first + 1) == step
  }
}

// A clear order that passes through a set goes on by a step that isn't ruled out.
proof fn goes_on(job: Job, way: Way, is_chosen: [Bool], order: Job, count: Int) {
  require is_chosen.size == job.steps.size and is_chosen.has(false)
  require works(order, job) and passes_through(order, count, way, is_chosen)

  claim not is_ruled_out_before(job, way, is_chosen, 2 * job.steps.size)

  index = if way is :bending { count } else { count - 1 }
  step = order.steps[index]
  makes_no_bend_twice(order, index)

  // The walk hasn't chosen that step's bend yet.
  prove not is_chosen[step.bend]

  // The set that it leads to isn't doomed, since this order passes through that too.
  next = if way is :bending { count + 1 } else { count - 1 }
  prove passes_through(order, next, way, is_chosen.with_item_at(step.bend, true))

  // Nor is it blocked, since the walk checks it in the very shape that the order's check does.
  prove every shape: Shape {
    if is_shape_before(shape, job.bar, way, is_chosen, step) { shape == order.shape_after(index) }
  }

  is_a_choice(job, way, step)
}

proof fn is_doomed_with_no_choices(job: Job, way: Way, is_chosen: [Bool]) {
  require is_chosen.size == job.steps.size and is_chosen.has(false)
  require is_ruled_out_before(job, way, is_chosen, 2 * job.steps.size)

  claim is_doomed(job, way, is_chosen) by {
    prove every order: Job, count: Int {
      if works(order, job) and passes_through(order, count, way, is_chosen) { false }
    } by {
      goes_on(job, way, is_chosen, order, count)
    }
  }
}

// Every order starts from the straight bar, and ends at the finished one.
proof fn is_hopeless_from_the_start(job: Job, way: Way, is_chosen: [Bool]) {
  require is_chosen.size == job.steps.size and every chosen in is_chosen { not chosen }
  require is_doomed(job, way, is_chosen)

  claim is_hopeless(job)

  prove every order: Job {
    if works(order, job) {
      passes_through(order, if way is :bending { 0 } else { order.steps.size }, way, is_chosen)
    }
  }
}
