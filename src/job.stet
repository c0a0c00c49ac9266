// All that the smith enters: a bar, a bench, and the order in which she makes the bends.
import json { Json }
import ./bar { Bar, Bend, Shape, turn }
import ./bench { Bench }
import ./grip { End, Grip, grip_for, side_made, side_seen }
import ./measure { Length, Springback, max_pull }

// `bend` is a position in the bar's list of bends.
pub data Step { bend: Size, held: End }

pub type Job { pub readonly bar: Bar, pub readonly steps: List<Step>, pub bench: Bench }
  claim @steps.size == @bar.bends.size, "there must be one step for each bend"
  claim every step in @steps { step.bend < @bar.bends.size }, "a step's bend isn't on the bar"
  // allow(slow-guard): checking the swings of a job that has been read costs far more.
  claim every bend in 0..@bar.bends.size { @steps.count(step => step.bend == bend) == 1 },
    "each bend must be made exactly once"
  claim every bend in @bar.bends { bend.angle + @bar.springback <= 179.9 },
    "a bend's angle plus the springback can't be more than 179.9 degrees"

pub Job is Json { is_saved = true }

// A straight bar on an empty bench.
pub fn Job.new(thickness: Length, length: Length) -> Job {
  Job { bar: Bar { thickness, first_straight: length }, steps: [], bench: Bench {} }
}

pub fn Job.grip(self, step: Step) -> Grip {
  require step.bend < @bar.bends.size

  // Held as she's told, the bar bends to the side that she entered.
  claim result.held == step.held
    and side_seen(@bench.pull_direction, result) == @bar.bends[step.bend].side

  grip_for(@bar.bends[step.bend].side, @bench.pull_direction, step.held)
}

pub fn Job.end_held_for(self, bend: Size) -> End {
  require bend < @bar.bends.size

  claim @steps.has(Step { bend, held: result })

  @steps.first_where(step => step.bend == bend)?.held else panic("each bend has a step")
}

// The half-finished shape, worked out by doing the first steps as the smith is told to.
pub fn Job.shape_after(self, count: Size) -> Shape {
  require count <= @steps.size

  // Every ordering ends in the shape that was entered.
  claim if count == @steps.size { result == @bar.finished_shape() }

  // On the way, a bend is either finished or still straight.
  claim result.size == @bar.bends.size
  claim every index, bend in @bar.bends {
    result[index] == if is_made(index, @steps[..count]) { turn(bend.side, bend.angle) } else { 0 }
  }

  var shape = @bar.unbent_shape()
  for done, step in @steps[..count] {
    invariant every index, bend in @bar.bends {
      shape[index] == if is_made(index, @steps[..done]) { turn(bend.side, bend.angle) } else { 0 }
    }

    side = side_made(@bench.pull_direction, step.held, @grip(step).face)
    shape[step.bend] = turn(side, @bar.bends[step.bend].angle)
  }

  shape
}

spec fn times_made(bend: Int, steps: [Step]) -> Int { steps.count(step => step.bend == bend) }

pub spec fn is_made(bend: Int, steps: [Step]) -> Bool { steps.any(step => step.bend == bend) }

pub proof fn makes_every_bend(job: Job) {
  claim every bend in 0..job.bar.bends.size { is_made(bend, job.steps) }
}

pub proof fn makes_no_bend_twice(job: Job, index: Size) {
  require index < job.steps.size

  claim not is_made(job.steps[index].bend, job.steps[..index])

  bend = job.steps[index].bend
  prove times_made(bend, job.steps) == 1
}

pub fn Job.swap_steps(edit self, first: Size, second: Size) {
  require first < @steps.size and second < @steps.size

  claim @bar == old @bar and @bench == old @bench
  claim @steps[first] == old @steps[second] and @steps[second] == old @steps[first]

  @steps.swap(first, second)
}

pub fn Job.hold(edit self, index: Size, end: End) {
  require index < @steps.size

  claim @bar == old @bar and @bench == old @bench
  claim @steps == (old @steps).with_item_at(index, Step { bend: old @steps[index].bend, held: end })

  @steps[index].held = end
}

// The same job in another order, or none if that doesn't make each bend exactly once.
pub fn Job.reordered(self, steps: [Step]) -> Job? {
  claim if result is some(job) {
    job.bar == @bar and job.bench == @bench and job.steps == steps
  }

  count = @bar.bends.size
  if steps.size != count or steps.any(step => step.bend >= count) { return none }
  for bend in 0..count {
    if steps.count(step => step.bend == bend) != 1 { return none }
  }

  Job { ..self, steps: copy steps }
}

pub fn Job.set_thickness(edit self, thickness: Length) { @bar.thickness = thickness }

pub fn Job.set_first_straight(edit self, length: Length) { @bar.first_straight = length }

pub fn Job.set_springback(edit self, springback: Springback) {
  require @bar.bends.all(bend => bend.angle + springback <= max_pull)

  claim @bar == Bar { ..old @bar, springback } and @steps == old @steps and @bench == old @bench

  @bar.springback = springback
}

pub fn Job.set_bend(edit self, index: Size, bend: Bend) {
  require index < @bar.bends.size and @bar.pull_for(bend) <= max_pull

  claim @bar.bends == (old @bar.bends).with_item_at(index, bend) and @steps == old @steps

  @bar.bends[index] = bend
}

// The new bend is made last, and the others keep their order.
pub fn Job.insert_bend(edit self, index: Size, bend: Bend) {
  require index <= @bar.bends.size and @bar.pull_for(bend) <= max_pull

  claim @bar.bends == (old @bar.bends)[..index] + [bend] + (old @bar.bends)[index..]

  @bar.bends.insert(index, bend)
  @steps = with_room_for(index, @steps) + [Step { bend: index, held: :a }]
}

// The straight after the bend goes with it.
pub fn Job.remove_bend(edit self, index: Size) {
  require index < @bar.bends.size

  claim @bar.bends == (old @bar.bends).without(index)

  _ = @bar.bends.remove(index)
  @steps = without(index, @steps)
}

// Renumbers the bends from `added` on.
fn with_room_for(added: Size, steps: [Step]) -> List<Step> {
  claim result.size == steps.size and times_made(added, result) == 0
  claim every bend: Int {
    if bend != added {
      times_made(bend, result) == times_made(if bend < added { bend } else { bend - 1 }, steps)
    }
  }

  var renumbered = List<Step>()
  for step in steps {
    renumbered.push(if step.bend < added { step } else { Step { ..step, bend: step.bend + 1 } })
  }

  renumbered
}

// Drops the step that makes `removed`, and renumbers the bends after it.
fn without(removed: Size, steps: [Step]) -> List<Step> {
  claim result.size == steps.size - times_made(removed, steps)
  claim every bend: Int {
    times_made(bend, result) == times_made(if bend < removed { bend } else { bend + 1 }, steps)
  }

  var kept = List<Step>()
  for step in steps {
    if step.bend < removed { kept.push(step) }
    if step.bend > removed { kept.push(Step { ..step, bend: step.bend - 1 }) }
  }

  kept
}
