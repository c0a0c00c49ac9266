// What bends round a real post do to the bar's lengths. Each takes a setback from the straights
// beside it, and uses an arc in their place. With a post of 0, both are nothing.
import ./bar { Bar }
import ./job { Job }
import ./measure { Millimeters, PostDiameter, to_float }

// Setbacks and arcs are whole numbers of these, so that adding them up rounds nothing more.
pub type Picometers = Int
const tenth: Picometers = 100_000_000

fn picometers(length: F64) -> Picometers {
  (length * F64(10 * tenth)).round().to_int() else panic("lengths have limits")
}

// The radius of a bend's center line.
pub fn bend_radius(bar: Bar, post: PostDiameter) -> F64 {
  if post == 0 { 0 } else { to_float(post + bar.thickness) / 2 }
}

// It's nothing for a bend that would be beyond either end.
fn setback(bar: Bar, post: PostDiameter, bend: Int) -> Picometers {
  if post == 0 or not (0 <= bend < bar.bends.size) { return 0 }
  picometers(bend_radius(bar, post) * (to_float(bar.bends[bend].angle) / 2).to_radians().tan())
}

fn arc_length(bar: Bar, post: PostDiameter, bend: Size) -> Picometers {
  if post == 0 { return 0 }
  picometers(bend_radius(bar, post) * to_float(bar.bends[bend].angle).to_radians())
}

// What the bends at a straight's two ends take from it.
fn taken_from(bar: Bar, post: PostDiameter, straight: Size) -> Picometers {
  setback(bar, post, straight - 1) + setback(bar, post, straight)
}

// What a bend takes from each straight beside it, rounded up.
pub fn whole_setback(bar: Bar, post: PostDiameter, bend: Int) -> Millimeters {
  claim result.units * tenth >= setback(bar, post, bend)
  claim if post == 0 { result == 0 }

  Millimeters.units(setback(bar, post, bend).ceil_div(tenth))
}

fn millimeters(length: Picometers) -> F64 { F64(length) / F64(10 * tenth) }

// How much bar a bend uses, whether or not it has been made.
pub fn bend_length(bar: Bar, post: PostDiameter, bend: Size) -> F64 {
  millimeters(arc_length(bar, post, bend))
}

// What its bends leave of a straight, which is nothing if it's too short.
pub fn flat_length(bar: Bar, post: PostDiameter, straight: Size) -> F64 {
  if post == 0 { return to_float(bar.straight(straight)) }
  millimeters(max(bar.straight(straight).units * tenth - taken_from(bar, post, straight), 0))
}

// How much more bar a pull winds than its bend keeps.
fn springback_length(bar: Bar, post: PostDiameter) -> Picometers {
  if post == 0 { return 0 }
  picometers(bend_radius(bar, post) * to_float(bar.springback).to_radians())
}

// A straight that ends at a cut has to feed the springback too, since there's no bar beyond it.
fn asked_of(bar: Bar, post: PostDiameter, straight: Size) -> Picometers {
  is_at_cut = bar.bends.size > 0 and (straight == 0 or straight == bar.bends.size)
  taken_from(bar, post, straight) + if is_at_cut { springback_length(bar, post) } else { 0 }
}

// Two setbacks that use up a straight exactly may come to this much more, once each is rounded.
const rounding_error: Picometers = 1

// The least length that would do for a straight, if it's too short for its bends.
pub fn needed_for(bar: Bar, post: PostDiameter, straight: Size) -> Millimeters? {
  claim (result is none) == is_enough(bar.straight(straight), asked_of(bar, post, straight))
  claim if result is some(least) {
    asked = asked_of(bar, post, straight)
    is_enough(least, asked) and not is_enough(least - 0.1, asked)
  }

  claim if post == 0 { result is none }

  least = Millimeters.units((asked_of(bar, post, straight) - rounding_error).ceil_div(tenth))
  if bar.straight(straight) < least { least } else { none }
}

spec fn is_enough(length: Millimeters, asked: Picometers) -> Bool {
  length.units * 100_000_000 >= asked - 1
}

pub fn too_short_count(job: Job) -> Size {
  claim (result == 0) == every straight in 0..=job.bar.bends.size {
    needed_for(job.bar, job.bench.post, straight) is none
  }

  var count: Size = 0
  for straight in 0..job.bar.bends.size + 1 {
    if needed_for(job.bar, job.bench.post, straight) is not none { count += 1 }
  }

  count
}

// How far it is along the center line from end A to the far end of what's left of a straight.
spec fn center_line_to(bar: Bar, post: PostDiameter, straight: Size) -> Int {
  require straight <= bar.bends.size

  left = bar.straight(straight).units * tenth - taken_from(bar, post, straight)
  if straight == 0 { return left }
  center_line_to(bar, post, straight - 1) + arc_length(bar, post, straight - 1) + left
}

spec fn is_within_half_a_tenth(length: Millimeters, exact: Int) -> Bool {
  -50_000_000 <= length.units * 100_000_000 - exact <= 50_000_000
}

// To the nearest tenth, with a half going up.
fn rounded(length: Picometers) -> Millimeters {
  Millimeters.units((length + tenth / 2).floor_div(tenth))
}

// Where to cut the straight bar, and where to mark each bend, from end A.
pub data Marking { cut: Millimeters, marks: List<Millimeters> }

pub fn marking(job: Job) -> Marking {
  // The cut is the center line's length, and a mark is the end of its arc that's nearer the held
  // end, however many bends there are.
  claim is_within_half_a_tenth(
    result.cut,
    center_line_to(job.bar, job.bench.post, job.bar.bends.size),
  )
  claim result.marks.size == job.bar.bends.size
  claim every bend, mark in result.marks { is_within_half_a_tenth(mark, exact_mark(job, bend)) }

  // With a post of 0, they're just the sums of the straights.
  claim if job.bench.post == 0 {
    result.cut == job.bar.length()
      and every bend, mark in result.marks { mark == job.bar.mark(bend) }
  }

  (bar, post) = (job.bar, job.bench.post)
  var marks = List<Millimeters>()
  var drawn: Millimeters = bar.first_straight, allowance = -taken_from(bar, post, 0)
  for index, bend in bar.bends {
    invariant drawn.units * tenth + allowance == center_line_to(bar, post, index)
    invariant drawn == bar.first_straight + bar.bends[..index].sum(each => each.straight)
    invariant if post == 0 { allowance == 0 }

    arc = arc_length(bar, post, index)
    marks.push(
      drawn + rounded(if job.end_held_for(index) is :a { allowance } else { allowance + arc })
    )
    drawn += bend.straight
    allowance += arc - taken_from(bar, post, index + 1)
  }

  Marking { cut: drawn + rounded(allowance), marks }
}

spec fn exact_mark(job: Job, bend: Size) -> Int {
  require bend < job.bar.bends.size

  start = center_line_to(job.bar, job.bench.post, bend)
  if job.end_held_for(bend) is :a {
    start
  } else {
    start + arc_length(job.bar, job.bench.post, bend)
  }
}
