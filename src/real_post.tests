// Pulls round a post that has a size.
import random
import ./allowance { Marking, marking }
import ./bench { Direction }
import ./geometry { Point }
import ./grip { End, PullDirection }
import ./job { Job }
import ./measure { Length, to_float }
import ./plain_swing { Place, distance }
import ./plain_winding
import ./samples {
  beside, cramped_job_on_post, curly_job_on_post, ell, frame, job_of, nearest_tenth, on_post, pin,
  random_job_on_post, springy, wall, with_random_springback,
}
import ./smith { after_search }
import ./swing { Position, Strike, degree, position_of, strike_of, swing_of }
import ./verdicts { is_clear, verdicts }

fn in_degrees(position: Position) -> F64 { F64(position) / F64(degree) }

fn is_at(found: Point, expected: Place) -> Bool { distance((found.x, found.y), expected) < 1e-6 }

test "the bar lies where the plain model puts it, all through its swing" (seed: u64) {
  job = random_job_on_post(seed, 7, scale: each(1, 160))
  for index, step in job.steps {
    swing = swing_of(job, index)
    for position in [0, swing.finish / 3, swing.finish] {
      runs = plain_winding.runs(job, index, in_degrees(position))
      last = runs[runs.size - 1]
      free = swing.free_at(position)
      expect is_at(free.legs[0].from, runs[3 * step.bend + 2].start)
      for part in [swing.held, free] {
        expect is_at(part.tip, if part.end is :a { runs[0].start } else { last.place(last.length) })
        for mark in part.marks {
          (toward_a, toward_b) = if part.end is :a {
            (mark.far, mark.near)
          } else {
            (mark.near, mark.far)
          }

          expect is_at(toward_a, runs[3 * mark.bend + 1].start)
          expect is_at(toward_b, runs[3 * mark.bend + 3].start)
        }
      }
    }
  }
}

test "a frame is clear only if it has a gap" {
  expect verdicts(on_post(30, frame(each(149, 149.9)))) == List.filled(4, "clear")
  expect verdicts(on_post(30, frame(150)))
    == ["clear", "clear", "clear", "the bar strikes itself at 85.6°"]
}

// The second is just short of 78.3°, and the card rounds down.
test "a frame's first steps strike the wall" {
  expect verdicts(beside(on_post(30, frame(149)), wall(:back, 600))) == [
    "the free end strikes the back wall at 48.2°",
    "the free end strikes the back wall at 78.2°",
    "clear",
    "clear",
  ]
}

test "no order closes a frame with no gap" {
  expect after_search(on_post(30, frame(150))).sees("No order works")
}

test "a suggestion clears the wall, and the card's marks follow its ends" {
  var smith = after_search(beside(on_post(30, frame(149)), wall(:back, 600)))
  smith.press("\r4")
  expect verdicts(smith.job()) == List.filled(4, "clear")
  expect smith.job().steps.any(step => step.held is :b)
  for step in smith.job().steps {
    marks = if step.held is :a {
      ["129", "320.4", "611.8", "803.2"]
    } else {
      ["160.4", "351.8", "643.2", "834.7"]
    }

    expect smith.sees(" {marks[step.bend]} mm  90° left")
  }
}

test "walls are placed from the post's center, and the pull decides which side the bar lies on" {
  var job = on_post(30, ell())
  job.bench.pull_direction = each(PullDirection.all)
  (ahead, behind) = if job.bench.pull_direction is :clockwise {
    (Direction.front, Direction.back)
  } else {
    (Direction.back, Direction.front)
  }

  expect verdicts(beside(job, wall(ahead, 480)))
    == ["the free end strikes the {ahead.name} wall at 88.8°"]
  expect verdicts(beside(job, wall(behind, 25)))
    == ["the held end can't be laid, as it meets the {behind.name} wall"]
  expect verdicts(beside(job, wall(:left, 80)))
    == ["the held end can't be laid, as it meets the left wall"]
  job.bench.obstacles = [wall(ahead, 480.1), wall(behind, 25.1), wall(:left, 80.1)]
  expect verdicts(job) == ["clear"]
}

test "the free end shortens as it winds" {
  expect verdicts(beside(on_post(30, ell()), pin(365, 335, 1)))
    == ["the free end strikes the pin at 44.2°"]
  expect verdicts(beside(on_post(30, ell()), pin(365, 340, 1))) == ["clear"]
  expect not is_clear(beside(ell(), pin(365, each(335, 340), 1)))
}

test "a U lies against the post, and is clear however it's made" {
  var job = on_post(30, job_of(100, [(90, 40), (90, 100)]))
  expect marking(job) == Marking { cut: 222.8, marks: [80, 111.4] }
  if each(false, true) { job = on_post(30, job_of(20, [(90, 40), (90, 20)])) }
  job.swap_steps(0, each(0, 1))
  job.hold(1, each(End.all))
  job.bench.pull_direction = each(PullDirection.all)
  expect verdicts(job) == ["clear", "clear"]
}

fn curl(first: Length) -> Job {
  on_post(30, job_of(first, [(90, 100), (90, 100), (90, 120), (45, 200)]))
}

test "the post is in the way of an end that curls back" {
  expect verdicts(curl(70))
    == ["clear", "clear", "clear", "the held end can't be laid, as it meets the post"]
  expect verdicts(curl(65)) == List.filled(4, "clear")
}

// The cut comes straight down on the back of the post.
test "an exact fit against the post is clear, and a tenth more strikes" {
  for (first, verdict) in [
    (Length.units(650), "clear"),
    (65.1, "the held end can't be laid, as it meets the post"),
  ] {
    expect verdicts(on_post(30, job_of(first, [(90, 100), (90, 100), (90, 120), (90, 20)])))[3]
      == verdict
  }
}

test "a hairpin is clear, but legs that close past parallel strike" {
  expect verdicts(on_post(0.1, job_of(6000, [(179.9, 6000)]))) == ["clear"]
  expect verdicts(on_post(0.1, job_of(12, [(90, 12), (100, 13)])))[1]
    .starts_with("the bar strikes itself")
}

// Checks a step's verdict against the plain model, at its stop and every few degrees before.
fn expect_plain_verdict(job: Job, index: Size) -> Strike? {
  swing = swing_of(job, index)
  strike = swing.first_strike()
  stop = strike?.position else swing.finish
  for back in (if strike is none { 0 } else { degree / 1000 })..=stop by 3 * degree {
    gaps = plain_winding.gaps(job, index, in_degrees(stop - back))
    expect gaps.obstacles.all(gap => gap > 0) and gaps.itself > 0 and gaps.post > -0.01
  }

  gaps = plain_winding.gaps(job, index, in_degrees(stop))
  match strike?.contact.target {
    none => {}
    some(:obstacle(struck)) => expect gaps.obstacles[struck] < 1e-5
    some(:itself) => expect gaps.itself < 1e-5
    some(:post) => expect gaps.post < -0.009
  }

  // A picture can be pulled on past a strike.
  last = plain_winding.gaps(job, index, in_degrees(swing.finish))
  is_apart = last.obstacles.all(gap => gap > 1e-5) and last.itself > 1e-5 and last.post > -0.01
  expect (swing.touch_at(swing.finish) is none) == is_apart
  strike
}

test "every strike is real and rightly named, and the plain model finds none before it" {
  set_time_limit(120s)
  var clear = 0, on_bench = 0, on_itself = 0, on_the_post = 0
  for seed in 0..600 {
    job = if seed % 2 == 0 {
      curly_job_on_post(u64(seed))
    } else {
      random_job_on_post(u64(seed), 7, scale: [1, 15, 160][seed % 3])
    }

    for index in 0..job.steps.size {
      strike = expect_plain_verdict(job, index)
      if strike?.position == 0 { continue }

      match strike?.contact.target {
        none => clear += 1
        some(:obstacle(_)) => on_bench += 1
        some(:itself) => on_itself += 1
        some(:post) => on_the_post += 1
      }
    }
  }

  expect clear > 500 and on_bench > 50 and on_itself > 50 and on_the_post > 5
}

fn springy_job_on_post(seed: u64) -> Job {
  job = if seed % 2 == 0 { curly_job_on_post(seed) } else { random_job_on_post(seed, 6) }
  with_random_springback(seed, job)
}

test "with springback, the pull ends where the plain model's does" (seed: u64) {
  job = each(springy_job_on_post(seed), cramped_job_on_post(seed))
  for index, step in job.steps {
    lie = plain_winding.lie(
      job,
      index,
      to_float(job.bar.bends[step.bend].angle + job.bar.springback),
    )
    (runs, last) = (lie.runs, lie.runs[lie.runs.size - 1])
    swing = swing_of(job, index)
    free = swing.free_at(swing.finish)
    expect is_at(free.legs[0].from, lie.leaves_post_at(step.held is :a))
    expect is_at(free.tip, if free.end is :a { runs[0].start } else { last.place(last.length) })

    // The picture has every arc, and each made bend's mark is on that bend.
    arcs = swing.held.arcs + swing.wound_at(swing.finish) + free.arcs
    curved = runs.sum(run => run.length * run.curvature.abs()).to_degrees()
    expect (arcs.sum(arc => arc.degrees.abs()) - curved).abs() < 1e-6
    for mark in free.marks {
      if job.shape_after(index)[mark.bend] == 0 { continue }
      bend = runs[3 * mark.bend + if step.held is :a { 1 } else { 2 }]
      expect is_at(if free.end is :a { mark.far } else { mark.near }, bend.start)
    }
  }
}

// A pin is put where the model has the free end's cut at the end of the pull.
fn with_pin_at_finish(job: Job, index: Size) -> Job {
  runs = plain_winding.runs(job, index, in_degrees(swing_of(job, index).finish))
  last = runs[runs.size - 1]
  tip = if job.steps[index].held is :a { last.place(last.length) } else { runs[0].start }
  beside(job, pin(nearest_tenth(tip.0), nearest_tenth(tip.1), 0.2))
}

test "with springback, the strikes are the plain model's, even where the straight bar runs out" {
  set_time_limit(120s)
  var clear = 0, overpulled = 0, run_out = 0
  for seed in 0..400 {
    job = springy_job_on_post(u64(seed))
    for index, step in job.steps {
      strike = expect_plain_verdict(job, index)
      if strike is none { clear += 1 }

      late = strike else expect_plain_verdict(with_pin_at_finish(job, index), index)
      if (late?.position else 0) > position_of(job.bar.bends[step.bend].angle) { overpulled += 1 }

      swing = swing_of(job, index)
      if swing.wound_at(swing.finish)[0].degrees != swing.degrees(swing.finish) { run_out += 1 }
    }
  }

  expect clear > 300 and overpulled > 30 and run_out > 100
}

test "the strikes of cramped bends are the plain model's, whichever way they curl" {
  set_time_limit(120s)
  var wrapped = 0, struck_after = 0
  for seed in 0..600 {
    job = cramped_job_on_post(u64(seed))
    for index, step in job.steps {
      strike = expect_plain_verdict(job, index)
      stop = strike?.position else swing_of(job, index).finish
      last_wound = plain_winding.lie(job, index, in_degrees(stop)).last_wound
      if (last_wound - 1) / 3 == step.bend { continue }
      if strike is none { wrapped += 1 }

      late = strike else expect_plain_verdict(with_pin_at_finish(job, index), index)
      if (late?.position else 0) > swing_of(job, index).feeds[0].end { struck_after += 1 }
    }
  }

  expect wrapped > 100 and struck_after > 50
}

// The made bend rolls on so far that its start lies over the held leg.
test "iron that's joined at the post doesn't strike itself when the straight bar runs out" {
  var job = springy(15, on_post(2.8, job_of(57, [(22.6, 3.4), (-24.2, 18.5)])))
  job.set_thickness(13.4)
  job.swap_steps(0, 1)
  expect expect_plain_verdict(job, 1) is none
}

// The two bends leave a hundred-thousandth of a millimeter between them.
test "bends that are joined by a sliver of straight don't strike each other" {
  var job = on_post(111.9, job_of(125.8, [(83.3, 138), (109.7, 202.2)]))
  job.set_thickness(7.6)
  job.hold(1, each(End.all))
  expect expect_plain_verdict(job, 1) is none
}

// The model says where a corner of the free end's cut is in mid-swing, and a pin's edge is put
// there.
test "the thinnest pin is never jumped, even by a corner that only brushes it" {
  set_time_limit(120s)
  var rng = random.new(1), brushes = 0
  for seed in 0..300 {
    var job = random_job_on_post(u64(seed), 5, scale: 1 + seed % 2 * 14)
    if seed % 3 == 0 { job.set_thickness(0.1) }
    job.bench.obstacles.clear()
    for index, step in job.steps {
      swing = swing_of(job, index)
      if swing.first_strike() is not none { continue }

      for _ in 0..500 {
        position = rng.below(swing.finish)
        runs = plain_winding.runs(job, index, in_degrees(position))
        run = runs[if step.held is :a { runs.size - 1 } else { 0 }]
        across = to_float(job.bar.thickness) * [-0.5, 0.5][rng.below(2)]
        corner = run.place(if step.held is :a { run.length } else { 0 }, across)
        (x, y) = (nearest_tenth(corner.0), nearest_tenth(corner.1))
        if not (0.0499 < distance(corner, (to_float(x), to_float(y))) <= 0.05) { continue }

        expect strike_of(beside(job, pin(x, y, 0.1)), index) is some(strike)
          and strike.position <= position
        brushes += 1
        break
      }
    }
  }

  expect brushes > 300
}
