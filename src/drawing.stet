// The pictures of the bar and the bench, seen from above.
import extra/tui { Frame, Style }
import ./allowance { bend_radius, too_short_count }
import ./arm { Arm }
import ./bench { Bench }
import ./curve { Arc, Motion }
import ./geometry { Point, Rod, Segment, Solid, heading, point, post_center }
import ./job { Job }
import ./measure { to_float }
import ./sketch { Sketch }
import ./swing { Position, Swing }

const held_style = Style { color: :cyan, bold: true }
const free_style = Style { color: :yellow, bold: true }
const faint_style = Style { dim: true }
const post_style = Style { bold: true }
const struck_style = Style { color: :red }
const strike_style = Style { color: :red, bold: true, reverse: true }

// What a picture of a swing has to take in.
pub type Zoom = swing | bench

fn corners(part: Arm) -> List<Point> { part.legs.map(leg => leg.to) }

// Places that bring an arm into a picture, once its start is there.
fn arm_landmarks(part: Arm) -> List<Point> {
  var places = corners(part)
  for arc in part.arcs {
    for quarter in 1..=4 { places.push(arc.partway(F64(quarter) / 4)) }
  }

  places
}

// These bring in the post, and any bar that's wound round it.
fn post_landmarks(radius: F64) -> List<Point> { [point(-radius, -radius), point(radius, radius)] }

// Places that bring a solid into a picture.
fn landmarks(solid: Solid) -> List<Point> {
  match solid {
    :half_plane(direction, distance) => [direction * distance]
    :rectangle(low, high) => [low, high]
    :rod(Rod { center, radius, .. }) => [
      center.from - point(radius, radius),
      center.to + point(radius, radius),
    ]
  }
}

fn bench_landmarks(bench: Bench) -> List<Point> {
  bench.obstacles.flat_map(obstacle => landmarks(obstacle.outline.solid()))
}

// The chosen obstacle has its own texture, for a terminal with no colors.
fn add_obstacles(edit sketch: Sketch, bench: Bench, chosen: Size?, chosen_style: Style) {
  for obstacle in bench.obstacles { sketch.fill(obstacle.outline.solid(), '░', faint_style) }
  if chosen is some(index) {
    sketch.fill(bench.obstacles[index].outline.solid(), '▓', chosen_style)
  }
}

fn add_post_rim(edit sketch: Sketch, bench: Bench) {
  if bench.post == 0 { return }
  for quarter in 0..4 {
    sketch.arc(
      Arc.new(post_center, to_float(bench.post) / 2, heading(F64(90 * quarter)), 90),
      post_style,
    )
  }
}

fn add_arm(edit sketch: Sketch, part: Arm, style: Style, spacing: F64 = 1) {
  for leg in part.legs { sketch.line(leg, style, spacing) }
  for arc in part.arcs { sketch.arc(arc, style, spacing) }
}

// A mark is labeled where the card has it, at the end of its bend that's nearer the end that's held
// to make it.
fn add_labels(edit sketch: Sketch, job: Job, part: Arm, end_style: Style) {
  sketch.label(part.tip, part.end.letter, end_style)
  for mark in part.marks {
    is_far = mark.far != mark.near and job.end_held_for(mark.bend) == part.end
    sketch.label(if is_far { mark.far } else { mark.near }, "{mark.bend + 1}", Style {})
  }
}

// Draws the bar at one position, over its starting place and the paths of its corners. The scale
// suits the whole swing, so that it stays still as the bar moves.
pub fn draw_swing(edit frame: Frame, job: Job, swing: Swing, position: Position, zoom: Zoom) {
  (bench, radius) = (job.bench, bend_radius(job.bar, job.bench.post))
  var places = arm_landmarks(swing.held) + post_landmarks(radius)
  for tested in swing.tested_positions() { places.append(arm_landmarks(swing.free_at(tested))) }

  if zoom is :bench { places.append(bench_landmarks(bench)) }

  touch = swing.touch_at(position)
  struck: Size? = if touch?.contact.target is some(:obstacle(index)) { index } else { none }
  var sketch = Sketch.new(frame.columns, frame.rows, places)
  for feed in swing.feeds {
    for corner in corners(swing.free)[feed.leg..] {
      sketch.path(
        radius,
        swing.degrees(feed.end - feed.start),
        faint_style,
        share => feed.motion(feed.partway(share)).carry(corner),
      )
    }
  }

  add_arm(edit sketch, swing.free, faint_style, spacing: 2)
  add_obstacles(edit sketch, bench, struck, struck_style)

  free = swing.free_at(position)
  add_post_rim(edit sketch, bench)
  add_arm(edit sketch, swing.held, held_style)
  for arc in swing.wound_at(position) { sketch.arc(arc, free_style) }
  add_arm(edit sketch, free, free_style)
  sketch.stamp(post_center, 'O', post_style)
  if touch is some(found) { sketch.stamp(found.place, 'X', strike_style) }

  add_labels(edit sketch, job, swing.held, held_style)
  add_labels(edit sketch, job, free, free_style)
  sketch.paint(edit frame)
}

// Draws the finished bar, with one of its straights picked out. If any is too short for round
// bends, the corners are left sharp.
pub fn draw_ornament(edit frame: Frame, job: Job, straight: Size) {
  whole = arm.finished(job.bar, if too_short_count(job) == 0 { job.bench.post } else { 0 })
  start = whole.legs[0].from
  var sketch = Sketch.new(frame.columns, frame.rows, arm_landmarks(whole) + [start])
  add_arm(edit sketch, whole, held_style)
  sketch.line(whole.legs[straight], free_style)
  sketch.label(start, "A", held_style)
  add_labels(edit sketch, job, whole, held_style)
  sketch.paint(edit frame)
}

// Draws the obstacles with one picked out, if there are any, and the line of an unbent bar.
pub fn draw_bench(edit frame: Frame, job: Job, selected: Size) {
  (bench, radius) = (job.bench, bend_radius(job.bar, job.bench.post))
  places = bench_landmarks(bench) + post_landmarks(radius)
  reach = max(places.map(place => place.max_abs_component()).max() else 0, 100) / 2 + 2 * radius
  beside_post = -radius * bench.pull_direction.sense()
  bar = Segment { from: point(-reach, beside_post), to: point(reach, beside_post) }
  quarter_turn = 90 * bench.pull_direction.sense()
  pulled = Motion.new(radius, quarter_turn).carry(bar.to)

  var sketch = Sketch.new(frame.columns, frame.rows, places + [bar.from, bar.to, pulled])
  sketch.line(bar, faint_style, spacing: 2)
  sketch.path(
    radius,
    quarter_turn,
    faint_style,
    share => Motion.new(radius, quarter_turn * share).carry(bar.to),
  )
  chosen: Size? = if bench.obstacles.is_empty() { none } else { selected }
  add_obstacles(edit sketch, bench, chosen, free_style)
  add_post_rim(edit sketch, bench)
  sketch.stamp(post_center, 'O', post_style)
  sketch.label(bar.from, "held", held_style)
  sketch.label(bar.to, "free", free_style)
  sketch.paint(edit frame)
}
