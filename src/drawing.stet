// The pictures of the bar and the bench, seen from above.
import extra/tui { Frame, Style }
import ./arm { Arm }
import ./bar { Bar }
import ./bench { Bench }
import ./geometry { Point, Rod, Segment, Solid, point, post }
import ./sketch { Sketch }
import ./swing { Position, Swing }

const held_style = Style { color: :cyan, bold: true }
const free_style = Style { color: :yellow, bold: true }
const faint_style = Style { dim: true }
const post_style = Style { bold: true }
const struck_style = Style { color: :red }
const strike_style = Style { color: :red, bold: true, reverse: true }

// What a picture of a swing has to take in.
pub type Zoom = swing | bench

fn corners(part: Arm) -> List<Point> { part.legs.map(leg => leg.to) }

// Places that bring a solid into a picture.
fn landmarks(solid: Solid) -> List<Point> {
  match solid {
    :half_plane(direction, distance) => [direction * distance]
    :rectangle(low, high) => [low, high]
    :rod(Rod { center, radius, .. }) => [
      center.from - point(radius, radius),
      center.to + point(radius, radius),
    ]
  }
}

fn bench_landmarks(bench: Bench) -> List<Point> {
  bench.obstacles.flat_map(obstacle => landmarks(obstacle.outline.solid()))
}

// The chosen obstacle has its own texture, for a terminal with no colors.
fn add_obstacles(edit sketch: Sketch, bench: Bench, chosen: Size?, chosen_style: Style) {
  for obstacle in bench.obstacles { sketch.fill(obstacle.outline.solid(), '░', faint_style) }
  if chosen is some(index) {
    sketch.fill(bench.obstacles[index].outline.solid(), '▓', chosen_style)
  }
}

fn add_labels(edit sketch: Sketch, part: Arm, end_style: Style) {
  sketch.label(part.tip, part.end.letter, end_style)
  for mark in part.marks { sketch.label(mark.near, "{mark.bend + 1}", Style {}) }
}

// Draws the bar at one position, over its starting place and the paths of its corners. The scale
// suits the whole swing, so that it stays still as the bar moves.
pub fn draw_swing(edit frame: Frame, bench: Bench, swing: Swing, position: Position, zoom: Zoom) {
  var places = corners(swing.held) + [post]
  for tested in swing.tested_positions() { places.append(corners(swing.free_at(tested))) }

  if zoom is :bench { places.append(bench_landmarks(bench)) }

  touch = swing.touch_at(position)
  struck: Size? = if touch?.contact.target is some(:obstacle(index)) { index } else { none }
  var sketch = Sketch.new(frame.columns, frame.rows, places)
  for corner in corners(swing.free) { sketch.arc(corner, swing.degrees(swing.finish), faint_style) }
  for leg in swing.free.legs { sketch.line(leg, faint_style, spacing: 2) }
  add_obstacles(edit sketch, bench, struck, struck_style)

  free = swing.free_at(position)
  for leg in swing.held.legs { sketch.line(leg, held_style) }
  for leg in free.legs { sketch.line(leg, free_style) }
  sketch.stamp(post, 'O', post_style)
  if touch is some(found) { sketch.stamp(found.place, 'X', strike_style) }

  add_labels(edit sketch, swing.held, held_style)
  add_labels(edit sketch, free, free_style)
  sketch.paint(edit frame)
}

// Draws the finished bar, with one of its straights picked out.
pub fn draw_ornament(edit frame: Frame, bar: Bar, straight: Size) {
  whole = arm.finished(bar, 0)
  start = whole.legs[0].from
  var sketch = Sketch.new(frame.columns, frame.rows, corners(whole) + [start])
  for leg in whole.legs { sketch.line(leg, held_style) }
  sketch.line(whole.legs[straight], free_style)
  sketch.label(start, "A", held_style)
  add_labels(edit sketch, whole, held_style)
  sketch.paint(edit frame)
}

// Draws the obstacles with one picked out, if there are any, and the line of an unbent bar.
pub fn draw_bench(edit frame: Frame, bench: Bench, selected: Size) {
  places = bench_landmarks(bench)
  reach = max(places.map(place => place.max_abs_component()).max() else 0, 100) / 2
  bar = Segment { from: point(-reach, 0), to: point(reach, 0) }
  quarter_turn = if bench.pull is :counterclockwise { 90.0 } else { -90.0 }
  pulled = bar.to.rotate(geometry.heading(quarter_turn))

  var sketch = Sketch.new(frame.columns, frame.rows, places + [bar.from, bar.to, pulled])
  sketch.line(bar, faint_style, spacing: 2)
  sketch.arc(bar.to, quarter_turn, faint_style)
  chosen: Size? = if bench.obstacles.is_empty() { none } else { selected }
  add_obstacles(edit sketch, bench, chosen, free_style)
  sketch.stamp(post, 'O', post_style)
  sketch.label(bar.from, "held", held_style)
  sketch.label(bar.to, "free", free_style)
  sketch.paint(edit frame)
}
