// A slow, plain model of a swing. It walks the whole bar from end A for every angle, and then moves
// it onto the post. It shares no geometry with the program.
import math { pi }
import ./bench { Outline }
import ./job { Job }
import ./measure { Tenths }

pub type Place = (F64, F64)

pub fn number(value: Tenths) -> F64 { F64(value.units) * 0.1 }

pub fn distance(a: Place, b: Place) -> F64 { (a.0 - b.0).hypot(a.1 - b.1) }

pub fn is_bent(job: Job, step_index: Size, bend: Int) -> Bool {
  job.steps[..=step_index].any(step => step.bend == bend)
}

// End A, each mark and end B, when a step has been pulled so many degrees.
pub fn places(job: Job, step_index: Size, pulled: F64) -> List<Place> {
  step = job.steps[step_index]
  var walk: List<Place> = [(0, 0), (number(job.bar.first_straight), 0)], course = 0.0
  for index, bend in job.bar.bends {
    angle = if index == step.bend { pulled } else { number(bend.angle) }
    if is_bent(job, step_index, index) {
      course += (if bend.side is :left { angle } else { -angle }).to_radians()
    }

    ((x, y), length) = (walk[index + 1], number(bend.straight))
    walk.push((x + length * course.cos(), y + length * course.sin()))
  }

  pivot = walk[step.bend + 1]
  behind = walk[if step.held is :a { step.bend } else { step.bend + 2 }]
  tilt = (pivot.1 - behind.1).atan2(pivot.0 - behind.0)
  goes_left = (job.bar.bends[step.bend].side is :left) == (step.held is :a)
  mirror = if goes_left == (job.bench.pull_direction is :counterclockwise) { 1.0 } else { -1.0 }
  walk.map(place => {
    bearing = (place.1 - pivot.1).atan2(place.0 - pivot.0) - tilt
    (distance(place, pivot) * bearing.cos(), distance(place, pivot) * bearing.sin() * mirror)
  })
}

pub fn partway(a: Place, b: Place, share: F64) -> Place {
  (a.0 + (b.0 - a.0) * share, a.1 + (b.1 - a.1) * share)
}

// The distance to anything convex has one dip along a line, so a search by thirds finds it.
fn least_along(a: Place, b: Place, measure: fn(Place) -> F64) -> F64 {
  var low = a, high = b
  for _ in 0..55 {
    (near, far) = (partway(low, high, 1.0 / 3), partway(low, high, 2.0 / 3))
    if measure(near) < measure(far) { high = far } else { low = near }
  }

  measure(low)
}

// From a place that's this far outside each side of a square corner. It's negative inside.
pub fn distance_to_corner(one: F64, other: F64) -> F64 {
  if one > 0 and other > 0 { one.hypot(other) } else { max(one, other) }
}

pub fn distance_to_outline(place: Place, outline: Outline) -> F64 {
  (x, y) = place
  match outline {
    :wall(wall) => number(wall.distance) - match wall.direction {
      :back => y
      :front => -y
      :right => x
      :left => -x
    }
    :block(block) => distance_to_corner(
      (x - number(block.x)).abs() - number(block.width) / 2,
      (y - number(block.y)).abs() - number(block.depth) / 2,
    )
    :round(round) =>
      distance(place, (number(round.x), number(round.y))) - number(round.diameter) / 2
  }
}

pub fn distance_to_line(place: Place, a: Place, b: Place) -> F64 {
  if a == b { return distance(place, a) }

  along = (place.0 - a.0) * (b.0 - a.0) + (place.1 - a.1) * (b.1 - a.1)
  distance(place, partway(a, b, (along / distance(a, b).powi(2)).clamp(0, 1)))
}

// Some iron between two corners. It's round at `from`, and at `to` unless that's a cut.
type Piece { from: Place, to: Place, radius: F64, is_past_a_corner: Bool, is_cut: Bool }

// The place that's so far along the piece, and so far to its left.
fn Piece.place(self, along: F64, across: F64) -> Place {
  (length, (x, y)) = (distance(@from, @to), (@to.0 - @from.0, @to.1 - @from.1))
  (@from.0 + (along * x - across * y) / length, @from.1 + (along * y + across * x) / length)
}

fn distance_to_piece(place: Place, piece: Piece) -> F64 {
  if not piece.is_cut {
    return distance_to_line(place, piece.from, piece.to) - piece.radius
  }

  length = distance(piece.from, piece.to)
  (x, y) = (place.0 - piece.from.0, place.1 - piece.from.1)
  ahead = ((piece.to.0 - piece.from.0) / length, (piece.to.1 - piece.from.1) / length)
  (along, across) = (x * ahead.0 + y * ahead.1, y * ahead.0 - x * ahead.1)
  distance_to_corner(
    along - length,
    (if along < 0 { x.hypot(y) } else { across.abs() }) - piece.radius,
  )
}

// The least of `so_far` and the piece's distance from something convex.
fn least_in(piece: Piece, so_far: F64, measure: fn(Place) -> F64) -> F64 {
  if_round = least_along(piece.from, piece.to, measure) - piece.radius
  if not piece.is_cut or if_round >= so_far { return min(so_far, if_round) }

  // Each line along the piece starts on the round at `from`, and stops at the cut.
  least = least_along((0, -piece.radius), (0, piece.radius), ((_, across)) => {
    start = -(piece.radius.powi(2) - across.powi(2)).sqrt()
    stop = distance(piece.from, piece.to)
    least_along(piece.place(start, across), piece.place(stop, across), measure)
  })

  min(so_far, least)
}

// One way from the post, the iron that's at least so many thicknesses along the bar.
fn pieces(job: Job, step_index: Size, walk: [Place], way: Int, thicknesses: F64) -> List<Piece> {
  post = job.steps[step_index].bend + 1
  var found = List<Piece>(), corner = post, at = post
  var to_skip = thicknesses * number(job.bar.thickness)
  while 0 <= at + way < walk.size {
    at += way
    is_cut = at == 0 or at == walk.size - 1
    if not is_cut and not is_bent(job, step_index, at - 1) { continue }

    (from, to, radius) = (walk[corner], walk[at], number(job.bar.thickness) / 2)
    leg = Piece { from, to, radius, is_past_a_corner: corner != post, is_cut }
    if to_skip < 1e-7 {
      found.push(leg)

      // The bend is round, however short the lip after it.
      if is_cut { found.push(Piece { ..leg, to: from, is_cut: false }) }
    } else if to_skip < distance(from, to) - 1e-7 {
      found.push(Piece { ..leg, from: partway(from, to, to_skip / distance(from, to)) })
    }

    to_skip -= distance(from, to)
    corner = at
  }

  found
}

const skips = [0.0, 1.0, 2.0]

// An overlap is measured only this far, which is to the middle of the thinnest bar.
const deepest = -0.05

// The narrowest gap between the bar and anything, which is negative for an overlap.
pub fn clearance(job: Job, step_index: Size, pulled: F64) -> F64 {
  narrow(F64.infinity(), job, step_index, pulled)
}

// The least of `so_far` and the clearance.
fn narrow(so_far: F64, job: Job, step_index: Size, pulled: F64) -> F64 {
  walk = places(job, step_index, pulled)
  var least = so_far
  for piece in pieces(job, step_index, walk, -1, 0) + pieces(job, step_index, walk, 1, 0) {
    for obstacle in job.bench.obstacles {
      least = least_in(piece, least, place => distance_to_outline(place, obstacle.outline))
    }
  }

  // Two thicknesses are skipped at the post, from either side or one from each.
  var pairs = List<(Piece, Piece)>()
  for skipped in skips {
    for one in pieces(job, step_index, walk, -1, skipped) {
      for other in pieces(job, step_index, walk, 1, 2 - skipped) {
        if one.is_past_a_corner or other.is_past_a_corner {
          // A round piece is the quicker one to search.
          pairs.push_unique(if one.is_cut { (other, one) } else { (one, other) })
        }
      }
    }
  }

  for (one, other) in pairs {
    least = least_in(one, least, place => distance_to_piece(place, other))
  }

  max(least, deepest)
}

type Edge = (Place, Place)

fn edges_of(outline: Outline) -> List<Edge> {
  match outline {
    :wall(wall) => {
      away = number(wall.distance) * if wall.direction is :back | :right { 1.0 } else { -1.0 }
      if wall.direction is :back | :front {
        [((0, away), (1, away))]
      } else {
        [((away, 0), (away, 1))]
      }
    }
    :block(block) => {
      (left, front) =
        (number(block.x) - number(block.width) / 2, number(block.y) - number(block.depth) / 2)
      (right, back) = (left + number(block.width), front + number(block.depth))
      corners = [(left, front), (right, front), (right, back), (left, back)]
      List.filled_by(4, at => (corners[at], corners[(at + 1) % 4]))
    }
    :round(round) => {
      center = (number(round.x), number(round.y))
      [(center, center)]
    }
  }
}

// Its center line, and the face of its cut.
fn Piece.edges(self) -> List<Edge> {
  length = distance(@from, @to)
  if not @is_cut { return [(@from, @to)] }
  [(@from, @to), (@place(length, -@radius), @place(length, @radius))]
}

fn bearing_of(place: Place) -> F64 { place.1.atan2(place.0) }

// A place that circles the post is nearest to an edge as it passes one of its ends, comes square to
// it or crosses its line. These are the counterclockwise turns, in radians, that do those.
fn turns_toward(place: Place, edge: Edge) -> List<F64> {
  (a, b) = edge
  square = bearing_of((a.1 - b.1, b.0 - a.0))
  share = (a.0 * square.cos() + a.1 * square.sin()) / distance(place, (0, 0))
  spread = share.clamp(-1, 1).acos()
  bearings = [bearing_of(a), bearing_of(b), square, square + pi, square + spread, square - spread]
  bearings.map(bearing => bearing - bearing_of(place))
}

// The angles, in degrees, at which a gap can be at its narrowest. Two edges that come together are
// nearest at an end of one of them.
fn tightest_angles(job: Job, step_index: Size) -> List<F64> {
  (step, walk) = (job.steps[step_index], places(job, step_index, 0))
  free_way = if step.held is :a { 1 } else { -1 }
  var fixed = job.bench.obstacles.flat_map(obstacle => edges_of(obstacle.outline))
  var moving = List<Edge>()
  for skipped in skips {
    for piece in pieces(job, step_index, walk, -free_way, skipped) { fixed.append(piece.edges()) }
    for piece in pieces(job, step_index, walk, free_way, skipped) { moving.append(piece.edges()) }
  }

  var turns = List<F64>()
  for one in moving {
    for other in fixed {
      for end in [one.0, one.1] { turns.append(turns_toward(end, other)) }
      for end in [other.0, other.1] { turns.append(turns_toward(end, one).map(turn => -turn)) }
    }
  }

  sign = if job.bench.pull_direction is :counterclockwise { 1.0 } else { -1.0 }
  var angles = turns.map(turn => (sign * turn.to_degrees() + 1080) % 360).sorted_by(angle => angle)
  angles.dedup()
  angles
}

// The narrowest gap anywhere from straight to this angle. Nothing is sampled, so nothing is jumped.
pub fn least_clearance(job: Job, step_index: Size, pulled: F64) -> F64 {
  var least = min(clearance(job, step_index, 0), clearance(job, step_index, pulled))
  for angle in tightest_angles(job, step_index) {
    if angle < pulled { least = narrow(least, job, step_index, angle) }
  }

  least
}
