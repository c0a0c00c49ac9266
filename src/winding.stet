// What a bar meets as it winds round a real post. The held arm stays still, the bend grows round
// the post, and the free arm rolls on it, turning about the place where it leaves the post.
part of swing

// Iron may go this far into the post, so that an exact fit is clear.
const post_give = 0.01

// The free arm's first leg is the one that feeds the bend, and so gets shorter.
type Role = held | wound | feeding | free

// A leg or a bend. The wound one is as it finishes, and the others are as they start.
type Piece {
  role: Role,
  strip: Strip,
  // This covers the whole swing.
  ring: Ring,
  // The range of the bar's headings from the post to its far end, in degrees the way of the pull.
  least_turn: F64 = 0,
  most_turn: F64 = 0,
}

// An obstacle, or the post.
type Fixture { solid: Solid, ring: Ring, target: Target }

// The positions of a piece and a fixture, or of a piece and another that's nearer the held end.
type Pair = fixture(Size, Size) | iron(Size, Size)

type Winding {
  pull: Pull,
  bend_radius: F64,
  // How many degrees the free arm turns, and how many of bar are wound.
  angle: F64,
  wound_angle: F64,
  // The held arm's come first, then the wound one, then the free arm's.
  pieces: List<Piece>,
  wound: Size,
  fixtures: List<Fixture>,
} where wound < pieces.size

// A bend always has the bar for its own angle. The springback winds more, out of the straight that
// follows, and that may soon end at the cut or at a bend that's made.
fn Swing.end_of_winding(self, angle: Degrees) -> Position {
  all_of_it = (@free.legs[0].length() / @bend_radius).to_degrees() * F64(degree)
  all_of_it.to_int_clamped(position_of(angle), @finish)
}

fn Winding.new(swing: Swing, bench: Bench) -> Winding {
  bend = Strip { center: :arc(swing.wound_at(swing.finish)), radius: swing.radius }
  held = swing.pieces_of(:held)
  Winding {
    pull: swing.pull,
    bend_radius: swing.bend_radius,
    angle: swing.degrees(swing.finish).abs(),
    wound_angle: swing.degrees(swing.fully_wound).abs(),
    wound: held.size,
    pieces: held
      + [Piece { role: :wound, strip: bend, ring: ring_of(:rod(bend.bound())) }]
      + swing.pieces_of(:free),
    fixtures: fixtures_of(bench),
  }
}

fn Swing.pieces_of(self, part: Part) -> List<Piece> {
  strips = if part is :held {
    @held.strips(point(-1, 0), @radius)
  } else {
    @free.strips(point(1, 0), @radius)
  }

  // Only the slide changes a distance from the post.
  slide = if part is :held { 0 } else { @motion(@finish).slide }
  var pieces = List<Piece>(), turn = 0.0, least_turn = 0.0, most_turn = 0.0
  for index, strip in strips {
    if strip.center is :arc(arc) { turn += arc.degrees * @pull.sense() }
    (least_turn, most_turn) = (min(least_turn, turn), max(most_turn, turn))
    at_rest = ring_of(:rod(strip.bound()))
    ring = Ring { inner: at_rest.inner - slide, outer: at_rest.outer + slide }
    role: Role = if part is :held { :held } else if index == 0 { :feeding } else { :free }
    pieces.push(Piece { role, strip, ring, least_turn, most_turn })
  }

  pieces
}

fn Fixture.new(solid: Solid, target: Target) -> Fixture {
  Fixture { solid, ring: ring_of(solid), target }
}

fn fixtures_of(bench: Bench) -> List<Fixture> {
  // Every obstacle is in the way under its own name, and so is the post.
  claim result.size == bench.obstacles.size + 1 and result[bench.obstacles.size].target is :post
  claim every index, obstacle in bench.obstacles {
    result[index].target == :obstacle(index)
      and identical(result[index].solid, obstacle.outline.solid())
  }

  var fixtures = List<Fixture>()
  for index, obstacle in bench.obstacles {
    fixtures.push(Fixture.new(obstacle.outline.solid(), :obstacle(index)))
  }

  core = Rod { center: dot_at(post), radius: to_float(bench.post) / 2 - post_give }
  fixtures.push(Fixture.new(:rod(core), :post))
  fixtures
}

// Iron that bends no tighter than the post can't come back to itself until its headings span more
// than half a circle. That's what tells two pieces that meet from two that are joined. This is how
// many degrees of the pull it takes.
fn turn_to_meet(piece: Piece, other: Piece) -> F64 {
  span = max(piece.most_turn, other.most_turn) - min(piece.least_turn, other.least_turn)
  if span > 180 { 0 } else { 180 - (piece.most_turn - other.least_turn) }
}

fn can_reach(piece: Piece, fixture: Fixture) -> Bool {
  piece.ring.overlaps(fixture.ring) and match piece.role {
    :held | :wound => piece.strip.gap_to(fixture.solid).distance <= touching
    :feeding => fixture.target is not :post  // It only ever lies against it.
    :free => true
  }
}

fn Winding.can_meet(self, piece: Piece, other: Piece) -> Bool {
  turn = if piece.role is :free { @angle } else { @wound_angle }
  piece.ring.overlaps(other.ring) and turn_to_meet(piece, other) <= turn
}

// The pairs that might touch somewhere in the swing.
fn Winding.pairs(self) -> List<Pair> {
  claim every pair: Pair { result.has(pair) == @might_touch(pair) }

  var pairs = List<Pair>()
  for fixture in 0..@fixtures.size {
    for piece in 0..@pieces.size {
      invariant every pair: Pair {
        pairs.has(pair) == (@might_touch(pair) and is_before(pair, :fixture(piece, fixture)))
      }

      if can_reach(@pieces[piece], @fixtures[fixture]) { pairs.push(:fixture(piece, fixture)) }
    }
  }

  for other in 0..@wound + 1 {
    for piece in @wound..@pieces.size {
      invariant every pair: Pair {
        pairs.has(pair) == (@might_touch(pair) and is_before(pair, :iron(piece, other)))
      }

      if @can_meet(@pieces[piece], @pieces[other]) { pairs.push(:iron(piece, other)) }
    }
  }

  pairs
}

spec fn Winding.might_touch(self, pair: Pair) -> Bool {
  match pair {
    :fixture(piece, fixture) => piece < @pieces.size
      and fixture < @fixtures.size
      and can_reach(@pieces[piece], @fixtures[fixture])
    :iron(piece, other) =>
      other <= @wound <= piece < @pieces.size and @can_meet(@pieces[piece], @pieces[other])
  }
}

// The order in which `pairs` goes through them.
spec fn is_before(pair: Pair, next: Pair) -> Bool {
  match (pair, next) {
    (:fixture(piece, other), :fixture(next_piece, next_other))
      | (:iron(piece, other), :iron(next_piece, next_other)) =>
        other < next_other or (other == next_other and piece < next_piece)
    (:fixture(_, _), :iron(_, _)) => true
    (:iron(_, _), :fixture(_, _)) => false
  }
}

fn Winding.contact(self, pair: Pair) -> Contact {
  :fixture(piece, fixture) = pair else return Contact { part: :free, target: :itself }
  Contact { part: if piece < @wound { :held } else { :free }, target: @fixtures[fixture].target }
}

// How far the pull has got, in degrees, and what that has done to the free arm.
type Stage { pulled: F64, motion: Motion }

fn Winding.stage(self, position: Position) -> Stage {
  pulled = F64(position) / F64(degree)
  Stage { pulled, motion: Motion.new(@bend_radius, pulled * @pull.sense()) }
}

// Where a piece has got to. The wound one leaves out so many degrees at its start and at its end.
fn Winding.placed(self, piece: Piece, stage: Stage, left_out: (F64, F64) = (0, 0)) -> Strip {
  match (piece.role, piece.strip.center) {
    (:held, _) => piece.strip
    (:wound, _) => {
      from = heading((left_out.0 - 90) * @pull.sense())
      degrees = (min(stage.pulled - left_out.1, @wound_angle) - left_out.0) * @pull.sense()
      Strip { ..piece.strip, center: :arc(Arc.new(post, @bend_radius, from, degrees)) }
    }
    (:feeding, :line(leg)) => {
      // Once it's used up, it stays at the end of the wound one.
      motion = if stage.pulled > @wound_angle {
        Motion.new(@bend_radius, @wound_angle * @pull.sense())
      } else {
        stage.motion
      }

      fed = motion.slide
      rest = Line { ..leg, from: leg.from + leg.ahead * fed, length: leg.length - fed }
      Strip { ..piece.strip, center: :line(rest) }.moved(motion)
    }
    (:feeding | :free, _) => piece.strip.moved(stage.motion)
  }
}

// A wide gap may be wider than this says, but a narrow one is exact.
fn Winding.gap(self, pair: Pair, stage: Stage) -> geometry.Gap {
  match pair {
    :fixture(piece, fixture) =>
      @placed(@pieces[piece], stage).least_gap_to(@fixtures[fixture].solid)
    :iron(piece, other) => {
      joined = turn_to_meet(@pieces[piece], @pieces[other])
      own = @placed(@pieces[piece], stage, (joined, 0))
      own.least_gap_to_strip(@placed(@pieces[other], stage, (0, joined)))
    }
  }
}

// The first position at which a pair could touch.
fn Winding.start(self, pair: Pair) -> Position {
  claim result >= 0

  :iron(piece, other) = pair else return 0
  turn = turn_to_meet(@pieces[piece], @pieces[other]) * F64(degree)
  turn.ceil().to_int(0, 180 * degree) else panic("it's at most half a circle")
}

spec fn Winding.is_touching(self, pair: Pair, position: Position) -> Bool {
  position >= @start(pair) and @gap(pair, @stage(position)).distance <= touching
}

fn Winding.touch_at(self, pairs: [Pair], position: Position) -> Touch? {
  claim (result is none) == every pair in pairs { not @is_touching(pair, position) }
  claim if result is some(touch) {
    any pair in pairs {
      @contact(pair) == touch.contact and @is_touching(pair, position)
    }
  }

  stage = @stage(position)
  for pair in pairs {
    if position < @start(pair) { continue }

    gap = @gap(pair, stage)
    if gap.distance <= touching { return Touch { contact: @contact(pair), place: gap.point } }
  }

  none
}

// A pair's gap closes by no more than this for each radian of the pull. Seen from either of them,
// the other turns about a place that's `bend_radius` from the post's center.
fn Winding.closing_rate(self, pair: Pair) -> F64 {
  @bend_radius + match pair {
    :fixture(piece, fixture) => min(@pieces[piece].ring.outer, @fixtures[fixture].ring.outer)
    :iron(piece, other) => min(@pieces[piece].ring.outer, @pieces[other].ring.outer)
  }
}

// Creeps up on each pair, and never turns far enough to close its gap. So nothing is jumped, not
// even by a corner, and what's found in a stretch of the bar is found in the whole bar too.
fn Winding.earliest_touch(self, pairs: [Pair], finish: Position) -> Position? {
  claim if result is some(position) {
    0 <= position < finish and any pair in pairs { @is_touching(pair, position) }
  }

  var earliest: Position? = none
  for pair in pairs {
    rate = @closing_rate(pair)
    var position = @start(pair)
    while position < (earliest else finish) {
      gap = @gap(pair, @stage(position)).distance
      if gap <= touching { earliest = position }
      position += turn_to_move(gap - touching, rate)
    }
  }

  earliest
}
