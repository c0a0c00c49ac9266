// What a bar meets as it winds round a real post. The held arm stays still, the bend grows round
// the post, and the free arm rolls on it, turning about the place where it leaves the post.
// This file pairs up the things that might touch, and creeps up on the first touch. piece.stet says
// where the iron is, and joint.stet which of it is only joined.
part of swing

// Iron may go this far into the post, so that an exact fit is clear.
const post_give = 0.01

// An obstacle, or the post.
type Fixture { solid: Solid, ring: Ring, target: Target }

// Two things that might touch, by their indexes in a winding's lists. The `other` piece is the one
// that's nearer the held end.
type Pair = fixture(piece: Size, fixture: Size) | iron(piece: Size, other: Size)

fn Pair.piece(self) -> Size {
  (:fixture(piece, _) | :iron(piece, _)) = self
  piece
}

// A whole pull, which has a winding for each of its feeds.
type Wrap { windings: List<Winding> }

// It looks out for every obstacle, the post and the held arm, all through the pull.
spec fn Wrap.watches(self, feeds: [Feed], half_thickness: F64, bench: Bench) -> Bool {
  @windings.size == feeds.size
    and every index, winding in @windings { winding.watches(feeds[index], half_thickness, bench) }
}

fn Wrap.new(held: Arm, free: Arm, feeds: [Feed], half_thickness: F64, bench: Bench) -> Wrap {
  claim result.watches(feeds, half_thickness, bench)

  var windings = List<Winding>()
  for feed in feeds {
    windings.push(Winding.new(held, free, feeds, feed, half_thickness, bench))
  }

  Wrap { windings }
}

spec fn Wrap.has_touch(self, position: Position) -> Bool {
  any winding in @windings { winding.has_touch(position) }
}

spec fn Wrap.has_contact(self, contact: Contact, position: Position) -> Bool {
  any winding in @windings { winding.has_contact(contact, position) }
}

fn Wrap.touch_at(self, position: Position) -> Touch? {
  claim (result is none) == not @has_touch(position)
  claim if result is some(touch) { @has_contact(touch.contact, position) }

  for winding in @windings {
    if winding.touch_at(position) is some(touch) { return touch }
  }

  none
}

fn Wrap.earliest_touch(self, finish: Position) -> Position? {
  claim if result is some(position) { 0 <= position < finish and @has_touch(position) }

  for winding in @windings {
    if winding.earliest_touch(finish) is some(position) { return position }
  }

  none
}

// What happens in one feed.
type Winding {
  feed: Feed,
  half_thickness: F64,
  // How many degrees the free arm turns, and how many of bar are wound.
  angle: F64,
  wound_angle: F64,
  // The held ones come first, then the wound one, then the free arm's out to its cut. Iron can meet
  // iron only across the post, so the wound one divides those that strike from those that are
  // struck. It can do both.
  pieces: List<Piece>,
  wound_index: Size,
  fixtures: List<Fixture>,
  pairs: List<Pair> = [],
} where wound_index < pieces.size
  claim every pair in @pairs { pair.piece() < @pieces.size }

spec fn Winding.watches(self, feed: Feed, half_thickness: F64, bench: Bench) -> Bool {
  identical(@feed, feed)
    and identical(@half_thickness, half_thickness)
    and identical(@fixtures, fixtures_of(bench))
    and every pair: Pair { @pairs.has(pair) == @might_touch(pair) }
}

fn Winding.new(
  held_arm: Arm,
  free_arm: Arm,
  feeds: [Feed],
  feed: Feed,
  half_thickness: F64,
  bench: Bench,
) -> Winding {
  claim result.watches(feed, half_thickness, bench)

  var held = held_arm.strips_from(first_leg: 0, point(-1, 0), half_thickness)
  if feed.leg > 0 {
    settled = settled_before(feed, feeds, free_arm).reversed()
    held =
      settled.map(arc => Strip { center: :arc(arc.reversed()), half_width: half_thickness }) + held
  }

  wound_angle = feed.wound_degrees(feed.end)
  bend = Strip { center: :arc(feed.arc(0, wound_angle)), half_width: half_thickness }
  free = free_arm.strips_from(feed.leg, feed.ahead, half_thickness)
  var winding = Winding {
    feed,
    half_thickness,
    angle: in_degrees(feed.end - feed.start),
    wound_angle,
    wound_index: held.size,
    pieces: pieces_of(held, :held, feed)
      + [Piece { role: :wound, strip: bend, ring: ring_of(:rod(bend.bound())) }]
      + pieces_of(free, :free, feed),
    fixtures: fixtures_of(bench),
  }

  winding.pairs = winding.pairs_in_reach()
  winding
}

fn Fixture.new(solid: Solid, target: Target) -> Fixture {
  Fixture { solid, ring: ring_of(solid), target }
}

fn fixtures_of(bench: Bench) -> List<Fixture> {
  // Every obstacle is in the way under its own name, and so is the post.
  claim result.size == bench.obstacles.size + 1 and result[bench.obstacles.size].target is :post
  claim every index, obstacle in bench.obstacles {
    result[index].target == :obstacle(index)
      and identical(result[index].solid, obstacle.outline.solid())
  }

  var fixtures = List<Fixture>()
  for index, obstacle in bench.obstacles {
    fixtures.push(Fixture.new(obstacle.outline.solid(), :obstacle(index)))
  }

  core = Rod { center: dot_at(post_center), radius: to_float(bench.post) / 2 - post_give }
  fixtures.push(Fixture.new(:rod(core), :post))
  fixtures
}

fn can_reach(piece: Piece, fixture: Fixture) -> Bool {
  piece.ring.overlaps(fixture.ring) and match piece.role {
    :held | :wound => piece.strip.gap_to(fixture.solid).distance <= touching
    :feeding => fixture.target is not :post  // It only ever lies against it.
    :next_bend | :beyond => true
  }
}

fn Winding.can_meet(self, piece: Piece, other: Piece) -> Bool {
  piece.ring.overlaps(other.ring) and @can_strike(piece, other)
}

// The pairs that might touch somewhere in the swing.
fn Winding.pairs_in_reach(self) -> List<Pair> {
  claim every pair: Pair { result.has(pair) == @might_touch(pair) }

  var pairs = List<Pair>()
  for fixture in 0..@fixtures.size {
    for piece in 0..@pieces.size {
      invariant every pair: Pair {
        pairs.has(pair) == (@might_touch(pair) and is_before(pair, :fixture(piece, fixture)))
      }

      if can_reach(@pieces[piece], @fixtures[fixture]) { pairs.push(:fixture(piece, fixture)) }
    }
  }

  for other in 0..@wound_index + 1 {
    if not @can_be_struck(@pieces[other]) { continue }

    for piece in @wound_index..@pieces.size {
      invariant every pair: Pair {
        pairs.has(pair) == (@might_touch(pair) and is_before(pair, :iron(piece, other)))
      }

      if @can_meet(@pieces[piece], @pieces[other]) { pairs.push(:iron(piece, other)) }
    }
  }

  pairs
}

spec fn Winding.might_touch(self, pair: Pair) -> Bool {
  match pair {
    :fixture(piece, fixture) => piece < @pieces.size
      and fixture < @fixtures.size
      and can_reach(@pieces[piece], @fixtures[fixture])
    :iron(piece, other) => other <= @wound_index <= piece < @pieces.size
      and @can_be_struck(@pieces[other])
      and @can_meet(@pieces[piece], @pieces[other])
  }
}

// The order in which `pairs_in_reach` goes through them.
spec fn is_before(pair: Pair, next: Pair) -> Bool {
  match (pair, next) {
    (:fixture(piece, other), :fixture(next_piece, next_other))
      | (:iron(piece, other), :iron(next_piece, next_other)) =>
        other < next_other or (other == next_other and piece < next_piece)
    (:fixture(_, _), :iron(_, _)) => true
    (:iron(_, _), :fixture(_, _)) => false
  }
}

fn Winding.contact(self, pair: Pair) -> Contact {
  :fixture(piece, fixture) = pair else return Contact { part: :free, target: :itself }
  part: Part = if @pieces[piece].role is :held { :held } else { :free }
  Contact { part, target: @fixtures[fixture].target }
}

// A wide gap may be wider than this says, but a narrow one is exact.
fn Winding.gap(self, pair: Pair, stage: Stage) -> geometry.Gap {
  match pair {
    :fixture(piece, fixture) =>
      @placed(@pieces[piece], stage).least_gap_to(@fixtures[fixture].solid)
    :iron(piece, other) => {
      (own, fixed) = @unjoined(@pieces[piece], @pieces[other], stage)
      own.least_gap_to_strip(fixed)
    }
  }
}

// The first position at which a pair could touch.
fn Winding.start(self, pair: Pair) -> Position {
  claim result >= @feed.start

  :iron(piece, other) = pair else return @feed.start
  @joined_until(@pieces[piece], @pieces[other])
}

// After the feed's end, the pieces that have settled stay as they are, and so does anything that
// they touch. The next winding has the pieces beyond them.
fn Winding.is_watched(self, pair: Pair, position: Position) -> Bool {
  @start(pair) <= min(position, @feed.end)
    and (position <= @feed.end or @pieces[pair.piece()].role.settles)
}

spec fn Winding.is_touching(self, pair: Pair, position: Position) -> Bool {
  @is_watched(pair, position) and @gap(pair, @stage(position)).distance <= touching
}

spec fn Winding.has_touch(self, position: Position) -> Bool {
  any pair in @pairs { @is_touching(pair, position) }
}

spec fn Winding.has_contact(self, contact: Contact, position: Position) -> Bool {
  any pair in @pairs { @contact(pair) == contact and @is_touching(pair, position) }
}

fn Winding.touch_at(self, position: Position) -> Touch? {
  claim (result is none) == not @has_touch(position)
  claim if result is some(touch) { @has_contact(touch.contact, position) }

  stage = @stage(position)
  for pair in @pairs {
    if not @is_watched(pair, position) { continue }

    gap = @gap(pair, stage)
    if gap.distance <= touching { return Touch { contact: @contact(pair), place: gap.point } }
  }

  none
}

// A pair's gap closes by no more than this for each radian of the pull. Seen from either of them,
// the other turns about a place that's `bend_radius` from the post's center.
fn Winding.closing_rate(self, pair: Pair) -> F64 {
  @feed.bend_radius + match pair {
    :fixture(piece, fixture) => min(@pieces[piece].ring.outer, @fixtures[fixture].ring.outer)
    :iron(piece, other) => min(@pieces[piece].ring.outer, @pieces[other].ring.outer)
  }
}

// Creeps up on each pair, and never turns far enough to close its gap. So nothing is jumped, not
// even by a corner, and what's found in a stretch of the bar is found in the whole bar too.
fn Winding.earliest_touch(self, finish: Position) -> Position? {
  claim if result is some(position) { @feed.start <= position < finish and @has_touch(position) }

  var earliest: Position? = none
  for pair in @pairs {
    rate = @closing_rate(pair)
    var position = @start(pair)
    while position < (earliest else finish) and position <= @feed.end {
      gap = @gap(pair, @stage(position)).distance
      if gap <= touching { earliest = position }
      position += turn_to_move(gap - touching, rate)
    }
  }

  earliest
}
