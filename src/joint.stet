// Which iron is only joined, round a real post. Two pieces that follow each other along the bar
// have no gap, and that's no strike. In each function here, `other` is nearer the held end than
// `piece`.
part of swing

// Iron that's this many degrees of bend apart is far enough for the gap to be more than a touch.
const least_bend = 0.1

// Iron that bends no tighter than the post can't come back to itself until its headings span more
// than half a circle. That's what tells two pieces that meet from two that are joined. This is how
// many degrees of the pull it takes.
fn turn_to_meet(piece: Piece, other: Piece) -> F64 {
  span = max(piece.most_turn, other.most_turn) - min(piece.least_turn, other.least_turn)
  if span > 180 { 0 } else { 180 - (piece.most_turn - other.least_turn) }
}

// Once a leg is used up, the iron beyond it lies against the iron before it, and if it rolls on,
// they overlap at the kink. That reaches less than a quarter circle back. This is how much of a
// piece's start is only joined to the other in that way.
fn Winding.joined_length(self, piece: Piece, other: Piece) -> F64 {
  if not piece.role.rides { return 0 }

  per_degree = @feed.bend_radius.to_radians()
  is_at_joint = other.role is :wound or other.distance < (90 - @wound_angle) * per_degree
  if is_at_joint { max((@angle + least_bend) * per_degree - piece.distance, 0) } else { 0 }
}

// Somewhere in this feed, a touch between them would be a strike.
fn Winding.can_strike(self, piece: Piece, other: Piece) -> Bool {
  turn = if piece.role.rides { @angle } else { @wound_angle }
  turn_to_meet(piece, other) <= turn and @joined_length(piece, other) <= piece.strip.center.length()
}

// The piece at the free end has headings that take in those of all the free arm. If it can't turn
// far enough to meet this one, nothing can.
fn Winding.can_be_struck(self, other: Piece) -> Bool {
  turn_to_meet(@pieces[@pieces.size - 1], other) <= @angle
}

// Until this position, they're only joined.
fn Winding.joined_until(self, piece: Piece, other: Piece) -> Position {
  claim result >= @feed.start

  turn = turn_to_meet(piece, other) * F64(degree)
  @feed.start + (turn.ceil().to_int(0, 180 * degree) else panic("it's at most half a circle"))
}

// Where the two have got to, without the iron of each that's only joined to the other. The wound
// piece loses the degrees that are nearest to the other one, and a piece that rides loses its
// start.
fn Winding.unjoined(self, piece: Piece, other: Piece, stage: Stage) -> (Strip, Strip) {
  joined_degrees = turn_to_meet(piece, other)
  var own = if piece.role is :wound {
    @wound_between(joined_degrees, @pulled(stage))
  } else {
    @placed(piece, stage)
  }

  at_kink = @joined_length(piece, other)
  if at_kink > 0 { own = own.beyond(at_kink) }

  fixed = if other.role is :wound {
    @wound_between(0, @pulled(stage) - joined_degrees)
  } else {
    @placed(other, stage)
  }

  (own, fixed)
}
