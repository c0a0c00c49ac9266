// How the bar lies at the post. The free end is always pulled the same way round, so the end that's
// held and the face that's up decide which side a bend goes to.
import ./bar { Side }

pub table End | letter: Str {
  a           | "A"
  b           | "B"
}

// Which way the marked face looks.
pub type Face = up | down

// Which way the free end goes round the post, seen from above.
pub type PullDirection = counterclockwise | clockwise

pub data Grip { held: End, face: Face }

pub fn End.other(self) -> End {
  claim result != self

  if self is :a { :b } else { :a }
}

pub fn PullDirection.other(self) -> PullDirection {
  if self is :clockwise { :counterclockwise } else { :clockwise }
}

// It's positive for counterclockwise, as angles on the bench are.
pub fn PullDirection.sense(self) -> F64 {
  if self is :counterclockwise { 1 } else { -1 }
}

// What a pull does to the bar. Reading it from end B swaps left and right, and so does turning it
// over.
pub table side_made(direction: PullDirection, held: End, face: Face) -> Side {
  :counterclockwise | :a | :up   => :left
  :counterclockwise | :a | :down => :right
  :counterclockwise | :b | :up   => :right
  :counterclockwise | :b | :down => :left
  :clockwise        | :a | :up   => :right
  :clockwise        | :a | :down => :left
  :clockwise        | :b | :up   => :left
  :clockwise        | :b | :down => :right
}

// The table is right in every row.
claim every direction: PullDirection, held: End, face: Face {
  side_made(direction, held, face) == side_seen(direction, Grip { held, face })
}

// The side that a quarter pull bends to, worked out from where it leaves the two ends on the bench.
// The post is at (0, 0), x runs to the right and y runs away from the smith.
pub spec fn side_seen(direction: PullDirection, grip: Grip) -> Side {
  held_end = (-1, 0)
  free_end = (0, if direction is :counterclockwise { 1 } else { -1 })
  (end_a, end_b) = if grip.held is :a { (held_end, free_end) } else { (free_end, held_end) }

  // Going from end A to the post, this is the way to the left as seen from above. The marks are
  // seen from below if they're down.
  leftward = (end_a.1, -end_a.0)
  is_left_from_above = leftward.0 * end_b.0 + leftward.1 * end_b.1 > 0
  if is_left_from_above == (grip.face is :up) { :left } else { :right }
}

pub fn grip_for(side: Side, direction: PullDirection, held: End) -> Grip {
  claim result.held == held and side_made(direction, held, result.face) == side
  claim side_seen(direction, result) == side

  Grip { held, face: if side_made(direction, held, :up) == side { :up } else { :down } }
}

expect grip_for(:left, :counterclockwise, :a).face == :up
expect grip_for(:right, :counterclockwise, :a).face == :down
expect grip_for(:right, :counterclockwise, End.a.other()).face == :up
