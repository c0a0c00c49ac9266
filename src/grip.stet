// How the bar lies at the post. The free end is always pulled the same way round, so the end that's
// held and the face that's up decide which side a bend goes to.
import ./bar { Side }

pub table End | letter: Str {
  a           | "A"
  b           | "B"
}

// Which way the marked face looks.
pub type Face = up | down

// Which way the free end goes round the post, seen from above.
pub type Pull = counterclockwise | clockwise

pub data Grip { held: End, face: Face }

pub fn End.other(self) -> End {
  if self is :a { :b } else { :a }
}

pub fn Pull.other(self) -> Pull {
  if self is :clockwise { :counterclockwise } else { :clockwise }
}

// What a pull does to the bar. Reading it from end B swaps left and right, and so does turning it
// over.
pub table side_made(pull: Pull, held: End, face: Face) -> Side {
  :counterclockwise | :a | :up   => :left
  :counterclockwise | :a | :down => :right
  :counterclockwise | :b | :up   => :right
  :counterclockwise | :b | :down => :left
  :clockwise        | :a | :up   => :right
  :clockwise        | :a | :down => :left
  :clockwise        | :b | :up   => :left
  :clockwise        | :b | :down => :right
}

pub fn grip_for(side: Side, pull: Pull, held: End) -> Grip {
  claim result.held == held and side_made(pull, held, result.face) == side

  Grip { held, face: if side_made(pull, held, :up) == side { :up } else { :down } }
}

expect grip_for(:left, :counterclockwise, :a).face == :up
expect grip_for(:right, :counterclockwise, :a).face == :down
expect grip_for(:right, :counterclockwise, End.a.other()).face == :up
