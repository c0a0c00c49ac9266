// The ornament as it's designed: straights and bends, read from end A to end B with the marks up.
import ./measure { Angle, Degrees, Length, Millimeters, Springback }

pub type Side = left | right

// A bend, and the straight that follows it.
pub data Bend { side: Side, angle: Angle, straight: Length }

pub data Bar {
  thickness: Length,
  first_straight: Length,
  bends: List<Bend> = [],
  springback: Springback = 0,
}

// A finished or half-finished bar's turn at each mark: positive to the left, and 0 if it's unbent.
pub type Shape = List<Degrees>

pub fn turn(side: Side, angle: Angle) -> Degrees {
  claim result.abs() == angle and (result > 0) == (side is :left)

  if side is :left { angle } else { -angle }
}

pub fn Bar.unbent_shape(self) -> Shape { List.filled(@bends.size, Degrees.units(0)) }

pub fn Bar.finished_shape(self) -> Shape { @bends.map(bend => turn(bend.side, bend.angle)) }

// The half-finished shape in which just these bends are made.
pub fn Bar.shape_with(self, is_made: fn(Size) -> Bool) -> Shape {
  var shape = @unbent_shape()
  for index, bend in @bends {
    if is_made(index) { shape[index] = turn(bend.side, bend.angle) }
  }

  shape
}

// How far a bend is pulled, so that it settles at its angle.
pub fn Bar.pull_for(self, bend: Bend) -> Degrees { bend.angle + @springback }

// Straight i leads up to bend i, and the last one leads to end B.
pub fn Bar.straight(self, index: Size) -> Length {
  require index <= @bends.size

  if index == 0 { @first_straight } else { @bends[index - 1].straight }
}

// How far from end A a bend is marked. The mark after the last bend is the cut at end B.
pub fn Bar.mark(self, index: Size) -> Millimeters {
  require index <= @bends.size

  @first_straight + @bends[..index].sum(bend => bend.straight)
}

pub fn Bar.length(self) -> Millimeters {
  claim result == @first_straight + @bends.sum(bend => bend.straight)

  @mark(@bends.size)
}

pub proof fn marks_are_a_straight_apart(bar: Bar, index: Size) {
  require index < bar.bends.size

  claim bar.mark(0) == bar.first_straight
  claim bar.mark(index + 1) - bar.mark(index) == bar.bends[index].straight
}

test "marks are measured from end A" {
  bar = Bar {
    thickness: 10,
    first_straight: 100.1,
    bends: [
      Bend { side: :left, angle: 90, straight: 50.2 },
      Bend { side: :right, angle: 22.5, straight: 30 },
    ],
  }

  expect bar.mark(0) == 100.1 and bar.mark(1) == 150.3 and bar.length() == 180.3
  expect bar.straight(0) == 100.1 and bar.straight(2) == 30
  expect bar.finished_shape() == [90, -22.5] and bar.unbent_shape() == [0, 0]
  expect bar.shape_with(bend => bend == 1) == [0, -22.5]
}
