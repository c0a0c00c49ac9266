// The bending post, and what stands around its center.
import json { Json }
import ./geometry { Rod, Solid, dot_at, point }
import ./grip { PullDirection }
import ./measure { Length, Offset, PostDiameter, to_float }

// Where a wall is, for a smith who stands at the front.
pub table Direction | x: F64 | y: F64 {
  back              | 0      | 1
  front             | 0      | -1
  left              | -1     | 0
  right             | 1      | 0
}

pub data Wall { direction: Direction, distance: Length }

// These two are placed by their centers.
pub data Block { x: Offset, y: Offset, width: Length, depth: Length }
pub data Round { x: Offset, y: Offset, diameter: Length }

pub type Outline = wall(Wall) | block(Block) | round(Round)

// A name goes on the shop card, which is printed to a terminal.
pub type Name = Text where is_name(it), "must be one line of text"

pub data Obstacle { name: Name, outline: Outline }

pub data Bench {
  pull_direction: PullDirection = :counterclockwise,
  obstacles: List<Obstacle> = [],
  post: PostDiameter = 0,
}

pub Bench is Json { pull_direction as "pull" }

fn is_name(text: Str) -> Bool {
  not text.is_blank() and not text.chars.any(char => char.is_unsafe_to_print())
}

// Walls often share a name, so this says which one is meant.
pub fn Obstacle.title(self) -> Text {
  if @outline is :wall(wall) and not @name.lower_ascii().contains(wall.direction.name) {
    "{wall.direction.name} {@name}"
  } else {
    @name
  }
}

pub fn Outline.solid(self) -> Solid {
  match self {
    :wall(wall) => :half_plane(point(wall.direction.x, wall.direction.y), to_float(wall.distance))
    :block(block) => {
      center = point(to_float(block.x), to_float(block.y))
      half = point(to_float(block.width), to_float(block.depth)) / 2
      :rectangle(center - half, center + half)
    }
    :round(round) => {
      center = point(to_float(round.x), to_float(round.y))
      :rod(Rod { center: dot_at(center), radius: to_float(round.diameter) / 2 })
    }
  }
}

test "each outline becomes the solid that it describes" {
  expect Outline.wall(Wall { direction: :front, distance: 40 }).solid()
    == :half_plane(point(0, -1), 40)
  expect Outline.block(Block { x: 10, y: -20, width: 4, depth: 6 }).solid()
    == :rectangle(point(8, -23), point(12, -17))
  expect Outline.round(Round { x: 1, y: 2, diameter: 5 }).solid()
    == :rod(Rod { center: dot_at(point(1, 2)), radius: 2.5 })
}

expect is_name("leg vise") and not is_name(" ") and not is_name("a\x1b[2J") and not is_name("a\nb")
