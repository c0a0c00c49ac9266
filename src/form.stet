// The questions that the smith answers to enter a bend, the springback, the post or an obstacle.
// Typed numbers get their ranges checked here.
import ./bar { Bar, Bend, Side }
import ./bench { Block, Direction, Name, Obstacle, Outline, Round, Wall }
import ./job { Job }
import ./measure { Angle, Length, Offset, PostDiameter, Springback, Tenths, max_pull, short }

// A field that's left blank keeps its current value.
pub data Field { label: Text, current: Text, typed: Text = "" }

pub type Purpose =
  | start
  | springback
  | post
  | new_bend(Size)
  | change_bend(Size)
  // The outline is the one that the fields were made from.
  | new_obstacle(Outline)
  | change_obstacle(Size, Outline)

pub data Form { title: Text, purpose: Purpose, fields: List<Field> }

pub data Mistake { field: Size, message: Text }

pub fn start(bar: Bar) -> Form {
  Form {
    title: "The bar",
    purpose: :start,
    fields: [
      number("First straight, mm", bar.first_straight),
      number("Thickness, mm", bar.thickness),
    ],
  }
}

pub fn springback(current: Springback) -> Form {
  Form {
    title: "Springback",
    purpose: :springback,
    fields: [number("Degrees, for every bend", current)],
  }
}

pub fn post(diameter: PostDiameter) -> Form {
  Form {
    title: "The post",
    purpose: :post,
    fields: [number("Diameter, mm (0: a point)", diameter)],
  }
}

pub fn new_bend(index: Size) -> Form {
  fields = bend_fields(Bend { side: :left, angle: 90, straight: 100 })
  Form { title: "New bend at mark {index + 1}", purpose: :new_bend(index), fields }
}

pub fn change_bend(index: Size, bend: Bend) -> Form {
  Form {
    title: "Bend at mark {index + 1}",
    purpose: :change_bend(index),
    fields: bend_fields(bend),
  }
}

pub fn new_obstacle(model: Obstacle) -> Form {
  Form {
    title: "New {model.name}",
    purpose: :new_obstacle(model.outline),
    fields: obstacle_fields(model),
  }
}

pub fn change_obstacle(index: Size, obstacle: Obstacle) -> Form {
  Form {
    title: "Obstacle",
    purpose: :change_obstacle(index, obstacle.outline),
    fields: obstacle_fields(obstacle),
  }
}

fn number(label: Str, current: Tenths) -> Field { Field { label, current: short(current) } }

fn bend_fields(bend: Bend) -> List<Field> {
  [
    number("Degrees from straight", bend.angle),
    Field { label: "Left or right", current: bend.side.name },
    number("Next straight, mm", bend.straight),
  ]
}

fn center_fields(x: Offset, y: Offset) -> List<Field> {
  [number("Center, mm right of post", x), number("Center, mm behind post", y)]
}

fn obstacle_fields(obstacle: Obstacle) -> List<Field> {
  var fields: List<Field> = match obstacle.outline {
    :wall(wall) => [
      Field { label: "Back, front, left, right", current: wall.direction.name },
      number("Distance from post, mm", wall.distance),
    ]
    :block(block) => center_fields(block.x, block.y)
      + [number("Width, mm", block.width), number("Front to back, mm", block.depth)]
    :round(round) => center_fields(round.x, round.y) + [number("Diameter, mm", round.diameter)]
  }

  fields.push(Field { label: "Name", current: obstacle.name })
  fields
}

pub fn Form.apply(self, edit job: Job) {
  claim if fails { job == old job }

  match @purpose {
    :start => {
      (first_straight, thickness) = (@length(0), @length(1))
      job.set_first_straight(first_straight)
      job.set_thickness(thickness)
    }
    :springback => job.set_springback(@springback(job.bar))
    :post => job.bench.post = @post_diameter(0)
    :new_bend(index) => job.insert_bend(index, @bend(job.bar))
    :change_bend(index) => job.set_bend(index, @bend(job.bar))
    :new_obstacle(model) => job.bench.obstacles.push(@obstacle(model))
    :change_obstacle(index, model) => job.bench.obstacles[index] = @obstacle(model)
  }
}

fn Form.springback(self, bar: Bar) -> Springback {
  // It's taken just when it's in range and every bend can still be pulled.
  claim succeeds
    == (@decimal(0) returns typed
      and 0 <= typed <= 15
      and every bend in bar.bends { bend.angle + typed <= 179.9 })
  claim if succeeds { result == @decimal(0) }

  degrees = Springback.of(@decimal(0))
    else fail Mistake { field: 0, message: "Type 0 to 15 degrees." }
  for index, bend in bar.bends {
    pull = bend.angle + degrees
    if pull > max_pull {
      fail pulled_too_far("Mark {index + 1}'s pull would be {short(pull)}°")
    }
  }

  degrees
}

fn pulled_too_far(reason: Str) -> Mistake {
  Mistake { field: 0, message: "{reason}. The most is {short(max_pull)}°." }
}

fn Form.bend(self, bar: Bar) -> Bend {
  claim if succeeds { result.angle + bar.springback <= 179.9 }

  bend = Bend {
    angle: @angle(0),
    side: Side.all[@choice(1, Side.all.map(side => "{side.name}"))],
    straight: @length(2),
  }

  pull = bar.pull_for(bend)
  if pull > max_pull {
    fail pulled_too_far("Springback makes the pull {short(pull)}°")
  }

  bend
}

fn Form.obstacle(self, model: Outline) -> Obstacle {
  outline: Outline = match model {
    :wall(_) => {
      direction = Direction.all[@choice(0, Direction.all.map(each => "{each.name}"))]
      :wall(Wall { direction, distance: @length(1) })
    }
    :block(_) =>
      :block(Block { x: @offset(0), y: @offset(1), width: @length(2), depth: @length(3) })
    :round(_) => :round(Round { x: @offset(0), y: @offset(1), diameter: @length(2) })
  }

  field = @fields.size - 1
  name = Name.of(@answer(field)) else fail Mistake { field, message: "Type one line of text." }
  Obstacle { name, outline }
}

fn Form.answer(self, field: Size) -> Str {
  typed = @fields[field].typed.trim()
  if typed.is_empty() { @fields[field].current } else { typed }
}

fn Form.decimal(self, field: Size) -> Tenths {
  Tenths.read(@answer(field))
    else fail Mistake { field, message: "Type a number with at most one decimal, such as 22.5." }
}

fn Form.length(self, field: Size) -> Length {
  Length.of(@decimal(field)) else fail Mistake { field, message: "Type 0.1 to 100000 mm." }
}

fn Form.post_diameter(self, field: Size) -> PostDiameter {
  PostDiameter.of(@decimal(field))
    else fail Mistake { field, message: "Type 0.1 to 100000 mm, or 0 for a point." }
}

fn Form.offset(self, field: Size) -> Offset {
  Offset.of(@decimal(field)) else fail Mistake { field, message: "Type -100000 to 100000 mm." }
}

fn Form.angle(self, field: Size) -> Angle {
  Angle.of(@decimal(field))
    else fail Mistake { field, message: "Type 0.1 to 179.9 degrees. A U is two bends." }
}

// A first letter is enough.
fn Form.choice(self, field: Size, words: [Text]) -> Size {
  typed = @answer(field).lower_ascii()
  words.find_where(word => word.starts_with(typed))
    else fail Mistake { field, message: "Type {words.join(" or ")}." }
}
