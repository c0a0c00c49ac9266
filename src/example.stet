// A job to try the program on: a Greek key on a long stem, whose last bend is blocked. The stem
// hits the wall, or if that's held, the key hits the vise. Another order works.
import ./bar { Bend }
import ./bench { Block, Obstacle, Round, Wall }
import ./job { Job }

pub fn greek_key() -> Job {
  var job = Job.new(10, 110)
  bends = [
    Bend { side: :left, angle: 90, straight: 110 },
    Bend { side: :left, angle: 90, straight: 220 },
    Bend { side: :left, angle: 90, straight: 220 },
    Bend { side: :left, angle: 90, straight: 330 },
    Bend { side: :left, angle: 90, straight: 110 },
    Bend { side: :right, angle: 90, straight: 700 },
  ]
  for index, bend in bends { job.insert_bend(index, bend) }
  for index in 0..5 { job.hold(index, :b) }

  job.bench.obstacles = [
    Obstacle { name: "wall", outline: :wall(Wall { direction: :back, distance: 600 }) },
    Obstacle { name: "vise", outline: :block(Block { x: 280, y: -340, width: 220, depth: 160 }) },
    Obstacle { name: "stovepipe", outline: :round(Round { x: -620, y: 480, diameter: 150 }) },
  ]
  job
}
