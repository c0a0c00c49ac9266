// Pulls round a post that has a size.
import ./geometry { Point }
import ./plain_swing { Place, distance }
import ./plain_winding
import ./samples { random_job_on_post }
import ./swing { Position, degree, swing_of }

fn in_degrees(position: Position) -> F64 { F64(position) / F64(degree) }

fn is_at(found: Point, expected: Place) -> Bool { distance((found.x, found.y), expected) < 1e-6 }

test "the bar lies where the plain model puts it, all through its swing" (seed: u64) {
  job = random_job_on_post(seed, 7, scale: each(1, 160))
  for index, step in job.steps {
    swing = swing_of(job, index)
    for position in [0, swing.finish / 3, swing.finish] {
      runs = plain_winding.runs(job, index, in_degrees(position))
      last = runs[runs.size - 1]
      free = swing.free_at(position)
      expect is_at(free.legs[0].from, runs[3 * step.bend + 2].start)
      for part in [swing.held, free] {
        expect is_at(part.tip, if part.end is :a { runs[0].start } else { last.place(last.length) })
        for mark in part.marks {
          (toward_a, toward_b) = if part.end is :a {
            (mark.far, mark.near)
          } else {
            (mark.near, mark.far)
          }

          expect is_at(toward_a, runs[3 * mark.bend + 1].start)
          expect is_at(toward_b, runs[3 * mark.bend + 3].start)
        }
      }
    }
  }
}
