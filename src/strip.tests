import ./curve { Arc }
import ./geometry { Segment, dot_at, heading }

fn disc(x: F64, y: F64, radius: F64) -> Solid { :rod(Rod { center: dot_at(point(x, y)), radius }) }

fn is_gap(gap: Gap, distance: F64) -> Bool { (gap.distance - distance).abs() < 1e-9 }

test "a bend is round at its sides and square at its ends, whichever way it runs" {
  (from, degrees) = each((point(1, 0), 90.0), (point(0, 1), -90.0))
  bend = Strip { center: :arc(Arc.new(point(0, 0), 20, from, degrees)), half_width: 5 }
  expect is_gap(bend.gap_to(disc(0, 0, 15)), 0) and is_gap(bend.gap_to(disc(30, 40, 1)), 24)
  expect is_gap(bend.gap_to(disc(20, -2, 1)), 1) and is_gap(bend.gap_to(disc(28, -4, 0)), 5)
  expect is_gap(bend.gap_to(:half_plane(heading(30), 26)), 1)
  expect is_gap(bend.gap_to(:half_plane(point(0, -1), 1)), 1)
  expect is_gap(bend.gap_to(:rectangle(point(-9, -9), point(6, 8))), 5)
}

test "one thing may be wholly inside another" {
  bend = Strip { center: :arc(Arc.new(point(0, 0), 20, point(1, 0), 90)), half_width: 5 }
  expect bend.gap_to(:rectangle(point(14, 14), point(15, 15))).distance == 0
  expect bend.gap_to(:rectangle(point(-50, -50), point(50, 50))).distance == 0
}

test "a straight that's used up is just its face" {
  face = Strip {
    center: :line(Line { from: point(0, 0), ahead: point(1, 0), length: 0 }),
    half_width: 5,
  }

  expect is_gap(face.gap_to(disc(each(2, -2), 4, 0)), 2) and is_gap(face.gap_to(disc(0, 6, 0)), 1)
}

// Small whole numbers make many strips concentric, tangent or in line.
fn strip_of(numbers: [u8; 6]) -> Strip {
  n = numbers.map(number => F64(number % 12))
  (place, direction) = (point(n[0], n[1]) * 2, heading(30 * n[2]))
  center: Curve = if n[3] < 4 {
    :line(Line { from: place, ahead: direction, length: 2 * n[4] })
  } else {
    :arc(Arc.new(place, 3 + n[4], direction, min(30 * n[5] - 150, 179.9)))
  }

  Strip { center, half_width: 2 }
}

// Cuts across it, none more than a third of a millimeter from the next.
fn slices(strip: Strip) -> List<Segment> {
  List.filled_by(161, index => {
    share = F64(index) / 160
    (middle, across) = match strip.center {
      :line(line) => (line.from + line.ahead * line.length * share, line.ahead.rotate(heading(90)))
      :arc(arc) => {
        outward = arc.from.rotate(heading(arc.degrees * share))
        (arc.center + outward * arc.radius, outward)
      }
    }

    Segment { from: middle - across * 2, to: middle + across * 2 }
  })
}

test "a gap is the least of the gaps between all their slices" (own: [u8; 6], fixed: [u8; 6]) {
  (one, other) = (strip_of(own), strip_of(fixed))
  other_slices = slices(other)
  var least = F64.infinity()
  for slice in slices(one) {
    expect [slice.from, slice.to].all(end => dot_at(end).gap_to(:rod(one.bound())).distance < 1e-9)
    for other_slice in other_slices {
      least = min(least, slice.gap_to_segment(other_slice).distance)
    }
  }

  expect least - 0.34 <= one.gap_to_strip(other).distance <= least + 1e-9
}

test "a gap is the same from each side, however they're moved" (
  own: [u8; 6],
  fixed: [u8; 6],
  turn: u8,
) {
  (one, other, motion) = (strip_of(own), strip_of(fixed), Motion.new(20, F64(turn)))
  expect is_gap(
    other.moved(motion).gap_to_strip(one.moved(motion)),
    one.gap_to_strip(other).distance,
  )
}
