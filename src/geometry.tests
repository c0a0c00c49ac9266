fn segment(x0: F64, y0: F64, x1: F64, y1: F64) -> Segment {
  Segment { from: point(x0, y0), to: point(x1, y1) }
}

fn rod(center: Segment, radius: F64) -> Solid { :rod(Rod { center, radius }) }

test "the nearer end is measured to a half plane" {
  expect segment(0, 0, 3, 4).gap_to(:half_plane(point(0, 1), 10))
    == Gap { distance: 6, point: point(3, 4) }
}

test "segments that cross have no gap, and ones in line keep theirs" {
  expect segment(0, 0, 4, 4).gap_to(rod(segment(0, 4, 4, 0), 0))
    == Gap { distance: 0, point: point(2, 2) }

  rotation = heading(F64(each(0..90)))
  gap = segment(1, 7, 4, 7).turned(rotation).gap_to(rod(segment(9, 7, 20, 7).turned(rotation), 1))
  expect (gap.distance - 4).abs() < 1e-9
}

test "a rectangle is solid" {
  block = Solid.rectangle(point(0, 0), point(10, 10))
  expect segment(4, 4, 5, 5).gap_to(block).distance == 0
  expect segment(-5, 5, 15, 5).gap_to(block).distance == 0
  expect segment(13, 14, 20, 20).gap_to(block).distance == 5
}

test "a gap is the least of the gaps all along the segment" (numbers: [i8; 8]) {
  n = numbers.map(number => F64(number))
  (own, other) = (segment(n[0], n[1], n[2], n[3]), segment(n[4], n[5], n[6], n[7]))
  block = Solid.rectangle(other.from.min(other.to), other.from.max(other.to))
  for solid in [block, rod(other, 3), :half_plane(heading(n[4]), n[5])] {
    var least = F64.infinity()
    for share in 0..=1000 {
      least = min(least, dot_at(own.from.mix(own.to, F64(share) / 1000)).gap_to(solid).distance)
    }

    expect least - own.length() / 2000 - 1e-9 <= own.gap_to(solid).distance <= least + 1e-9
  }
}

fn cut_rod(center: Segment, radius: F64) -> Rod {
  Rod { center, radius, cut: (center.to - center.from) / center.length() }
}

test "a rod that's cut is round at one end and square at the other" {
  bar = cut_rod(segment(0, 0, 10, 0), 5)
  for (place, distance) in [
    (point(-8, 6), 5.0),
    (point(9, 7), 2.0),
    (point(11, 0), 1.0),
    (point(13, -9), 5.0),
  ] {
    expect bar.gap_to(rod(dot_at(place), 0)).distance == distance
    expect dot_at(place).gap_to(:rod(bar)).distance == distance
  }
}

// Small whole numbers put many corners exactly level with a cut, and turning them adds rounding.
test "the gap between two cut rods is the same from each, however they're turned" (
  numbers: [u8; 7],
) {
  n = numbers.map(number => F64(number % 12))
  one = cut_rod(segment(0, 0, 1 + n[0], 0), 2)
  start = point(n[1], n[2])
  other = cut_rod(Segment { from: start, to: start + heading(45 * n[3]) * (1 + n[4]) }, 2)
  expected = max(one.gap_to(:rod(other)).distance, 0)
  rotation = heading(12 * n[5] + n[6])
  for (own, fixed) in [(one, other), (other, one)] {
    found = own.turned(rotation).gap_to(:rod(fixed.turned(rotation))).distance
    expect (max(found, 0) - expected).abs() < 1e-9
  }
}
