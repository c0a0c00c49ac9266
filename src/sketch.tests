// Here a dot is a millimeter.
fn small_sketch() -> Sketch { Sketch.new(10, 5, [point(0, 0), point(8, 8)]) }

fn lines_of(sketch: Sketch) -> List<Text> {
  var frame = Frame.new((sketch.columns, sketch.rows))
  sketch.paint(edit frame)
  frame.text().lines().filter(line => not line.is_blank()).map(line => "{line.trim_end()}")
}

test "a corner is drawn to scale, with y upward and a label beside it" {
  var sketch = small_sketch()
  sketch.line(Segment { from: point(0, 0), to: point(8, 0) }, Style {})
  sketch.line(Segment { from: point(8, 0), to: point(8, 8) }, Style {})
  sketch.stamp(point(0, 0), 'O', Style {})
  sketch.label(point(8, 8), "12", Style {})
  expect lines_of(sketch) == ["      12", "      ⢠", "      ⢸", "  O⠤⠤⠤⠼"]
}

test "a pin is seen wherever it falls in a cell" {
  var sketch = small_sketch()
  place = point(F64(each(0..5)), F64(each(0..9))) / 2
  sketch.fill(:rod(geometry.Rod { center: geometry.dot_at(place), radius: 0.001 }), '#', Style {})
  expect lines_of(sketch).any(line => line.contains("#"))
}

test "what doesn't fit is cut off" {
  var sketch = Sketch.new(each(0..3), each(0..3), [point(0, 0)])
  sketch.line(Segment { from: point(-50, -50), to: point(50, 50) }, Style {})
  sketch.path(0, 180, Style {}, share => geometry.heading(180 * share) * 2)
  sketch.arc(Arc.new(point(0, 0), 2, point(1, 0), 170), Style {})
  sketch.label(point(0, 0), "100", Style {})
  expect not lines_of(sketch).any(line => line.contains("1"))
}
