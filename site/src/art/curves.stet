// Turns lists of points into smooth SVG paths, since points are easier to adjust by hand.

// Points are written as "x,y", with spaces between them and a "|" between shapes. A curve bends
// toward each point without touching it, so write a point twice to get a corner.
pub fn closed_curves(shapes: Str) -> Text {
  shapes.split('|').list().map(shape => closed_curve(points_in(shape))).join(" ")
}

fn closed_curve(points: [(Int, Int)]) -> Text {
  var path = "M{halfway(points[points.size - 1], points[0])}"
  for i, point in points {
    path.add("Q{point.0} {point.1} {halfway(point, points[(i + 1) % points.size])}")
  }

  "{path}Z"
}

fn halfway(a: (Int, Int), b: (Int, Int)) -> Text { "{(a.0 + b.0) / 2} {(a.1 + b.1) / 2}" }

fn points_in(shape: Str) -> List<(Int, Int)> {
  shape.words().list().map(point => read_point(point) else panic("a point is written as x,y"))
}

fn read_point(point: Str) -> (Int, Int)? {
  (x, y) = point.cut(',')
  (try x.to_int(), try (try y).to_int())
}

expect closed_curves("0,0 8,0 0,4") == "M0 2Q0 0 4 0Q8 0 4 2Q0 4 0 2Z"
