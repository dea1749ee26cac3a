type Side = Int where 280 <= it <= 2400

test "fragments never touch each other or the edge" (number: Int, width: Side, height: Side) {
  Layout { centers, radius } = Layout(number, F64(width), F64(height))
  for i, center in centers {
    expect radius < center.x < F64(width) - radius and radius < center.y < F64(height) - radius
    expect centers[..i].all(other => (other - center).length() > 2.0 * radius)
  }
}
