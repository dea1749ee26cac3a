type Side = Int where 280 <= it <= 2400

test "fragments never touch each other or the edge" (number: Int, width: Side, height: Side) {
  Layout { centers, radius, .. } = Layout(number, F64(width), F64(height))
  for i, center in centers {
    expect radius < center.x < F64(width) - radius and radius < center.y < F64(height) - radius
    expect centers[..i].all(other => (other - center).length() > 2.0 * radius)
  }
}

// A phone's web is at least 345 by 270, and most of the trouble is near that.
type Width = Int where 345 <= it <= 2400
type Height = Int where 270 <= it <= 2400

test "every name has room to be read, clear of each ring, each other name and the edge" (
  number: Int,
  width: Width,
  height: Height,
) {
  expect_room_for_names(number, F64(width), F64(height))
  expect_room_for_names(number, F64(345 + width % 100), F64(270 + height % 300))
}

fn expect_room_for_names(number: Int, width: F64, height: F64) {
  layout = Layout(number, width, height)
  half = layout.name_box / 2.0

  // "gramophone" is the longest word, at 4.9 times the font's size.
  expect layout.font_size >= 11.5 and layout.radius >= 14.5
  expect layout.name_box.x >= 4.9 * layout.font_size and layout.name_box.y >= 1.2 * layout.font_size
  for spot in all_spots {
    name = layout.name_center(spot)
    expect half.x <= name.x <= width - half.x and name.y + half.y <= height
    for other in all_spots {
      ring = layout.centers[other] - name
      clearance = vec2(max(0.0, ring.x.abs() - half.x), max(0.0, ring.y.abs() - half.y)).length()

      // A dash is 4.5 wide, on a ring whose radius is 50.
      expect clearance >= layout.radius * 52.25 / 50.0
      apart = layout.name_center(other) - name
      expect other == spot or apart.x.abs() > 2.0 * half.x or apart.y.abs() > 2.0 * half.y
    }
  }
}
