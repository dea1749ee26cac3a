// Where each spot goes on the page.
import random
import vectors { vec2 }
import ./spots { Spot, all_spots, cell_of }
import ./surface { Point }

// How far a spot is along the web's long side and across its short one, from 0 to 1. Each is nudged
// off the honeycomb a little, so that no two dreams have the same shape.
pub fn share_of(dream_number: Int, spot: Spot) -> (F64, F64) {
  (column, row) = cell_of(spot)
  var rng = random.stream(dream_number, 200 + spot)
  along = 0.11 + 0.76 * F64(column) / 6.0 + 0.024 * (rng.float() - 0.5)
  across = 0.165 + 0.64 * F64(row) / 6.0 + 0.024 * (rng.float() - 0.5)
  (along, across)
}

// `radius` is a fragment's, and `name_box` is the size of the room for the name under it.
pub data Layout { centers: List<Point>, radius: F64, font_size: F64, name_box: Point }

// In a tall box the web runs downward. style.css turns the fragments' buttons by the same rule.
pub fn Layout.new(dream_number: Int, width: F64, height: F64) -> Layout {
  centers = all_spots.map(spot => {
    (along, across) = share_of(dream_number, spot)
    if height >= width {
      vec2(across * width, along * height)
    } else {
      vec2(along * width, across * height)
    }
  })

  radius = min(0.048 * max(width, height), 0.07 * min(width, height))
  font_size = (0.38 * radius).clamp(11.5, 18.0)
  Layout { centers, radius, font_size, name_box: vec2(6.0, 1.25) * font_size }
}

pub fn Layout.name_center(self, spot: Spot) -> Point {
  @centers[spot] + vec2(0.0, @radius + 0.85 * @font_size)
}
