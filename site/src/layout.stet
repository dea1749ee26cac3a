// Where each spot, and the name under it, goes on the page. Every name has room in a web of at
// least 345 by 270 pixels, and app.css sizes the web on a phone to leave that much.
import random
import vectors { vec2 }
import ./spots { Spot, all_spots, cell_of }
import ./surface { Point }

// These are shares of the web's long side, and then of its short one.
const margin_along = 0.1
const step_along = 0.79 / 6.0
const step_across = 0.64 / 6.0
const nudge_across = 0.024

// How far a ring's dashes reach, as a share of its radius.
const rim = 1.05

// The width of "gramophone" as a multiple of the font's size, and the pixels to spare beside it.
const longest_word = 5.0
const name_gap = 2.0

// How far a spot is along the web's long side and across its short one, from 0 to 1. Each is nudged
// off the honeycomb a little, so that no two dreams have the same shape. That's only across, since
// a phone needs all of each step along for the names.
pub fn share_of(dream_number: Int, spot: Spot) -> (F64, F64) {
  (column, row) = cell_of(spot)
  var rng = random.stream(dream_number, 200 + spot)
  across = 0.165 + step_across * F64(row) + nudge_across * (rng.float() - 0.5)
  (margin_along + step_along * F64(column), across)
}

// `radius` is a fragment's, and `name_box` is the size of the room for the name under it.
pub data Layout { centers: List<Point>, radius: F64, font_size: F64, name_box: Point }

// In a tall box the web runs downward. dream_view.css turns the fragments' buttons by the same
// rule.
pub fn Layout.new(dream_number: Int, width: F64, height: F64) -> Layout {
  is_tall = height >= width
  centers = all_spots.map(spot => {
    (share_along, share_across) = share_of(dream_number, spot)
    if is_tall {
      vec2(share_across * width, share_along * height)
    } else {
      vec2(share_along * width, share_across * height)
    }
  })

  (long, short) = (max(width, height), min(width, height))

  // From one column to the next, and the least between two neighbors in a column.
  (pixels_along, pixels_across) = (step_along * long, (2.0 * step_across - nudge_across) * short)
  largest = min(0.048 * long, 0.07 * short)
  font_size = (0.38 * largest).clamp(11.5, 18.0)
  name_height = 1.25 * font_size

  // Names don't shrink far, so the fragments give way. In a tall web, a name lies between two rows
  // and beside other names. In a wide one it lies between two rings each way.
  diameter = if is_tall {
    pixels_along - name_height
  } else {
    min(pixels_across - name_height, 2.0 * pixels_along - name_gap - longest_word * font_size)
  }

  radius = (diameter / (2.0 * rim)).clamp(0.85 * largest, largest)
  between = if is_tall {
    pixels_across
  } else {
    2.0 * min(pixels_along - rim * radius, margin_along * long)
  }

  Layout { centers, radius, font_size, name_box: vec2(between - name_gap, name_height) }
}

// How far a fragment's ring reaches from its center.
pub fn Layout.reach(self) -> F64 { rim * @radius }

pub fn Layout.name_center(self, spot: Spot) -> Point {
  @centers[spot] + vec2(0.0, @reach() + @name_box.y / 2.0)
}
