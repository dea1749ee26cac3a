// The cloud of night that a dream hangs in.
import browser
import math { tau }
import random
import vectors { vec2 }
import ./surface { Point, Surface, fill_circle, mix }

const puff_count = 48
const star_count = 70

// `dawn` goes from 0 to 1 as the morning wears on, and lightens the cloud from below.
pub fn paint_sky(surface: Surface, dawn: F64) {
  Surface { pen, height, .. } = surface
  pen.fill_style = "rgb(96 80 160 / 0.16)"
  fill_cloud(surface, swell: 1.0, seed: 1)
  pen.fill_style = "rgb(72 62 140 / 0.3)"
  fill_cloud(surface, swell: 0.93, seed: 4)

  night = pen.create_linear_gradient(0, 0, 0, height)
  night.add_color_stop(
    0,
    "rgb({mix(18.0, 36.0, dawn)} {mix(21.0, 38.0, dawn)} {mix(56.0, 88.0, dawn)})",
  )
  night.add_color_stop(
    1,
    "rgb({mix(38.0, 88.0, dawn)} {mix(34.0, 56.0, dawn)} {mix(88.0, 108.0, dawn)})",
  )
  pen.fill_style = night
  fill_cloud(surface, swell: 0.85, seed: 2)
  paint_stars(surface, 1.0 - 0.7 * dawn)
}

fn fill_cloud(surface: Surface, swell: F64, seed: Int) {
  Surface { pen, width, height, .. } = surface
  sway = surface.sway()
  largest = 0.14 * min(width, height)
  rim = List.filled_by(
    puff_count,
    i => point_on_rim(surface, tau * F64(i) / F64(puff_count), largest),
  )
  var rng = random.new(seed)

  pen.begin_path()
  for point in rim { pen.line_to(point.x, point.y) }
  for i, point in rim {
    radius = largest * swell * (0.8 + 0.17 * rng.float() + 0.03 * (sway * 0.6 + F64(i * i)).sin())
    pen.move_to(point.x + radius, point.y)
    pen.arc(point.x, point.y, radius, 0, tau)
  }

  pen.fill()
}

// The rim is a rectangle with very round corners.
fn point_on_rim(surface: Surface, angle: F64, inset: F64) -> Point {
  (across, down) = (angle.cos(), angle.sin())
  stretch = (across.powi(6) + down.powi(6)).pow(-1.0 / 6.0)
  middle = vec2(surface.width, surface.height) / 2.0
  middle + vec2(across * (middle.x - inset), down * (middle.y - inset)) * stretch
}

fn paint_stars(surface: Surface, brightness: F64) {
  Surface { pen, width, height, .. } = surface
  sway = surface.sway()
  var rng = random.new(3)
  for i in 0..star_count {
    at = vec2(width * mix(0.1, 0.9, rng.float()), height * mix(0.1, 0.9, rng.float()))
    twinkle = 0.3 + 0.2 * (sway * 0.9 + F64(i)).sin()
    fill_circle(pen, at, 0.5 + 0.7 * rng.float(), "rgb(255 250 230 / {twinkle * brightness})")
  }
}
