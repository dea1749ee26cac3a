// The teller's coffee, drawn 140 wide and 190 high. Its steam thins as it cools.
import browser
import ./surface { Pen, Surface, fill_path, stroke_path }

const china = "#fffaf0"
const glaze = "#3b418f"

// `warmth` goes from 1 down to 0.
pub fn paint_cup(surface: Surface, warmth: F64) {
  Surface { pen, width, .. } = surface
  sway = surface.sway()
  pen.scale(width / 140.0, width / 140.0)
  fill_path(pen, "M6 174a64 14 0 1 0 128 0a64 14 0 1 0-128 0z", "rgb(120 70 30 / 0.2)")
  fill_path(pen, "M4 168a62 14 0 1 0 124 0a62 14 0 1 0-124 0z", china)
  stroke_path(pen, "M12 168a54 10 0 1 0 108 0a54 10 0 1 0-108 0z", glaze, 1.5)
  stroke_path(pen, "M106 124q24-4 22 12t-30 16", china, 8.0)
  fill_path(pen, "M22 114Q22 172 66 172T110 114z", "#f7eedd")
  stroke_path(pen, "M25 132Q66 152 107 132", glaze, 4.0)
  fill_path(pen, "M22 114a44 11 0 1 0 88 0a44 11 0 1 0-88 0z", china)
  fill_path(pen, "M27 115a39 8 0 1 0 78 0a39 8 0 1 0-78 0z", "#57301f")
  for wisp in 0..3 { paint_wisp(pen, wisp, warmth, sway) }
}

// The wisps go one at a time, and the middle one lasts longest.
fn paint_wisp(pen: Pen, wisp: Int, warmth: F64, sway: F64) {
  strength = (3.0 * warmth - F64(wisp)).clamp(0.0, 1.0)
  if strength == 0.0 { return }
  height = 30.0 + 78.0 * warmth
  x = [66.0, 48.0, 84.0][wisp]

  steam = pen.create_linear_gradient(0, 112, 0, 112.0 - height)
  steam.add_color_stop(0, "rgb(120 105 190 / 0)")
  steam.add_color_stop(0.3, "rgb(120 105 190 / {0.4 + 0.35 * strength})")
  steam.add_color_stop(1, "rgb(120 105 190 / 0)")
  pen.stroke_style = steam
  pen.line_width = 2.0 + 5.0 * strength
  pen.begin_path()
  for step in 0..=24 {
    rise = height * F64(step) / 24.0
    curl = (rise / 11.0 - 1.6 * sway + 2.0 * F64(wisp)).sin() * (2.0 + rise / 14.0)
    pen.line_to(x + curl + rise * rise / 420.0, 112.0 - rise)
  }

  pen.stroke()
}
