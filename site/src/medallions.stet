// The ways that one fragment is drawn. Each is centered on the pen's origin, with a radius of 50.
import browser
import math { tau }
import vectors { vec2 }
import ./dream { max_vividness }
import ./surface { Pen, fill_circle, mix, stroke_circle, write }

pub const night = "#1d1f4d"
pub const mist = "#dfe6ff"
pub const gold = "#f2c46d"
pub const paper = "#fdf4df"

const center = vec2(0.0, 0.0)

pub fn paint_told(pen: Pen) {
  fill_circle(pen, center, 50.0, paper)
  stroke_circle(pen, center, 50.0, gold, 4.0)
}

// `vividness` may be between two whole numbers while it changes.
pub fn paint_fading(pen: Pen, vividness: F64, is_in_reach: Bool) {
  if is_in_reach { paint_halo(pen) }
  fill_circle(pen, center, 50.0, if is_in_reach { "#3b418f" } else { night })
  paint_ring(pen, vividness, if is_in_reach { "#ffffff" } else { "#7f88c9" })
}

fn paint_halo(pen: Pen) {
  halo = pen.create_radial_gradient(0, 0, 48, 0, 0, 80)
  halo.add_color_stop(0, "rgb(160 175 255 / 0.55)")
  halo.add_color_stop(1, "rgb(160 175 255 / 0)")
  pen.fill_style = halo
  pen.fill_rect(-80, -80, 160, 160)
}

// The ring has a dash for each sentence that the fragment can last.
fn paint_ring(pen: Pen, vividness: F64, color: Str) {
  for dash in 0..max_vividness {
    paint_dash(pen, dash, 1.0, "rgb(150 160 230 / 0.16)")
    share = min(vividness - F64(dash), 1.0)
    if share > 0.0 { paint_dash(pen, dash, share, color) }
  }
}

fn paint_dash(pen: Pen, dash: Int, share: F64, color: Str) {
  step = tau / F64(max_vividness)
  start = step * (F64(dash) + 0.12) - tau / 4.0
  pen.stroke_style = color
  pen.line_width = 4.5
  pen.begin_path()
  pen.arc(0, 0, 50, start, start + step * 0.76 * share)
  pen.stroke()
}

pub fn paint_gap(pen: Pen) {
  fill_circle(pen, center, 44.0, "rgb(22 23 60 / 0.85)")
  pen.set_line_dash([0.1, 9.1])
  stroke_circle(pen, center, 44.0, "#8f96cf", 2.5)
  pen.set_line_dash(List<F64>())
}

pub fn paint_heart(pen: Pen) {
  fill_circle(pen, vec2(38.0, -38.0), 18.0, night)
  pen.fill_style = gold
  pen.fill(Path2D("M38-26C16-42 30-56 38-44C46-56 60-42 38-26Z"), :nonzero)
}
