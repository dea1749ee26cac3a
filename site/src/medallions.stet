// The ways that one fragment is drawn. Each is centered on the pen's origin, with a radius of 50.
import browser
import math { tau }
import vectors { vec2 }
import ./dream { max_vividness }
import ./image_sketches { sketch_of_image }
import ./motifs { Motif, Notion }
import ./notion_sketches { sketch_of_notion }
import ./sketch { Sketch, paint_sketch }
import ./surface { Pen, fill_circle, fill_path, mix, stroke_circle, stroke_path }

pub const night = "#1d1f4d"
pub const mist = "#dfe6ff"
pub const gold = "#f2c46d"
pub const coral = "#ff9a82"
pub const mint = "#6ff0b8"
pub const ink = "#35293a"
pub const paper = "#fdf4df"

const center = vec2(0.0, 0.0)

fn sketch_of(motif: Motif) -> Sketch {
  match motif {
    :dreamt(image) => sketch_of_image(image)
    :hers(notion) => sketch_of_notion(notion)
  }
}

// Once it's been told, a fragment is fixed in ink on paper.
pub fn paint_told(pen: Pen, motif: Motif) {
  fill_circle(pen, center, 50.0, paper)
  stroke_circle(pen, center, 50.0, gold, 4.0)
  paint_sketch(pen, sketch_of(motif), ink, wash: 0.9)
}

pub fn paint_hers(pen: Pen, motif: Motif) {
  fill_circle(pen, center, 50.0, coral)
  stroke_circle(pen, center, 50.0, "#ee7860", 4.0)
  paint_sketch(pen, sketch_of(motif), ink, wash: 0.75)
}

pub fn paint_lost(pen: Pen, motif: Motif) {
  fill_circle(pen, center, 50.0, "#2f3478")
  stroke_circle(pen, center, 50.0, "#6c74bd", 2.5)
  paint_sketch(pen, sketch_of(motif), mist, wash: 0.3)
}

// `vividness` may be between two whole numbers while it changes.
pub fn paint_fading(pen: Pen, motif: Motif, vividness: F64, is_in_reach: Bool) {
  if is_in_reach { paint_halo(pen) }
  fill_circle(pen, center, 50.0, if is_in_reach { "#3b418f" } else { night })
  paint_ring(pen, vividness, if is_in_reach { "#ffffff" } else { "#7f88c9" })

  // The drawing loses its color first, and then its lines break up.
  strength = vividness / F64(max_vividness)
  pen.save()
  pen.global_alpha = pen.global_alpha * min(mix(0.5, 1.2, strength), 1.0)
  if vividness < 3.0 {
    pen.set_line_dash([2.0 * vividness * vividness, 5.0 - vividness])
  }

  paint_sketch(pen, sketch_of(motif), mist, wash: 0.6 * strength)
  pen.restore()
}

fn paint_halo(pen: Pen) {
  halo = pen.create_radial_gradient(0, 0, 48, 0, 0, 80)
  halo.add_color_stop(0, "rgb(160 175 255 / 0.55)")
  halo.add_color_stop(1, "rgb(160 175 255 / 0)")
  pen.fill_style = halo
  pen.fill_rect(-80, -80, 160, 160)
}

// The ring has a dash for each sentence that the fragment can last.
fn paint_ring(pen: Pen, vividness: F64, color: Str) {
  for dash in 0..max_vividness {
    paint_dash(pen, dash, 1.0, "rgb(150 160 230 / 0.16)")
    share = min(vividness - F64(dash), 1.0)
    if share > 0.0 { paint_dash(pen, dash, share, color) }
  }
}

fn paint_dash(pen: Pen, dash: Int, share: F64, color: Str) {
  step = tau / F64(max_vividness)
  start = step * (F64(dash) + 0.12) - tau / 4.0
  pen.stroke_style = color
  pen.line_width = 4.5
  pen.begin_path()
  pen.arc(0, 0, 50, start, start + step * 0.76 * share)
  pen.stroke()
}

// These three go over a fragment, to show what the next sentence would do to it.
pub fn paint_chosen(pen: Pen) { stroke_circle(pen, center, 55.5, gold, 3.0) }

pub fn paint_gain(pen: Pen, from: Int, to: Int) {
  for dash in from..to { paint_dash(pen, dash, 1.0, mint) }
}

pub fn paint_doomed(pen: Pen) {
  fill_circle(pen, center, 47.0, "rgb(22 23 60 / 0.6)")
  stroke_path(pen, "M-14-14L14 14M14-14L-14 14", mist, 3.0)
}

pub fn paint_gap(pen: Pen) {
  fill_circle(pen, center, 44.0, "rgb(22 23 60 / 0.85)")
  pen.set_line_dash([0.1, 9.1])
  stroke_circle(pen, center, 44.0, "#8f96cf", 2.5)
  pen.set_line_dash(List<F64>())
}

pub fn paint_guess(pen: Pen, notion: Notion) {
  fill_circle(pen, center, 50.0, "#5e2d4c")
  paint_sketch(pen, sketch_of_notion(notion), "#ffd9cc", wash: 0.35)
  pen.set_line_dash([7.0, 8.7])
  stroke_circle(pen, center, 50.0, coral, 4.0)
  pen.set_line_dash(List<F64>())
}

pub fn paint_heart(pen: Pen) {
  fill_circle(pen, vec2(38.0, -38.0), 18.0, night)
  fill_path(pen, "M38-26C16-42 30-56 38-44C46-56 60-42 38-26Z", gold)
}
