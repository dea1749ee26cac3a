// What moves for a moment after each sentence. `age` is the seconds since it was spoken.
import browser
import math { tau }
import random
import vectors { vec2 }
import ./surface { Pen, ease, fill_circle, stroke_circle }

const mote_count = 26
const seconds_to_scatter = 2.6

// A fragment that has just faded drifts away as dust. This draws around the pen's origin.
pub fn paint_scattering(pen: Pen, seed: Int, age: F64) {
  progress = age / seconds_to_scatter
  if progress >= 1.0 { return }
  var rng = random.new(seed)
  for _ in 0..mote_count {
    angle = tau * rng.float()
    start = vec2(angle.cos(), angle.sin()) * (38.0 * rng.float())
    drift = start + vec2(25.0, -40.0 - 70.0 * rng.float())
    opacity = ease(6.0 * progress) * (1.0 - progress)
    fill_circle(
      pen,
      start + drift * progress,
      1.0 + 1.6 * rng.float(),
      "rgb(223 230 255 / {opacity})",
    )
  }
}

// A ring spreads out from the fragment that was told, and then from each one that it refreshed.
pub fn paint_ripple(pen: Pen, color: Str, age: F64) {
  if not 0.0 < age < 1.0 { return }
  pen.global_alpha = 1.0 - age
  stroke_circle(pen, vec2(0.0, 0.0), 50.0 + 45.0 * age.sqrt(), color, 1.0 + 5.0 * (1.0 - age))
}
