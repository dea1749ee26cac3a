// A canvas that's ready to be painted, and the few shapes that every picture needs.
import browser
import math { tau }
import vectors { Vec2 }

pub type Point = Vec2<F64>
pub type Pen = CanvasRenderingContext2D

pub const serif = `"Iowan Old Style", "Palatino Linotype", Palatino, Georgia, serif`

// Sizes are in CSS pixels, and `seconds` is the time of the frame. `is_calm` is true for someone
// who has asked for less motion.
pub data Surface { pen: Pen, width: F64, height: F64, seconds: F64, is_calm: Bool }

// The time to use for anything that never stops moving.
pub fn Surface.sway(self) -> F64 {
  if @is_calm { 0.0 } else { @seconds }
}

// Waits for the next frame, and gives the canvas wiped and as sharp as the screen allows.
pub fn next_surface(canvas: HTMLCanvasElement) -> Surface {
  seconds = (await Window.next_frame()) / 1000.0
  pen = canvas.get_context("2d") else panic("this browser can't draw on a canvas")

  // The size isn't rounded, since the style sheet doesn't round it to say whether a box is tall.
  box = canvas.get_bounding_client_rect()
  (width, height) = (max(1.0, box.width), max(1.0, box.height))
  density = min(window.device_pixel_ratio, 2.0)
  (columns, rows) = ((width * density).to_int_clamped(1), (height * density).to_int_clamped(1))
  if canvas.width != columns or canvas.height != rows {
    canvas.width = columns
    canvas.height = rows
  }

  pen.set_transform(F64(columns) / width, 0, 0, F64(rows) / height, 0, 0)
  pen.clear_rect(0, 0, width, height)
  pen.line_cap = :round
  pen.line_join = :round
  is_calm = Window.matches_media("(prefers-reduced-motion: reduce)")
  Surface { pen, width, height, seconds, is_calm }
}

pub fn fill_circle(pen: Pen, center: Point, radius: F64, color: Str) {
  pen.fill_style = color
  pen.begin_path()
  pen.arc(center.x, center.y, radius, 0, tau)
  pen.fill()
}

pub fn stroke_circle(pen: Pen, center: Point, radius: F64, color: Str, width: F64) {
  pen.stroke_style = color
  pen.line_width = width
  pen.begin_path()
  pen.arc(center.x, center.y, radius, 0, tau)
  pen.stroke()
}

pub fn fill_path(pen: Pen, path: Str, color: Str) {
  pen.fill_style = color
  pen.fill(Path2D(path), :nonzero)
}

pub fn stroke_path(pen: Pen, path: Str, color: Str, width: F64) {
  pen.stroke_style = color
  pen.line_width = width
  pen.stroke(Path2D(path))
}

// Text that would be wider than `room` is condensed to fit it.
pub fn write(pen: Pen, text: Str, center: Point, room: F64, font: Str, color: Str) {
  pen.font = "{font} {serif}"
  pen.text_align = :center
  pen.text_baseline = :middle
  pen.fill_style = color
  pen.fill_text(text, center.x, center.y, room)
}

pub fn mix(from: F64, to: F64, share: F64) -> F64 { from + (to - from) * share }

// Goes smoothly from 0 to 1 as `share` does, and stays there.
pub fn ease(share: F64) -> F64 {
  bounded = share.clamp(0.0, 1.0)
  bounded * bounded * (3.0 - 2.0 * bounded)
}
