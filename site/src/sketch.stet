// A pen drawing with one wash of color, and how it's painted.
import browser
import ./surface { Pen }

// Both paths are SVG path data in a square of 64. `shape` is washed with the color and outlined,
// and `lines` are only drawn.
pub data Sketch { color: Str, shape: Str, lines: Str }

// `wash` is the opacity of the color. This draws in a square of 74 around the pen's origin.
pub fn paint_sketch(pen: Pen, sketch: Sketch, ink: Str, wash: F64) {
  shape = Path2D(sketch.shape)
  pen.save()
  pen.scale(1.16, 1.16)
  pen.translate(-32, -32)

  pen.save()
  pen.global_alpha = pen.global_alpha * wash
  pen.fill_style = sketch.color
  pen.translate(1, 1)  // The wash misses its lines a little, as it would by hand.
  pen.fill(shape, :nonzero)
  pen.restore()

  pen.stroke_style = ink
  pen.line_width = 2
  pen.stroke(shape)
  pen.stroke(Path2D(sketch.lines))
  pen.restore()
}
