// The pieces that a picture of a web is made of: its threads, its fragments and their labels.
import browser
import ./layout { Layout }
import ./medallions { night }
import ./spots { Link, Spot, cell_of, distance }
import ./surface { Pen, write }

pub data Thread { color: Str, width: F64, dashes: List<F64> = [] }

pub fn paint_link(pen: Pen, layout: Layout, link: Link, thread: Thread) {
  // A link is drawn the same whichever way it was followed.
  (from, to) = (layout.centers[min(link.from, link.to)], layout.centers[max(link.from, link.to)])
  sideways = (to - from).perpendicular().normalize_or_zero()
  bend = (from + to) / 2.0 + sideways * (layout.radius * bow_of(layout, link))

  // It stops at each rim, since a fragment that's fading is partly transparent.
  start = from + (bend - from).normalize_or_zero() * layout.radius
  end = to + (bend - to).normalize_or_zero() * layout.radius
  pen.stroke_style = thread.color
  pen.line_width = thread.width
  pen.set_line_dash(thread.dashes)
  pen.begin_path()
  pen.move_to(start.x, start.y)
  pen.quadratic_curve_to(bend.x, bend.y, end.x, end.y)
  pen.stroke()
  pen.set_line_dash(List<F64>())
}

// Every thread sags a little, and one that would run through a spot or a label swings round it.
fn bow_of(layout: Layout, link: Link) -> F64 {
  is_plumb = (layout.centers[link.from].x - layout.centers[link.to].x).abs() < layout.radius
  if is_plumb and distance(link.from, link.to) == 1 { return 1.6 }
  rows_apart = (cell_of(link.from).1 - cell_of(link.to).1).abs()
  if distance(link.from, link.to) == 2 and rows_apart is 2 | 4 { return 2.6 }
  if (link.from + link.to) % 2 == 0 { 0.22 } else { -0.22 }
}

// Runs `paint` with the pen's origin at the spot, scaled so that a fragment's radius is 50.
pub fn at_spot(pen: Pen, layout: Layout, spot: Spot, paint: fn()) {
  pen.save()
  pen.translate(layout.centers[spot].x, layout.centers[spot].y)
  pen.scale(layout.radius / 50.0, layout.radius / 50.0)
  paint()
  pen.restore()
}

// A label has a dark edge, so that it can be read where a thread runs behind it. `write` sets the
// font and fills the letters. The edge then covers most of them, so they're filled again on top.
// The first fill isn't wasted: it shows through the edge a little, and more as a label dissolves.
pub fn paint_label(pen: Pen, layout: Layout, spot: Spot, text: Str, color: Str) {
  (at, room) = (layout.name_center(spot), layout.name_box.x)
  write(pen, text, at, room, "{layout.font_size}px", color)
  pen.stroke_style = night
  pen.line_width = 3
  pen.stroke_text(text, at.x, at.y, room)
  pen.fill_text(text, at.x, at.y, room)
}

// A gap's outline, in a word or two. It keeps within the room of the ring that was there, so it's
// clear of the names too.
pub fn paint_outline(pen: Pen, layout: Layout, spot: Spot, text: Str) {
  font = "italic {0.92 * layout.font_size}px"
  write(pen, text, layout.centers[spot], 2.0 * layout.reach(), font, "#aab0e0")
}
