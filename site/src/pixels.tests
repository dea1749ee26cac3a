// What the page tests share for reading a canvas back.
import math { tau }
import test_tabs { BrowserTab, TestColor, css }
import vectors { vec2 }
import ./layout { Layout }
import ./spots { Spot }
import ./surface { Point }
import ./visits { fragment }

// The color of a fragment that the ending credits to her.
pub fn is_her_red(color: TestColor) -> Bool { color.r > 200 and color.g < 190 }

// The color of a canvas just inside the left rim of the fragment at a spot.
pub fn color_at_spot(tab: BrowserTab, canvas: Str, spot: Spot, dream: Int = 7) -> TestColor {
  box = tab.bounding_box(css(canvas))
  layout = Layout(dream, box.width, box.height)
  tab.color_at(css(canvas), layout.centers[spot].x - 0.88 * layout.radius, layout.centers[spot].y)
}

// The color of the canvas under a fragment's button, by default just inside its left rim.
pub fn color_under(tab: BrowserTab, label: Str, right: F64 = -0.3, down: F64 = 0.0) -> TestColor {
  (canvas, button) = (tab.bounding_box(css(".web canvas")), tab.bounding_box(fragment(label)))
  x = button.x - canvas.x + button.width * (0.5 + right)
  y = button.y - canvas.y + button.height * (0.5 + down)
  tab.color_at(css(".web canvas"), x, y)
}

pub fn layout_in(tab: BrowserTab) -> Layout {
  box = tab.bounding_box(css(".web canvas"))
  number = tab.address().strip_prefix("/?dream=")?.to_int() else panic("the address has a dream")
  Layout(number, box.width, box.height)
}

pub fn color_at(tab: BrowserTab, at: Point) -> TestColor {
  tab.color_at(css(".web canvas"), at.x, at.y)
}

// The ring's seven dashes, clockwise from the top: # is lit, + would be gained, and . is dark.
pub fn ring(tab: BrowserTab, spot: Spot, least_green: Int = 125) -> Text {
  layout = layout_in(tab)
  dashes = List.filled_by(7, dash => {
    angle = tau * (F64(dash) + 0.3) / 7.0
    color = color_at(tab, layout.centers[spot] + vec2(angle.sin(), -angle.cos()) * layout.radius)
    if color.g > color.b + 20 { "+" } else if color.g > least_green { "#" } else { "." }
  })

  dashes.join("")
}

// A name is centered under its fragment, so it's whole if its ink runs as far left as right.
pub fn is_name_whole(tab: BrowserTab, spot: Spot) -> Bool {
  layout = layout_in(tab)
  foot = vec2(layout.centers[spot].x.floor() + 0.5, layout.centers[spot].y + layout.radius)
  reaches = [-1.0, 1.0].map(side => {
    var inked = 0, x = 0
    while x < inked + 7 and F64(x + 1) < layout.name_box.x / 2.0 {
      x += 1
      if [6.0, 8.0, 10.0].any(y => color_at(tab, foot + vec2(side * F64(x), y)).g > 100) {
        inked = x
      }
    }

    inked
  })

  reaches[0] >= 20 and (reaches[0] - reaches[1]).abs() <= 2
}

// Whether a red thread swings out to the left of spot 19, as her path to the bridge does.
pub fn has_her_path_to_the_bridge(tab: BrowserTab, canvas: Str) -> Bool {
  box = tab.bounding_box(css(canvas))
  Layout { centers, radius, .. } = Layout(7, box.width, box.height)
  for down in [0.0, 4.0, 8.0] {
    for step in 0..40 {
      x = centers[19].x - radius * (1.2 + F64(step) / 40.0)
      color = tab.color_at(css(canvas), x, centers[19].y + down)
      if color.r > 200 and color.g < 165 { return true }
    }
  }

  false
}

// The most red that there is where her path to the bridge would run, whatever color it's drawn in.
pub fn red_on_the_way_to_the_bridge(tab: BrowserTab, canvas: Str) -> Int {
  box = tab.bounding_box(css(canvas))
  Layout { centers, radius, .. } = Layout(7, box.width, box.height)
  reds = List.filled_by(20, step => {
    x = centers[19].x - radius * (1.35 + F64(step) / 40.0)
    Int(tab.color_at(css(canvas), x, centers[19].y).r)
  })

  reds.max() else panic("there are twenty colors")
}
