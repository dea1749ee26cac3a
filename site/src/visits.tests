// Steps that the page tests share. Most of them tell dream 7, which opens with the orange:
//
//     greenhouse   lighthouse                tortoise ── snowman ── theater
//           \      /    |     \             /    |   \                 |
//            orange     |      elephant ──<      |    gramophone     ball of wool
//           /      \    |     /             \    |   /                 |
//        bat          owl ───                 candle                 island
//         |                                      |                   /
//       sailor ── bright door ── telephone    balloon ── bridge (the heart)
import test_tabs { BrowserTab, css, open_tab, role }
import ./days { Day }
import ./layout { Layout }
import ./spots { Spot }

pub fn open_dream(number: Int = 7) -> BrowserTab {
  tab = open_tab("/?dream={number}")
  tab.set_frame_rate(4)
  tab
}

pub fn fragment(label: Str) -> Text { css(`.fragment[aria-label^="` + label + `,"]`) }

pub fn tell_all(tab: BrowserTab, labels: [Str]) {
  for label in labels { tab.click(fragment(label)) }
}

pub fn state_of(tab: BrowserTab, label: Str) -> Text {
  tab.attribute(fragment(label), "aria-label") else panic("a fragment has a label")
}

// The color of a canvas just inside the left rim of the fragment at a spot.
pub fn color_at_spot(
  tab: BrowserTab,
  canvas: Str,
  spot: Spot,
  dream: Int = 7,
) -> test_tabs.TestColor {
  box = tab.bounding_box(css(canvas))
  layout = Layout(dream, box.width, box.height)
  tab.color_at(css(canvas), layout.centers[spot].x - 0.88 * layout.radius, layout.centers[spot].y)
}

// The color of the canvas under a fragment's button, by default just inside its left rim.
pub fn color_under(
  tab: BrowserTab,
  label: Str,
  right: F64 = -0.3,
  down: F64 = 0.0,
) -> test_tabs.TestColor {
  (canvas, button) = (tab.bounding_box(css(".web canvas")), tab.bounding_box(fragment(label)))
  x = button.x - canvas.x + button.width * (0.5 + right)
  y = button.y - canvas.y + button.height * (0.5 + down)
  tab.color_at(css(".web canvas"), x, y)
}

// This takes one guess, tells the waiting room that slips in with it, and refuses the last guess.
pub fn tell_with_her_help(tab: BrowserTab) {
  tell_all(tab, ["owl", "elephant", "tortoise", "car horn", "bridge", "waiting room"])
  tell_all(tab, ["greenhouse", "lighthouse", "snowman", "candle"])
  tab.click("No")
  tab.click("See what you really dreamt")
}

// In dream 1, agreeing here would lose the heart, which is the ball of wool, and slip in a ring.
pub fn at_her_fountain() -> BrowserTab {
  tab = open_dream(1)
  tell_all(tab, ["comet", "library", "gramophone", "snowman"])
  tab
}

// Whether a red thread swings out to the left of spot 19, as her path to the bridge does.
pub fn has_her_path_to_the_bridge(tab: BrowserTab, canvas: Str) -> Bool {
  box = tab.bounding_box(css(canvas))
  Layout { centers, radius, .. } = Layout(7, box.width, box.height)
  for down in [0.0, 4.0, 8.0] {
    for step in 0..40 {
      x = centers[19].x - radius * (1.2 + F64(step) / 40.0)
      color = tab.color_at(css(canvas), x, centers[19].y + down)
      if color.r > 200 and color.g < 165 { return true }
    }
  }

  false
}

// The most red that there is where her path to the bridge would run, whatever color it's drawn in.
pub fn red_on_the_way_to_the_bridge(tab: BrowserTab, canvas: Str) -> Int {
  box = tab.bounding_box(css(canvas))
  Layout { centers, radius, .. } = Layout(7, box.width, box.height)
  reds = List.filled_by(20, step => {
    x = centers[19].x - radius * (1.35 + F64(step) / 40.0)
    Int(tab.color_at(css(canvas), x, centers[19].y).r)
  })

  reds.max() else panic("there are twenty colors")
}

pub fn open_week(number: Int = 7) -> BrowserTab {
  tab = open_tab("/?week={number}")
  tab.set_frame_rate(1)
  tab
}

pub fn tell_refusing(tab: BrowserTab, labels: [Str]) {
  for label in labels {
    tab.click(fragment(label))
    if tab.count(css(".agree")) == 1 { tab.click("No") }
  }
}

pub fn tally_shown(tab: BrowserTab) -> Text { tab.texts(css(".ending .tally li")).join(", ") }

// All that the page shows, apart from its address, with the pointer away from the dream.
pub fn at_rest(tab: BrowserTab) -> Text {
  tab.hover(css("h1"))
  tab.screen().lines()[1..].join("\n")
}

// What a screen reader is alerted to.
pub fn notice(tab: BrowserTab) -> Text { tab.texts(role(:alert)).join("") }

// Whether all of each match is inside the window, as it's scrolled now.
pub fn is_in_sight(tab: BrowserTab, target: Str, width: Int, height: Int) -> Bool {
  boxes = tab.bounding_boxes(target)
  not boxes.is_empty() and boxes.all(box => {
    box.x >= 0.0
      and box.x + box.width <= F64(width)
      and box.y >= 0.0
      and box.y + box.height <= F64(height)
  })
}

pub fn day_shown(tab: BrowserTab) -> Text { tab.texts(css(".day")).join("") }

// Tells a morning of week 7 as the ticket's cases do, and opens its comparison.
pub fn tell_morning(tab: BrowserTab, day: Day) {
  if day == :monday { tell_all(tab, ["owl", "elephant", "tortoise", "car horn"]) }
  labels = match day {
    :monday => "bridge, waiting room, greenhouse, lighthouse, snowman, candle"
    :tuesday => {
      "snowman, greenhouse, car horn, boat, mountain, gramophone, lighthouse, bridge, magician, lantern"
    }
    :wednesday => "owl, fox, car horn, bat, night train, snowman, king, elephant, bridge"
    :thursday => "sailor, car horn, lighthouse, library, comet"
    :friday => "snowman, bathtub, library, bright door, mountain, sailor"
  }

  tell_refusing(tab, labels.split_text(", ").list())
  tab.click("See what you really dreamt")
}

pub fn live_through(tab: BrowserTab, days: [Day]) {
  for day in days {
    tell_morning(tab, day)
    tab.click("Go back to sleep")
  }
}
