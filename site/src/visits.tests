// Steps that the page tests share. Most of them tell dream 7, which opens with the orange:
//
//     greenhouse   lighthouse                tortoise ── snowman ── theater
//           \      /    |     \             /    |   \                 |
//            orange     |      elephant ──<      |    gramophone     ball of wool
//           /      \    |     /             \    |   /                 |
//        bat          owl ───                 candle                 island
//         |                                      |                   /
//       sailor ── bright door ── telephone    balloon ── bridge (the heart)
import test_tabs { BrowserTab, css, open_tab }

pub fn open_dream(number: Int = 7) -> BrowserTab {
  tab = open_tab("/?dream={number}")
  tab.set_frame_rate(4)
  tab
}

pub fn fragment(label: Str) -> Text { css(`.fragment[aria-label^="` + label + `,"]`) }

pub fn tell_all(tab: BrowserTab, labels: [Str]) {
  for label in labels { tab.click(fragment(label)) }
}

pub fn state_of(tab: BrowserTab, label: Str) -> Text {
  tab.attribute(fragment(label), "aria-label") else panic("a fragment has a label")
}

// The color of the canvas under a fragment's button, by default just inside its left rim.
pub fn color_under(
  tab: BrowserTab,
  label: Str,
  right: F64 = -0.3,
  down: F64 = 0.0,
) -> test_tabs.TestColor {
  (canvas, button) = (tab.bounding_box(css(".web canvas")), tab.bounding_box(fragment(label)))
  x = button.x - canvas.x + button.width * (0.5 + right)
  y = button.y - canvas.y + button.height * (0.5 + down)
  tab.color_at(css(".web canvas"), x, y)
}
