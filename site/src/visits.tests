// Steps that the page tests share. Most of them tell dream 7, which opens with the orange:
//
//     greenhouse   lighthouse                tortoise ── snowman ── theater
//           \      /    |     \             /    |   \                 |
//            orange     |      elephant ──<      |    gramophone     ball of wool
//           /      \    |     /             \    |   /                 |
//        bat          owl ───                 candle                 island
//         |                                      |                   /
//       sailor ── bright door ── telephone    balloon ── bridge (the heart)
import test_tabs { BrowserTab, css, open_blank_tab }
import ./days { Day }
import ./kept_samples { dream_key }

// `kept` is what the browser holds of it before the page loads.
pub fn open_dream(number: Int = 7, kept: Str? = none, browser: Str = "tab") -> BrowserTab {
  tab = open_blank_tab(browser: browser)
  if kept is not none { tab.store(:local, "telling-{number}", kept) }
  visit_dream(tab, number)
}

pub fn open_phone(size: (Int, Int), number: Int = 7) -> BrowserTab {
  tab = open_blank_tab()
  tab.add_touch_screen()
  tab.resize(size.0, size.1)
  visit_dream(tab, number)
}

fn visit_dream(tab: BrowserTab, number: Int) -> BrowserTab {
  tab.visit("/?dream={number}")
  tab.set_frame_rate(4)
  tab
}

pub fn open_week(number: Int = 7, kept: Str? = none, browser: Str = "tab") -> BrowserTab {
  tab = open_blank_tab(browser: browser)
  if kept is not none { tab.store(:local, "telling-week-{number}", kept) }
  tab.visit("/?week={number}")
  tab.set_frame_rate(1)
  tab
}

pub fn fragment(label: Str) -> Text { css(`.fragment[aria-label^="` + label + `,"]`) }

// The lit fragment, or her guess, whose spot comes first.
pub const first_in_reach = css(".in-reach:not(.in-reach ~ *)")

pub fn tell_all(tab: BrowserTab, labels: [Str]) {
  for label in labels { tab.click(fragment(label)) }
}

pub fn tell_refusing(tab: BrowserTab, labels: [Str]) {
  for label in labels {
    tab.click(fragment(label))
    if tab.count(css(".agree")) == 1 { tab.click("No") }
  }
}

pub fn tell_the_rest(tab: BrowserTab) {
  while tab.count(first_in_reach) == 1 { tab.click(first_in_reach) }
}

// This takes her car horn, and tells the waiting room that slips in with it. She then has one more
// guess, and nothing else is in reach.
pub const usual_telling: List<Text> = [
  "owl", "elephant", "tortoise", "car horn", "bridge",
  "waiting room", "greenhouse", "lighthouse", "snowman", "candle",
]

// Each press of the usual telling, which goes on to say no and to open the comparison.
pub fn usual_presses() -> List<Text> {
  usual_telling.map(fragment) + ["No", "See what you really dreamt"]
}

pub fn tell_with_her_help(tab: BrowserTab) {
  for press in usual_presses() { tab.click(press) }
}

// This goes away from the heart, until all that's left is her first guess, of a sheep.
pub const wandering: List<Text> = ["bat", "sailor", "bright door", "telephone", "greenhouse", "owl"]

// In dream 1, agreeing here would lose the heart, which is the ball of wool, and slip in a ring.
pub fn at_her_fountain() -> BrowserTab {
  tab = open_dream(1)
  tell_all(tab, ["comet", "library", "gramophone", "snowman"])
  tab
}

// Tells a morning of week 7, and opens its comparison. It says no to every guess but Monday's car
// horn, which then comes back each night and is told until Thursday.
pub fn tell_morning(tab: BrowserTab, day: Day) {
  if day == :monday { tell_all(tab, usual_telling[..4]) }
  labels = match day {
    :monday => usual_telling[4..].join(", ")
    :tuesday => {
      "snowman, greenhouse, car horn, boat, mountain, gramophone, lighthouse, bridge, magician, lantern"
    }
    :wednesday => "owl, fox, car horn, bat, night train, snowman, king, elephant, bridge"
    :thursday => "sailor, car horn, lighthouse, library, comet"
    :friday => "snowman, bathtub, library, bright door, mountain, sailor"
  }

  tell_refusing(tab, labels.split_text(", ").list())
  tab.click("See what you really dreamt")
}

pub fn live_through(tab: BrowserTab, days: [Day]) {
  for day in days {
    tell_morning(tab, day)
    tab.click("Go back to sleep")
  }
}

// What another browser keeps once these fragments have been told.
pub fn kept_after(labels: [Str]) -> Text {
  tab = open_dream(browser: "another")
  tell_all(tab, labels)
  tab.stored(:local, dream_key) else panic("a telling is kept")
}
