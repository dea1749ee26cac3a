// Steps that the page tests share. Most of them tell dream 7, which opens with the orange:
//
//     greenhouse   lighthouse                tortoise ── snowman ── theater
//           \      /    |     \             /    |   \                 |
//            orange     |      elephant ──<      |    gramophone     ball of wool
//           /      \    |     /             \    |   /                 |
//        bat          owl ───                 candle                 island
//         |                                      |                   /
//       sailor ── bright door ── telephone    balloon ── bridge (the heart)
import test_tabs { BrowserTab, css, open_tab }
import ./days { Day }

pub fn open_dream(number: Int = 7) -> BrowserTab {
  tab = open_tab("/?dream={number}")
  tab.set_frame_rate(4)
  tab
}

pub fn fragment(label: Str) -> Text { css(`.fragment[aria-label^="` + label + `,"]`) }

pub fn tell_all(tab: BrowserTab, labels: [Str]) {
  for label in labels { tab.click(fragment(label)) }
}

// This takes one guess, tells the waiting room that slips in with it, and refuses the last guess.
pub fn tell_with_her_help(tab: BrowserTab) {
  tell_all(tab, ["owl", "elephant", "tortoise", "car horn", "bridge", "waiting room"])
  tell_all(tab, ["greenhouse", "lighthouse", "snowman", "candle"])
  tab.click("No")
  tab.click("See what you really dreamt")
}

// In dream 1, agreeing here would lose the heart, which is the ball of wool, and slip in a ring.
pub fn at_her_fountain() -> BrowserTab {
  tab = open_dream(1)
  tell_all(tab, ["comet", "library", "gramophone", "snowman"])
  tab
}

pub fn open_week(number: Int = 7) -> BrowserTab {
  tab = open_tab("/?week={number}")
  tab.set_frame_rate(1)
  tab
}

pub fn tell_refusing(tab: BrowserTab, labels: [Str]) {
  for label in labels {
    tab.click(fragment(label))
    if tab.count(css(".agree")) == 1 { tab.click("No") }
  }
}

// Tells a morning of week 7 as the ticket's cases do, and opens its comparison.
pub fn tell_morning(tab: BrowserTab, day: Day) {
  if day == :monday { tell_all(tab, ["owl", "elephant", "tortoise", "car horn"]) }
  labels = match day {
    :monday => "bridge, waiting room, greenhouse, lighthouse, snowman, candle"
    :tuesday => {
      "snowman, greenhouse, car horn, boat, mountain, gramophone, lighthouse, bridge, magician, lantern"
    }
    :wednesday => "owl, fox, car horn, bat, night train, snowman, king, elephant, bridge"
    :thursday => "sailor, car horn, lighthouse, library, comet"
    :friday => "snowman, bathtub, library, bright door, mountain, sailor"
  }

  tell_refusing(tab, labels.split_text(", ").list())
  tab.click("See what you really dreamt")
}

pub fn live_through(tab: BrowserTab, days: [Day]) {
  for day in days {
    tell_morning(tab, day)
    tab.click("Go back to sleep")
  }
}
