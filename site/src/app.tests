import test_tabs { BrowserTab, TestColor, css, wait }
import ./pixels { color_under }
import ./readings { state_of }
import ./visits { fragment, open_dream, tell_all, tell_with_her_help }

with test_tabs

test "a sentence saves its fragment, refreshes the associates and fades the rest" {
  tab = open_dream()
  expect tab.texts(css(".spoken")) == ["“There was an orange, with an evening under the peel.”"]
  expect state_of(tab, "elephant") == "elephant, vividness 4, out of reach"
  expect state_of(tab, "bat") == "bat, vividness 5"
  expect state_of(tab, "island") == "island, vividness 1, out of reach"

  tell_all(tab, ["owl"])
  expect tab.has_text(css(".spoken"), "an owl")
  expect state_of(tab, "owl") == "owl, told"
  expect state_of(tab, "elephant") == "elephant, vividness 6"
  expect state_of(tab, "bat") == "bat, vividness 4"
  expect tab.count(fragment("island")) == 0 and tab.count(fragment("somewhere with water")) == 1
}

test "pressing what's out of reach, already told or faded costs nothing" {
  tab = open_dream()
  tab.double_click(fragment("owl"))
  tell_all(tab, ["candle", "orange", "somewhere with water"])
  expect state_of(tab, "candle") == "candle, vividness 4, out of reach"
  expect tab.is_visible("10 sentences left")
}

test "Tab goes through just the fragments that are in reach" {
  tab = open_dream()
  tab.press_in(fragment("bat"), "tab")
  expect tab.is_focused(fragment("greenhouse"))
  tab.press("enter")
  expect state_of(tab, "greenhouse") == "greenhouse, told"
}

test "Tab goes on to a choice after any button that goes once it's pressed" {
  set_time_limit(2m)
  tab = open_dream()
  button = each("Yes, that’s it", "No", "Tell it again", "Go back to sleep")
  if button is "Yes, that’s it" | "No" {
    tell_all(tab, ["owl", "elephant", "tortoise"])
  } else {
    tell_with_her_help(tab)
  }

  if each(true, false) {
    tab.double_click(button)

    // The second click lands on the new screen, and if there's a fragment there it has the focus.
    if tab.count(css(".fragment:focus:hover")) == 1 { return }
  } else {
    tab.press_in(button, "enter")
  }

  tab.press("tab")
  expect tab.count(css(".in-reach:focus")) == 1
}

test "an arrow with Alt is left to the browser" {
  tab = open_dream()
  tab.press_in(fragment("owl"), "alt+right")
  expect tab.is_focused(fragment("owl"))
  tab.press("right")
  expect tab.is_focused(fragment("telephone"))
}

test "each fragment is drawn under its button, on a wide screen and a tall one" {
  width = each(1280, 390)
  tab = open_dream()
  tab.resize(width, 800)
  wait(1s)
  expect color_under(tab, "orange").r > 200 and color_under(tab, "owl").r < 200
  tell_all(tab, ["owl"])
  wait(2s)
  expect color_under(tab, "owl").r > 200
}

test "a fragment is under its button where the web is a hair wider than it's tall" {
  tab = open_dream()
  tab.resize(1289, 1135)
  wait(1s)
  web = tab.bounding_box(css(".web"))
  expect web.width > web.height and web.width.round() == web.height.round()
  expect color_under(tab, "orange").r > 200
}

test "the picture and its buttons turn together, as the web goes from wide to tall" {
  set_time_limit(2m)
  tab = open_dream()

  // Her seat takes 22% of these windows, so each leaves the web a different fraction of a pixel.
  for width in 1100..1150 by 7 {
    tab.resize(width, 800)
    web = tab.bounding_box(css(".web"))
    square = (800.0 - web.height + web.width).floor().to_int_clamped(0)
    for height in square..=square + 1 {
      tab.resize(width, height)
      wait(250ms)
      expect color_under(tab, "orange").r > 200
    }
  }
}

test "the help opens and closes without costing a sentence" {
  tab = open_dream()
  tab.click("How to play")
  expect tab.is_visible("How to tell a dream") and tab.has_text(css(".help"), "five mornings")
  expect tab.has_text(css(".help"), "“Shut your eyes” gives a dash back")
  if each(true, false) { tab.press("escape") } else { tab.click("Back to breakfast") }
  expect not tab.is_visible("How to tell a dream") and tab.is_visible("11 sentences left")
}

test "a fragment scatters as it's lost, unless the teller has asked for less motion" {
  tab = open_dream()
  is_calm = each(false, true)
  tab.set_reduced_motion(is_calm)
  tell_all(tab, ["owl"])

  // By now the island's drawing has dissolved, so only its dust can still be moving.
  wait(1250ms)
  colors = strip_above(tab, "somewhere with water")
  wait(500ms)
  expect (strip_above(tab, "somewhere with water") == colors) == is_calm
}

fn strip_above(tab: BrowserTab, label: Str) -> List<TestColor> {
  List.filled_by(30, i => color_under(tab, label, right: 0.012 * F64(i - 10), down: -0.3))
}

test "pressing things at random never breaks the page" {
  set_time_limit(2m)
  tab = open_dream()
  tab.run_random_steps(60)
}
