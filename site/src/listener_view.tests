import test_tabs { BrowserTab, TestColor, css, wait }
import ./pixels { color_under, has_her_path_to_the_bridge, red_on_the_way_to_the_bridge }
import ./readings { her_words, state_of }
import ./visits { fragment, open_dream, tell_all }

with test_tabs

// The gramophone has faded beside the tortoise, and the heart is still out of reach.
fn at_her_first_guess() -> BrowserTab {
  tab = open_dream()
  tell_all(tab, ["owl", "elephant"])
  expect not tab.is_visible("Yes, that’s it")
  tell_all(tab, ["tortoise"])
  expect tab.is_visible("Yes, that’s it")
  expect state_of(tab, "bridge").ends_with("out of reach, the heart")
  tab
}

test "she guesses at a gap from her own worries, and her guess is drawn there in red" {
  set_time_limit(2m)
  tab = at_her_first_guess()
  expect tab.is_visible("On her mind: her driving test and her sister’s wedding")
  expect her_words(tab) == "And after the tortoise, something loud? Was it a car horn?"
  wait(2s)
  color = color_under(tab, "car horn")
  expect color.r > color.b and has_her_path_to_the_bridge(tab, ".web canvas")
  tab.click("No")
  wait(500ms)
  expect not has_her_path_to_the_bridge(tab, ".web canvas")
}

test "agreeing tells her guess, and opens a path to the heart" {
  tab = at_her_first_guess()
  if each(true, false) { tab.double_click("Yes, that’s it") } else { tell_all(tab, ["car horn"]) }
  expect tab.has_text(css(".spoken"), "a car horn, right behind me.")
  expect her_words(tab) == "I knew it! And then what?"
  expect state_of(tab, "car horn") == "car horn, told"
  expect tab.count(css(".fragment[aria-label$='told']")) == 5
  expect tab.is_visible("7 sentences left")
  tell_all(tab, ["bridge"])
  expect state_of(tab, "bridge") == "bridge, told, the heart"

  // The bat's gap is open too, but she asks about the one beside the latest sentence.
  expect her_words(tab)
    == "Oh. No wonder you woke up looking like that. "
      + "And after the bridge, somewhere with water? Were you in a car wash?"
}

// Points all over the drawing that's under her guess's button.
fn drawing_of_guess(tab: BrowserTab) -> List<TestColor> {
  List.filled_by(100, i => {
    color_under(tab, "car horn", right: 0.008 * F64(i % 50 - 25), down: 0.08 * F64(i / 50) - 0.04)
  })
}

test "the drawing and the path that she shows are the ones that agreeing puts in the web" {
  set_time_limit(2m)
  tab = at_her_first_guess()
  wait(3s)
  shown = drawing_of_guess(tab)
  tab.click("Yes, that’s it")
  wait(3s)
  told = drawing_of_guess(tab)

  // A guess has pale lines on a dark ground, and what's been told has dark lines on paper.
  lines = List.filled_by(100, i => i).filter(i => shown[i].g > 200)
  expect lines.size >= 4 and lines.all(i => told[i].g < 110)
  expect red_on_the_way_to_the_bridge(tab, ".web canvas") > 190
}

test "agreeing leaves the keyboard on what was agreed to" {
  tab = at_her_first_guess()
  if each(true, false) {
    tab.press_in("Yes, that’s it", "enter")
  } else {
    tell_all(tab, ["car horn"])
  }

  expect tab.is_focused(fragment("car horn"))
}

test "Tab goes on in the dream after a double click on Yes" {
  tab = at_her_first_guess()
  tab.double_click("Yes, that’s it")
  tab.press("tab")
  expect tab.count(css(".in-reach:focus")) == 1
}

test "pressing another gap, or what's out of reach, isn't an answer to her guess" {
  tab = at_her_first_guess()
  question = her_words(tab)
  tell_all(tab, ["something round", "bridge", "owl"])
  expect her_words(tab) == question and tab.is_visible("8 sentences left")
}

test "talking over her guess tells the fragment that was pressed, and not hers" {
  tab = at_her_first_guess()
  tell_all(tab, ["candle"])
  expect state_of(tab, "candle") == "candle, told" and tab.is_visible("7 sentences left")
  expect state_of(tab, "car horn") == "car horn, her guess"
}

test "saying no takes no time, and leaves the keyboard in the dream" {
  tab = at_her_first_guess()
  before = state_of(tab, "bridge")
  tab.press_in("No", "enter")
  expect her_words(tab) == "No? Sorry, I’m interrupting. Go on."
  expect state_of(tab, "bridge") == before and tab.count(fragment("car horn")) == 0
  expect tab.is_focused(fragment("tortoise"))
}
