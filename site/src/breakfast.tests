// Two tabs on one dream.
import test_tabs { css, wait }
import ./kept_samples { dream_key }
import ./pixels { color_at_spot }
import ./readings { state_of }
import ./visits { fragment, kept_after, open_dream, tell_all, tell_with_her_help, usual_presses }

with test_tabs

test "a second tab shows what the first tells, and a tab on another dream doesn't" {
  set_time_limit(2m)
  (first, second, other) = (open_dream(), open_dream(), open_dream(1))
  expect second.count(fragment("gramophone")) == 1
  tell_all(first, ["owl"])
  expect second.is_visible("10 sentences left") and second.count(fragment("gramophone")) == 0
  expect other.is_visible("11 sentences left")
}

test "two tabs can take turns through a whole telling, and start it over" {
  set_time_limit(2m)
  tabs = [open_dream(), open_dream()]
  for i, step in usual_presses() + ["Tell it again"] {
    tabs[i % 2].click(step)
    expect tabs[0].texts(css(".spoken, .bubble, .tally"))
      == tabs[1].texts(css(".spoken, .bubble, .tally"))
  }

  expect tabs[1].is_visible("11 sentences left")
}

test "a press in a tab that missed another's move only brings it up to date" {
  set_time_limit(2m)
  tab = open_dream()
  tell_all(tab, ["owl", "elephant", "tortoise"])
  newer = kept_after(["owl", "elephant", "tortoise", "candle"])
  tab.store(:local, dream_key, newer, is_heard: false)
  tab.click(each(fragment("bat"), fragment("lighthouse"), "Yes, that’s it", "No"))
  expect state_of(tab, "candle") == "candle, told" and tab.is_visible("7 sentences left")
  expect tab.stored(:local, dream_key) == newer
}

test "an ending that's out of date doesn't start over what another tab is telling" {
  set_time_limit(2m)
  tab = open_dream()
  tell_with_her_help(tab)
  tab.store(:local, dream_key, kept_after(["owl"]), is_heard: false)
  tab.click("Tell it again")
  expect tab.is_visible("10 sentences left")
}

test "a tab that slept shows another's telling on waking, even one of the same length" {
  set_time_limit(2m)
  tab = open_dream()
  tell_all(tab, ["bat"])
  wait(1s)
  tab.hide()
  tab.store(:local, dream_key, kept_after(["owl"]), is_heard: false)
  tab.show()
  wait(2s)
  expect state_of(tab, "owl") == "owl, told"

  // The owl is at 8, and the bat at 1.
  expect color_at_spot(tab, ".web canvas", 8).r > 200
  expect color_at_spot(tab, ".web canvas", 1).r < 200
}
