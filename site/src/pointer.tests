// How a finger previews and chooses, and how that differs from a mouse and the keyboard.
import test_tabs { css, wait }
import ./readings { hint_now, state_of }
import ./visits { fragment, open_dream, open_phone, tell_all }

with test_tabs

const owl_preview = "This refreshes the lighthouse and the elephant. "
  + "You’d lose the gramophone, the ball of wool and the island."

test "a tap on what's out of reach says why, as pointing does" {
  tab = open_dream()
  tab.tap(fragment("candle"))
  expect tab.is_visible("Nothing that you’ve told leads to the candle yet.")
}

test "a finger's first tap previews, and only a second on the same spot tells it" {
  tab = open_phone((390, 800))
  tab.tap(fragment("owl"))
  wait(1s)
  expect hint_now(tab) == "Tap again to say it. {owl_preview}"
  tab.tap(fragment(each("bat", "candle", "orange")))
  expect not hint_now(tab).contains(owl_preview)
  tab.tap(fragment("owl"))
  expect tab.is_visible("11 sentences left") and tab.stored_keys(:local).is_empty()
  tab.tap(fragment("owl"))
  expect tab.is_visible("10 sentences left")
  expect hint_now(tab) == "Almost gone: the sailor and the theater."
}

test "a tap's preview outlasts a tap on nothing, and a scroll that starts on another fragment" {
  tab = open_phone((390, 800))
  tab.tap(fragment("owl"))
  tab.tap(css("h1"))
  tab.finger_down(fragment("bat"), 20.0, 20.0)
  tab.finger_move(fragment("bat"), 20.0, -40.0)
  tab.finger_up()
  expect hint_now(tab) == "Tap again to say it. {owl_preview}"
  tab.tap(fragment("owl"))
  expect tab.is_visible("10 sentences left")
}

test "her guess takes two taps in the web, and Yes and No take one" {
  set_time_limit(2m)
  tab = open_phone((390, 800))
  for label in ["owl", "owl", "elephant", "elephant", "tortoise", "tortoise", "car horn"] {
    tab.tap(fragment(label))
  }

  expect hint_now(tab).starts_with("Tap again to say it. Agreeing takes a sentence")
  expect tab.is_visible("8 sentences left")
  answer = each(fragment("car horn"), "Yes, that’s it", "No")
  tab.tap(answer)
  expect tab.is_visible(if answer == "No" { "8 sentences left" } else { "7 sentences left" })
  expect tab.count(css(".agree")) == 0 and not hint_now(tab).contains("Tap again")
}

test "any move clears a tap's preview, so the next tap there previews again" {
  set_time_limit(2m)
  tab = open_dream()
  tell_all(tab, ["owl", "elephant", "tortoise"])
  tab.tap(fragment("candle"))
  match each("Yes, that’s it", "No", "another tab") {
    "another tab" => open_dream().click("No")
    answer => tab.tap(answer)
  }

  expect not hint_now(tab).contains("This refreshes")
  tab.tap(fragment("candle"))
  expect hint_now(tab).starts_with("Tap again") and not state_of(tab, "candle").ends_with("told")
}

test "a mouse and the keyboard choose in one press, even where a finger has been" {
  tab = open_dream()
  tab.tap(fragment("owl"))
  tab.tap(fragment("bat"))
  tab.hover(fragment("owl"))
  expect hint_now(tab) == owl_preview
  if each(true, false) {
    tab.click(fragment("owl"))
  } else {
    tab.press_in(fragment("owl"), "enter")
  }

  expect state_of(tab, "owl") == "owl, told"
}
