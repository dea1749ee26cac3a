import test_tabs { css, wait }
import ./readings { diary_lines, her_words, hint_at, hint_now, state_of }
import ./spots { all_spots }
import ./visits { at_her_fountain, fragment, open_dream, open_phone, tell_all, wandering }

with test_tabs

test "the coffee counts the sentences that are left" {
  tab = open_dream()
  expect tab.is_visible("11 sentences left")
  tell_all(tab, ["owl", "candle", "elephant"])
  expect tab.is_visible("9 sentences left")
}

test "pointing at a fragment says what telling it would refresh and lose" {
  tab = open_dream()
  expect tab.has_text(css(".hint"), "Choose a lit fragment")
  expect hint_at(tab, "owl")
    == "This refreshes the lighthouse and the elephant. "
      + "You’d lose the gramophone, the ball of wool and the island."
  expect tab.is_visible("11 sentences left")
}

test "pointing at or focusing her guess, or Yes, says what agreeing would refresh and lose" {
  set_time_limit(2m)
  tab = at_her_fountain()
  (before, kept) = (tab.screen(), tab.stored(:local, "telling-1"))
  preview = "Agreeing takes a sentence and opens her paths. "
    + "This refreshes the bathtub and the balloon. You’d lose the bright door and the ball of wool."
  for target in [fragment("fountain"), "Yes, that’s it"] {
    tab.hover(target)
    expect hint_now(tab) == preview and tab.count(fragment("ring")) == 0
    tab.hover("No")
    expect tab.screen() == before
    tab.focus(target)
    expect hint_now(tab) == preview and tab.count(fragment("ring")) == 0
    tab.focus("No")
    expect tab.screen() == before and tab.stored(:local, "telling-1") == kept
  }

  tab.click("Yes, that’s it")
  expect tab.count(fragment("ring")) == 1 and hint_now(tab) == "Almost gone: the bat."
}

test "pointing at anything else says why it can't be told" {
  tab = open_dream()
  tell_all(tab, ["owl"])
  expect hint_at(tab, "owl") == "Almost gone: the sailor and the theater."
  expect hint_at(tab, "candle") == "Nothing that you’ve told leads to the candle yet."
  expect hint_at(tab, "something round") == "It was something round. It won’t come back."
  expect hint_at(tab, "orange")
    == "You said: “There was an orange, with an evening under the peel.”"
}

test "the keyboard can go back to what was said earlier" {
  tab = open_dream()
  tab.press_in(fragment("owl"), "enter")
  for _ in 0..3 { tab.press("left") }
  expect tab.texts(css(".hint"))
    == ["You said: “There was an orange, with an evening under the peel.”"]
  expect tab.is_visible("10 sentences left")
}

test "the keyboard finds out all that the pointer can, starting from outside the dream" {
  set_time_limit(2m)
  tab = open_dream()

  // She's guessing after each of these, and after the second there's nothing else to choose.
  told: List<Text> = each(["owl", "elephant", "tortoise"], wandering)

  tell_all(tab, told)
  buttons = all_spots.map(spot => css("#spot-{spot}")).filter(button => tab.count(button) == 1)
  var pointed = List<Text>()
  for button in buttons {
    tab.hover(button)
    pointed.push(hint_now(tab))
  }

  tab.hover(css("h1"))
  tab.press_in("New dream", "tab")
  tab.press("home")
  for i, button in buttons {
    expect tab.is_focused(button) and hint_now(tab) == pointed[i]
    tab.press(if i % 2 == 0 { "down" } else { "right" })
  }
}

test "a finger gets the same explanation" {
  tab = open_dream()
  tab.tap(fragment("candle"))
  expect tab.is_visible("Nothing that you’ve told leads to the candle yet.")
}

const owl_preview = "This refreshes the lighthouse and the elephant. "
  + "You’d lose the gramophone, the ball of wool and the island."

test "a finger's first tap previews, and only a second on the same spot tells it" {
  tab = open_phone((390, 800))
  tab.tap(fragment("owl"))
  wait(1s)
  expect hint_now(tab) == "Tap again to say it. {owl_preview}"
  tab.tap(fragment(each("bat", "candle", "orange")))
  expect not hint_now(tab).contains(owl_preview)
  tab.tap(fragment("owl"))
  expect tab.is_visible("11 sentences left") and tab.stored_keys(:local).is_empty()
  tab.tap(fragment("owl"))
  expect tab.is_visible("10 sentences left")
  expect hint_now(tab) == "Almost gone: the sailor and the theater."
}

test "a tap's preview outlasts a tap on nothing, and a scroll that starts on another fragment" {
  tab = open_phone((390, 800))
  tab.tap(fragment("owl"))
  tab.tap(css("h1"))
  tab.finger_down(fragment("bat"), 20.0, 20.0)
  tab.finger_move(fragment("bat"), 20.0, -40.0)
  tab.finger_up()
  expect hint_now(tab) == "Tap again to say it. {owl_preview}"
  tab.tap(fragment("owl"))
  expect tab.is_visible("10 sentences left")
}

test "her guess takes two taps in the web, and Yes and No take one" {
  set_time_limit(2m)
  tab = open_phone((390, 800))
  for label in ["owl", "owl", "elephant", "elephant", "tortoise", "tortoise", "car horn"] {
    tab.tap(fragment(label))
  }

  expect hint_now(tab).starts_with("Tap again to say it. Agreeing takes a sentence")
  expect tab.is_visible("8 sentences left")
  answer = each(fragment("car horn"), "Yes, that’s it", "No")
  tab.tap(answer)
  expect tab.is_visible(if answer == "No" { "8 sentences left" } else { "7 sentences left" })
  expect tab.count(css(".agree")) == 0 and not hint_now(tab).contains("Tap again")
}

test "any move clears a tap's preview, so the next tap there previews again" {
  set_time_limit(2m)
  tab = open_dream()
  tell_all(tab, ["owl", "elephant", "tortoise"])
  tab.tap(fragment("candle"))
  match each("Yes, that’s it", "No", "another tab") {
    "another tab" => open_dream().click("No")
    answer => tab.tap(answer)
  }

  expect not hint_now(tab).contains("This refreshes")
  tab.tap(fragment("candle"))
  expect hint_now(tab).starts_with("Tap again") and not state_of(tab, "candle").ends_with("told")
}

test "a mouse and the keyboard choose in one press, even where a finger has been" {
  tab = open_dream()
  tab.tap(fragment("owl"))
  tab.tap(fragment("bat"))
  tab.hover(fragment("owl"))
  expect hint_now(tab) == owl_preview
  if each(true, false) {
    tab.click(fragment("owl"))
  } else {
    tab.press_in(fragment("owl"), "enter")
  }

  expect state_of(tab, "owl") == "owl, told"
}

test "the hint says when only her guess is left, and then that it's over, as the diary does" {
  tab = open_dream()
  tell_all(tab, wandering)
  tab.hover(css("h1"))
  expect her_words(tab).contains("a sheep")
  expect hint_now(tab) == "Nothing is in reach, unless you take her guess."
  tab.click("No")
  expect hint_now(tab) == "That’s as much as you can tell."
  expect hint_at(tab, "orange") == "That’s as much as you can tell."
  tab.click("Diary")
  expect diary_lines(tab) == ["Dream 7: 7 saved, 11 lost, 0 hers"]
}
