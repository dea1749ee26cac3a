import test_tabs { css }
import ./readings { diary_lines, her_words, hint_at, hint_now }
import ./spots { all_spots }
import ./visits { at_her_fountain, fragment, open_dream, tell_all, wandering }

with test_tabs

test "the coffee counts the sentences that are left" {
  tab = open_dream()
  expect tab.is_visible("11 sentences left")
  tell_all(tab, ["owl", "candle", "elephant"])
  expect tab.is_visible("9 sentences left")
}

test "pointing at a fragment says what telling it would refresh and lose" {
  tab = open_dream()
  expect tab.has_text(css(".hint"), "Choose a lit fragment")
  expect hint_at(tab, "owl")
    == "This refreshes the lighthouse and the elephant. "
      + "You’d lose the gramophone, the ball of wool and the island."
  expect tab.is_visible("11 sentences left")
}

test "pointing at or focusing her guess, or Yes, says what agreeing would refresh and lose" {
  set_time_limit(2m)
  tab = at_her_fountain()
  (before, kept) = (tab.screen(), tab.stored(:local, "telling-1"))
  preview = "Agreeing takes a sentence and opens her paths. "
    + "This refreshes the bathtub and the balloon. You’d lose the bright door and the ball of wool."
  for target in [fragment("fountain"), "Yes, that’s it"] {
    tab.hover(target)
    expect hint_now(tab) == preview and tab.count(fragment("ring")) == 0
    tab.hover("No")
    expect tab.screen() == before
    tab.focus(target)
    expect hint_now(tab) == preview and tab.count(fragment("ring")) == 0
    tab.focus("No")
    expect tab.screen() == before and tab.stored(:local, "telling-1") == kept
  }

  tab.click("Yes, that’s it")
  expect tab.count(fragment("ring")) == 1 and hint_now(tab) == "Almost gone: the bat."
}

test "pointing at anything else says why it can't be told" {
  tab = open_dream()
  tell_all(tab, ["owl"])
  expect hint_at(tab, "owl") == "Almost gone: the sailor and the theater."
  expect hint_at(tab, "candle") == "Nothing that you’ve told leads to the candle yet."
  expect hint_at(tab, "something round") == "It was something round. It won’t come back."
  expect hint_at(tab, "orange")
    == "You said: “There was an orange, with an evening under the peel.”"
}

test "the keyboard can go back to what was said earlier" {
  tab = open_dream()
  tab.press_in(fragment("owl"), "enter")
  for _ in 0..3 { tab.press("left") }
  expect tab.texts(css(".hint"))
    == ["You said: “There was an orange, with an evening under the peel.”"]
  expect tab.is_visible("10 sentences left")
}

test "the keyboard finds out all that the pointer can, starting from outside the dream" {
  set_time_limit(2m)
  tab = open_dream()

  // She's guessing after each of these, and after the second there's nothing else to choose.
  told: List<Text> = each(["owl", "elephant", "tortoise"], wandering)

  tell_all(tab, told)
  buttons = all_spots.map(spot => css("#spot-{spot}")).filter(button => tab.count(button) == 1)
  var pointed = List<Text>()
  for button in buttons {
    tab.hover(button)
    pointed.push(hint_now(tab))
  }

  tab.hover(css("h1"))
  tab.press_in("New dream", "tab")
  tab.press("home")
  for i, button in buttons {
    expect tab.is_focused(button) and hint_now(tab) == pointed[i]
    tab.press(if i % 2 == 0 { "down" } else { "right" })
  }
}

test "the hint says when only her guess is left, and then that it's over, as the diary does" {
  tab = open_dream()
  tell_all(tab, wandering)
  tab.hover(css("h1"))
  expect her_words(tab).contains("a sheep")
  expect hint_now(tab) == "Nothing is in reach, unless you take her guess."
  tab.click("No")
  expect hint_now(tab) == "That’s as much as you can tell."
  expect hint_at(tab, "orange") == "That’s as much as you can tell."
  tab.click("Diary")
  expect diary_lines(tab) == ["Dream 7: 7 saved, 11 lost, 0 hers"]
}
