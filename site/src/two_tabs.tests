// Two tabs on one dream or week, one of which may have missed what the other did.
import test_tabs { css, wait }
import ./days { Day }
import ./kept_samples { at_tuesday, dream_key, week_key }
import ./pixels { color_at_spot }
import ./readings { at_rest, diary_lines, empty_diary, is_tuesday_morning, state_of, tally_shown }
import ./visits {
  fragment, kept_after, live_through, open_dream, open_week, tell_all, tell_morning,
  tell_with_her_help, usual_presses,
}

with test_tabs

test "a second tab shows what the first tells, and a tab on another dream doesn't" {
  set_time_limit(2m)
  (first, second, other) = (open_dream(), open_dream(), open_dream(1))
  expect second.count(fragment("gramophone")) == 1
  tell_all(first, ["owl"])
  expect second.is_visible("10 sentences left") and second.count(fragment("gramophone")) == 0
  expect other.is_visible("11 sentences left")
}

test "two tabs can take turns through a whole telling, and start it over" {
  set_time_limit(2m)
  tabs = [open_dream(), open_dream()]
  for i, step in usual_presses() + ["Tell it again"] {
    tabs[i % 2].click(step)
    expect tabs[0].texts(css(".spoken, .bubble, .tally"))
      == tabs[1].texts(css(".spoken, .bubble, .tally"))
  }

  expect tabs[1].is_visible("11 sentences left")
}

test "a press in a tab that missed another's move only brings it up to date" {
  set_time_limit(2m)
  tab = open_dream()
  tell_all(tab, ["owl", "elephant", "tortoise"])
  newer = kept_after(["owl", "elephant", "tortoise", "candle"])
  tab.store(:local, dream_key, newer, is_heard: false)
  tab.click(each(fragment("bat"), fragment("lighthouse"), "Yes, that’s it", "No"))
  expect state_of(tab, "candle") == "candle, told" and tab.is_visible("7 sentences left")
  expect tab.stored(:local, dream_key) == newer
}

test "an ending that's out of date doesn't start over what another tab is telling" {
  set_time_limit(2m)
  tab = open_dream()
  tell_with_her_help(tab)
  tab.store(:local, dream_key, kept_after(["owl"]), is_heard: false)
  tab.click("Tell it again")
  expect tab.is_visible("10 sentences left")
}

test "a tab that slept shows another's telling on waking, even one of the same length" {
  set_time_limit(2m)
  tab = open_dream()
  tell_all(tab, ["bat"])
  wait(1s)
  tab.hide()
  tab.store(:local, dream_key, kept_after(["owl"]), is_heard: false)
  tab.show()
  wait(2s)
  expect state_of(tab, "owl") == "owl, told"

  // The owl is at 8, and the bat at 1.
  expect color_at_spot(tab, ".web canvas", 8).r > 200
  expect color_at_spot(tab, ".web canvas", 1).r < 200
}

test "a tab that missed another's shut eyes only catches up" {
  tab = open_dream()
  tell_all(tab, ["owl"])
  newer = `{"moves":[{"tell":8},` + each(`"shut_eyes",`, "") + `{"tell":11}],"is_comparing":false}`
  tab.store(:local, dream_key, newer, is_heard: false)
  tab.click("Shut your eyes")
  expect tab.is_visible("9 sentences left") and tab.stored(:local, dream_key) == newer
  expect tab.is_disabled("Shut your eyes") == newer.contains("shut_eyes")
}

test "two tabs can take turns through a night" {
  set_time_limit(2m)
  (first, second) = (open_week(), open_week())
  tell_morning(first, :monday)
  expect tally_shown(second) == "9 saved, 9 lost, 2 hers"
  second.click("Go back to sleep")
  expect is_tuesday_morning(first) and first.stored(:local, week_key) == at_tuesday
  tell_all(first, ["snowman"])
  expect at_rest(second) == at_rest(first)
}

test "a tab that missed the closing of a morning can't reopen it, or close another" {
  set_time_limit(2m)
  tab = open_week()
  tell_morning(tab, :monday)
  tab.store(:local, week_key, at_tuesday, is_heard: false)
  tab.click(each("Tell it again", "Go back to sleep"))
  expect is_tuesday_morning(tab) and tab.stored(:local, week_key) == at_tuesday
}

test "a tab that missed the start of a week over doesn't wipe what has been told since" {
  set_time_limit(3m)
  tab = open_week(kept: at_tuesday)
  live_through(tab, Day.all[1..])
  tab.store(:local, week_key, at_tuesday, is_heard: false)
  tab.click("Start the week over")
  expect is_tuesday_morning(tab) and tab.stored(:local, week_key) == at_tuesday
}

test "an open diary catches up when its tab wakes" {
  tab = open_dream()
  tab.click("Diary")
  expect tab.is_visible(empty_diary)
  tab.hide()
  tab.store(:local, week_key, at_tuesday, is_heard: false)
  tab.show()
  expect diary_lines(tab) == ["Week 7: Tuesday, 11 sentences left"]
}
