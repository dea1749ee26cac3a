// Leaving a week and coming back to it, alone or in two tabs.
import test_tabs { css }
import ./days { Day }
import ./kept_samples { at_tuesday, week_key }
import ./readings { at_rest, is_tuesday_morning, tally_shown }
import ./visits { fragment, live_through, open_dream, open_week, tell_all, tell_morning }

with test_tabs

test "a week that an earlier visit kept still opens" {
  expect is_tuesday_morning(open_week(kept: at_tuesday))
}

test "a week and the single dreams that it's made from never affect each other" {
  set_time_limit(2m)
  tab = open_week(kept: at_tuesday)
  for number in [7, 8] {
    tab.visit("/?dream={number}")
    expect tab.is_visible("11 sentences left") and tab.count(fragment("car horn")) == 0
    tell_all(tab, ["bat"])
  }

  tab.visit("/?week=7")
  expect is_tuesday_morning(tab)
  tell_morning(tab, :tuesday)
  tab.click("Tell it again")
  for number in [7, 8] { expect open_dream(number).is_visible("10 sentences left") }
}

test "two tabs can take turns through a night" {
  set_time_limit(2m)
  (first, second) = (open_week(), open_week())
  tell_morning(first, :monday)
  expect tally_shown(second) == "9 saved, 9 lost, 2 hers"
  second.click("Go back to sleep")
  expect is_tuesday_morning(first) and first.stored(:local, week_key) == at_tuesday
  tell_all(first, ["snowman"])
  expect at_rest(second) == at_rest(first)
}

test "a tab that missed the closing of a morning can't reopen it, or close another" {
  set_time_limit(2m)
  tab = open_week()
  tell_morning(tab, :monday)
  tab.store(:local, week_key, at_tuesday, is_heard: false)
  tab.click(each("Tell it again", "Go back to sleep"))
  expect is_tuesday_morning(tab) and tab.stored(:local, week_key) == at_tuesday
}

test "a tab that missed the start of a week over doesn't wipe what has been told since" {
  set_time_limit(3m)
  tab = open_week(kept: at_tuesday)
  live_through(tab, Day.all[1..])
  tab.store(:local, week_key, at_tuesday, is_heard: false)
  tab.click("Start the week over")
  expect is_tuesday_morning(tab) and tab.stored(:local, week_key) == at_tuesday
}

test "a double click on going back to sleep closes one morning, and says nothing in the next" {
  set_time_limit(2m)
  tab = open_week()
  tell_morning(tab, :monday)
  tab.double_click("Go back to sleep")
  expect is_tuesday_morning(tab)
}
