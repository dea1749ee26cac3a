// Playing on when the browser won't keep anything, and the warning that a reload would lose moves.
import random
import test_tabs { BrowserTab, css, open_tab }
import ./days { Day }
import ./kept_samples { dream_key, week_key, with_closed, with_unknown_move }
import ./readings {
  asking_about_the_horn, day_shown, diary_lines, is_tuesday_morning, notice, tally_shown, unkept,
  unread,
}
import ./visits {
  first_in_reach, kept_after, live_through, open_dream, open_week, tell_all, tell_morning,
  tell_with_her_help,
}

with test_tabs

test "with the storage full, a telling still goes on to its comparison, and can be told again" {
  set_time_limit(2m)
  tab = open_dream()
  if each(false, true) { tell_all(tab, ["owl"]) }
  tab.set_storage_full(true)
  tell_with_her_help(tab)
  tab.click("New dream")
  tab.back()
  expect tally_shown(tab) == "9 saved, 9 lost, 2 hers" and notice(tab) == unkept
  tab.click("Tell it again")
  expect tab.is_visible("11 sentences left")
  tab.reload()
  expect tab.is_visible("11 sentences left")
}

test "once there's room again, the next move keeps the whole telling" {
  tab = open_dream()
  tab.set_storage_full(true)
  tell_all(tab, ["owl", "elephant"])
  tab.set_storage_full(false)
  tell_all(tab, ["tortoise"])
  tab.reload()
  expect tab.is_visible(asking_about_the_horn)
}

test "with the storage full, a week goes on, and is all kept once there's room" {
  set_time_limit(2m)
  tab = open_week()
  if each(false, true) { tell_all(tab, ["owl"]) }
  tab.set_storage_full(true)
  live_through(tab, [:monday])
  tab.click("New dream")
  tab.back()
  expect is_tuesday_morning(tab)
  tab.set_storage_full(false)
  tell_all(tab, ["snowman"])
  tab.reload()
  expect day_shown(tab) == "Tuesday" and tab.is_visible("10 sentences left")
}

test "with the storage full, the diary still has what this page has told" {
  set_time_limit(2m)
  tab = open_week()
  tab.set_storage_full(true)
  live_through(tab, [:monday])
  tab.click("New dream")
  tab.click("Diary")
  expect diary_lines(tab) == ["Week 7: Tuesday, 11 sentences left"]
  tab.click("Week 7")
  expect day_shown(tab) == "Tuesday"
}

test "what one tab couldn't keep gives way to what another then keeps, and doesn't come back" {
  set_time_limit(2m)
  tab = open_dream()
  tab.set_storage_full(true)
  tell_all(tab, ["bat"])
  tab.set_storage_full(false)
  tab.store(:local, dream_key, kept_after(["owl", "elephant"]))
  expect tab.is_visible("9 sentences left")

  // This is what "Tell it again" does.
  tab.store(:local, dream_key, none)
  expect tab.is_visible("11 sentences left")
}

test "a telling that another tab has overtaken has no warning, even before the news comes" {
  set_time_limit(2m)
  tab = open_dream()
  tab.set_storage_full(true)
  tell_all(tab, ["bat"])
  tab.click("New dream")
  tab.set_storage_full(false)
  tab.store(:local, dream_key, kept_after(["owl", "elephant"]), is_heard: false)
  tab.back()
  expect tab.is_visible("9 sentences left") and notice(tab) == ""
}

test "the warning shows while a week is ahead of what's kept, and goes once it's kept" {
  tab = open_week()
  tell_all(tab, ["owl"])
  tab.set_storage_full(true)
  tell_all(tab, ["elephant"])
  expect notice(tab) == unkept and tab.is_visible("9 sentences left")
  tab.set_storage_full(false)
  tell_all(tab, ["tortoise"])
  expect notice(tab) == ""
  tab.reload()
  expect tab.is_visible("8 sentences left") and tab.has_text(css(".bubble"), "a car horn?")
}

test "the warning belongs to the telling that's on screen" {
  tab = open_dream(6)
  tell_all(tab, ["orange"])
  tab.set_storage_full(true)

  // The orange has been told, so pressing it again is no move.
  tell_all(tab, ["orange"])
  expect notice(tab) == ""
  tab.click("Shut your eyes")
  expect notice(tab) == unkept
  tab.click("New dream")
  expect notice(tab) == ""
  tab.back()
  expect notice(tab) == unkept and tab.is_disabled("Shut your eyes")
}

test "the comparison and the finished week have the warning too" {
  set_time_limit(2m)
  tab = open_week(kept: with_closed(4))
  is_full_early = each(true, false)
  tab.set_storage_full(is_full_early)
  tell_morning(tab, :friday)
  expect notice(tab) == if is_full_early { unkept } else { "" }
  tab.set_storage_full(true)
  tab.click("Go back to sleep")
  expect tab.is_visible("That was week 7.") and notice(tab) == unkept
  tab.click("Start the week over")
  expect notice(tab) == "" and tab.stored(:local, week_key) is none
}

test "a week that's finished on full storage stays unkept, even once there's room" {
  set_time_limit(3m)
  tab = open_week()
  live_through(tab, Day.all[..4])
  tell_morning(tab, :friday)
  tab.set_storage_full(true)
  tab.click("Go back to sleep")
  tab.set_storage_full(false)
  tab.click("Diary")
  expect diary_lines(tab) == ["Week 7: 40 saved, 45 lost, 5 hers"]
  tab.click("Close the diary")
  expect notice(tab) == unkept
  tab.reload()
  expect tab.texts(css(".when")) == ["Friday"] and tally_shown(tab) == "7 saved, 10 lost, 0 hers"
  expect notice(tab) == ""
}

test "a move that can't be kept in a damaged week swaps one message for the other" {
  tab = open_week(kept: with_unknown_move(2))
  tab.set_storage_full(true)
  tell_all(tab, ["owl"])
  expect notice(tab) == unkept
  tab.reload()
  expect day_shown(tab) == "Wednesday" and notice(tab) == unread
}

// Those that lead on come first.
const controls: List<Text> = [
  first_in_reach,
  css(".answers .primary"),
  css(".again .primary"),
  css(".agree + button"),
  css(".shut-eyes:enabled"),
  css(".fragment:not(.fragment ~ *)"),
  css(":is(.again, .review footer) button:first-of-type"),
]

fn state_shown(tab: BrowserTab) -> (List<Text>, Int) {
  (tab.texts(css(".spoken, .bubble p, .coffee, .day, .when, h2")), tab.count(css(":disabled")))
}

// This presses whatever the page offers, while the storage fills and empties.
test "after any press, the page warns just if a reload would show something else" {
  set_time_limit(4m)
  seed = each(0..3)
  var rng = random.new(seed)
  tab = if seed == 0 { open_dream() } else { open_week(kept: with_closed(2 + seed)) }
  reloaded = open_tab(tab.address())
  reloaded.set_frame_rate(1)
  for _ in 0..30 {
    tab.set_storage_full(rng.chance(0.6))
    offered = controls.filter(it => tab.count(it) == 1)
    tab.click(offered[if rng.chance(0.6) { 0 } else { rng.below(offered.size) }])

    // A single dream's going back to sleep opens another.
    reloaded.visit(tab.address())
    expect notice(tab) == if state_shown(tab) == state_shown(reloaded) { "" } else { unkept }
  }
}
