// Coming back to a dream or a week of which some can't be read, or isn't allowed by the rules.
import test_tabs { BrowserTab, css }
import ./days { Day }
import ./kept_samples { at_tuesday, dream_key, week_key, with_closed, with_unknown_move }
import ./readings { day_shown, diary_lines, empty_diary, notice, tally_shown, unread }
import ./visits { fragment, live_through, open_dream, open_week, tell_all }

with test_tabs

test "nonsense, or a telling that the rules don't allow, starts the dream afresh" {
  set_time_limit(2m)
  tab = open_dream(
    kept: each(
      "nonsense",
      `{"moves":[{"tell":8},{"te`,
      `{"moves":[{"tell":8},{"tell":24}],"is_comparing":false}`,
      `{"moves":[{"tell":8},{"tell":18}],"is_comparing":false}`,
      `{"moves":[{"tell":8}],"is_comparing":true}`,
    )
  )

  expect tab.has_text(css(".spoken"), "an orange") and tab.is_visible("11 sentences left")
  tell_all(tab, ["owl"])
  tab.reload()
  expect tab.is_visible("10 sentences left")
}

test "nonsense in place of a dream brings no message, and stays until a move is made" {
  tab = open_dream()
  tell_all(tab, ["owl"])
  tab.store(:local, dream_key, "nonsense", is_heard: false)
  tab.reload()
  expect tab.is_visible("11 sentences left") and notice(tab) == ""
  tell_all(tab, ["orange", "bridge"])
  expect tab.stored(:local, dream_key) == "nonsense" and notice(tab) == ""
  tab.click("Diary")
  expect diary_lines(tab) == [] and tab.is_visible(empty_diary)
}

fn starts_afresh(tab: BrowserTab, day: Str) -> Bool {
  day_shown(tab) == day and tab.is_visible("11 sentences left") and notice(tab) == unread
}

// The tally of each morning that the diary has closed.
fn reread(tab: BrowserTab) -> List<Text> {
  tab.click("Diary")
  shown = tab.texts(css(".closed button")).map(day => {
    tab.click("Reread Week 7, {day}")
    tally = tally_shown(tab)
    tab.click("Back to the diary")
    tally
  })

  tab.click("Close the diary")
  shown
}

const tallies: List<Text> = [
  "9 saved, 9 lost, 2 hers",
  "10 saved, 6 lost, 1 hers",
  "9 saved, 8 lost, 1 hers",
  "5 saved, 12 lost, 1 hers",
]

test "a move that the page doesn't know costs Friday alone, and it says so until the next move" {
  set_time_limit(3m)
  tab = open_week()
  live_through(tab, Day.all[..4])
  tell_all(tab, ["snowman"])
  sound = tab.stored(:local, week_key) else panic("the week is kept")
  damaged = sound.replace(`],"is_comparing"`, `,"hum"],"is_comparing"`)
  tab.store(:local, week_key, damaged, is_heard: false)
  tab.reload()
  expect starts_afresh(tab, "Friday")
  expect reread(tab) == tallies and tab.stored(:local, week_key) == damaged

  tell_all(tab, ["snowman"])
  expect notice(tab) == "" and tab.stored(:local, week_key) == sound
  tab.reload()
  expect day_shown(tab) == "Friday" and tab.is_visible("10 sentences left") and notice(tab) == ""
}

test "a morning that the rules don't allow starts afresh, and the later ones go" {
  set_time_limit(2m)
  tab = open_week(
    kept: with_closed(4).replace(`[{"tell":3},`, `[{"tell":3},"shut_eyes","shut_eyes",`)
  )

  expect starts_afresh(tab, "Wednesday") and tab.has_text(css(".spoken"), "island")
  expect reread(tab) == tallies[..2]
}

test "nonsense, or a Monday that isn't allowed, starts afresh and says so, unlike a new week" {
  set_time_limit(2m)
  not_allowed = at_tuesday.replace(`"accept"`, `"refuse"`)
  tab = open_week(kept: each("nonsense", "", at_tuesday[..40], not_allowed))
  expect starts_afresh(tab, "Monday") and tab.has_text(css(".spoken"), "an orange")
  tab.visit("/?week=8")
  expect day_shown(tab) == "Monday" and notice(tab) == ""
  tab.visit("/?week=7")
  tell_all(tab, ["owl"])
  tab.reload()
  expect tab.is_visible("10 sentences left")
}

test "a press that makes no move, or leaving and coming back, overwrites nothing" {
  set_time_limit(2m)
  damaged = with_unknown_move(2)
  tab = open_week(kept: damaged)
  tell_all(tab, ["island", "bridge"])
  tab.tap(fragment("owl"))
  expect starts_afresh(tab, "Wednesday")
  tab.click("New dream")
  expect notice(tab) == ""
  tab.back()
  expect starts_afresh(tab, "Wednesday") and tab.stored(:local, week_key) == damaged
}

test "an open tab says so when another damages the week, until that one moves" {
  set_time_limit(2m)
  tab = open_week(kept: with_closed(2))
  expect notice(tab) == ""
  tab.store(:local, week_key, with_unknown_move(2))
  expect starts_afresh(tab, "Wednesday")
  tell_all(open_week(), ["owl"])
  expect tab.is_visible("10 sentences left") and notice(tab) == ""
}

test "damage after Friday's closing costs nothing, so no morning is said to start afresh" {
  tab = open_week(kept: with_unknown_move(5))
  expect tab.is_visible("That was week 7.") and notice(tab) == ""
}
