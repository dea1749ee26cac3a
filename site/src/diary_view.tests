import test_tabs { css, open_blank_tab }
import ./days { Day }
import ./kept_samples { week_key }
import ./readings { at_rest, diary_lines, empty_diary, tally_shown }
import ./visits {
  first_in_reach, live_through, open_dream, open_week, tell_all, tell_morning, tell_with_her_help,
}

with test_tabs

const after_the_owl = `{"moves":[{"tell":8}],"is_comparing":false}`

test "the diary lists a week and then a dream, rereads Monday, and opens each as it was left" {
  set_time_limit(2m)
  tab = open_week()
  tell_morning(tab, :monday)
  comparison = tab.texts(css(".ending :is(h2, .heart, li)"))
  tab.click("Go back to sleep")
  tuesday = at_rest(tab)
  tab.visit("/?dream=7")
  expect tab.is_visible("11 sentences left")
  tell_all(tab, ["owl"])
  tab.click("Diary")
  expect diary_lines(tab) == ["Week 7: Tuesday, 11 sentences left", "Dream 7: 10 sentences left"]
  expect tab.texts(css(".closed button")) == ["Monday"] and not tab.is_visible(empty_diary)

  tab.click("Reread Week 7, Monday")
  expect tally_shown(tab) == "9 saved, 9 lost, 2 hers"
  expect tab.texts(css(".ending :is(h2, .heart, li)")) == comparison
  expect tab.texts(css(".rereading button")) == ["Back to the diary"]
  if each(true, false) { tab.click("Back to the diary") } else { tab.press("escape") }
  expect tab.is_focused("Reread Week 7, Monday")

  tab.click("Week 7")
  expect tab.address() == "/?week=7" and at_rest(tab) == tuesday
  tab.click("Diary")
  tab.click("Dream 7")
  expect tab.address() == "/?dream=7" and tab.is_visible("10 sentences left")
}

test "what's finished shows its tally, and what's told again leaves the diary" {
  set_time_limit(3m)
  tab = open_week()
  live_through(tab, Day.all[..4])
  tell_morning(tab, :friday)
  other = open_dream()
  tell_with_her_help(other)
  other.click("Diary")
  expect diary_lines(other) == ["Week 7: Friday, all told", "Dream 7: 9 saved, 9 lost, 2 hers"]
  expect other.count(css(".closed button")) == 4

  tab.click("Go back to sleep")
  expect diary_lines(other)[0] == "Week 7: 40 saved, 45 lost, 5 hers"
  other.click("Reread Week 7, Thursday")
  expect other.texts(css(".rereading .tally li")) == ["5 saved", "12 lost", "1 hers"]
  other.click("Back to the diary")
  other.click("Dream 7")
  other.click("Tell it again")
  tab.click("Start the week over")
  tab.click("Diary")
  expect diary_lines(tab) == [] and tab.is_visible(empty_diary)
}

test "it goes by number, and passes over nonsense and keys that aren't its own" {
  set_time_limit(2m)
  tab = open_blank_tab()
  for address in ["dream=10", "week=10", "dream=-3", "dream=9", "week=9"] {
    tab.visit("/?{address}")
    tab.click(first_in_reach)
  }

  tab.store(:local, week_key, "nonsense")
  tab.store(:local, "telling-8", `{"moves":["accept"],"is_comparing":false}`)
  for key in ["telling-09", "telling-007", "telling-", "telling-week-9223372036854775807", "7"] {
    tab.store(:local, key, after_the_owl)
  }

  tab.click("Diary")
  expect tab.texts(css(".diary .title")) == ["Week 9", "Week 10", "Dream -3", "Dream 9", "Dream 10"]
}
