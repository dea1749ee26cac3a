import test_tabs { css, open_tab }
import ./readings { day_shown, state_of }
import ./visits { first_in_reach, open_dream, open_week, tell_all, tell_morning }

with test_tabs

test "an address without a dream gets one, which is still there after a reload" {
  tab = open_tab(each("/", "/?dream=", "/?dream=soon", "/?dream=99999999999999999999"))
  number = (tab.address().strip_prefix("/?dream=") else "").to_int()
  expect number is some(1..=99_999)
  opening = tab.texts(css(".spoken"))
  tab.reload()
  expect tab.texts(css(".spoken")) == opening
}

test "a new dream can begin in the middle of a guess, and Back returns to the old one" {
  tab = open_dream()
  opening = tab.texts(css(".spoken"))
  tell_all(tab, ["owl", "elephant", "tortoise"])
  latest = tab.texts(css(".spoken"))
  tab.click("New dream")
  expect tab.texts(css(".spoken")) != opening and tab.is_visible("11 sentences left")
  expect tab.count(css(".agree")) == 0
  tab.back()
  expect tab.texts(css(".spoken")) == latest and tab.count(css(".agree")) == 1
}

// In a test, the first number that the page draws is always 93104.
test "a new dream is another one, even if the old one's number is drawn" {
  tab = open_dream(93_104)
  tab.click("New dream")
  expect tab.address() != "/?dream=93104"
}

test "a week wins over a dream's number, and its link has only the week's" {
  set_time_limit(2m)
  tab = open_tab(each("/?week=7&dream=3", "/?dream=3&week=7"))
  tab.set_frame_rate(1)
  tell_morning(tab, :monday)
  tab.click("Copy a link to it")
  expect (tab.copied() else "").ends_with("/?week=7")
}

test "an address that names no week is left to its dream" {
  tab = open_tab("/?dream=7&week={each("", "soon", "9223372036854775804")}")
  expect state_of(tab, "orange") == "orange, told" and day_shown(tab) == ""
}

test "a new week is one that hasn't been begun" {
  set_time_limit(2m)
  tab = open_dream()
  is_begun = each(false, true)
  if is_begun { open_week(93_104).click(first_in_reach) }
  tab.click("Start a week")
  expect day_shown(tab) == "Monday" and tab.is_visible("11 sentences left")
  expect tab.address().starts_with("/?week=") and (tab.address() != "/?week=93104") == is_begun
  tab.back()
  expect tab.address() == "/?dream=7" and day_shown(tab) == ""
}
