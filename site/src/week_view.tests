import test_tabs { css, wait }
import ./days { Day }
import ./pixels { color_at_spot, is_her_red }
import ./readings { at_rest }
import ./spots { Spot }
import ./visits { open_week, tell_morning, tell_refusing }

with test_tabs

test "closing Friday shows the week, and only there can it be started over" {
  set_time_limit(3m)
  tab = open_week()
  fresh = at_rest(tab)
  for day in Day.all {
    tell_morning(tab, day)
    expect not tab.is_visible("Start the week over")
    tab.click("Go back to sleep")
  }

  expect tab.texts(css("header .tally li")) == ["40 saved", "45 lost", "5 hers"]
  expect tab.is_visible("You saved 3 hearts.") and not tab.is_visible("Tell it again")
  expect tab.texts(css(".morning h3")) == ["Monday", "Tuesday", "Wednesday", "Thursday", "Friday"]
  expect tab.texts(css(".morning .tally li")).chunks(3).map(tally => tally.join(", ")) == [
    "9 saved, 9 lost, 2 hers",
    "10 saved, 6 lost, 1 hers",
    "9 saved, 8 lost, 1 hers",
    "5 saved, 12 lost, 1 hers",
    "7 saved, 10 lost, 0 hers",
  ]
  expect tab.texts(css(".details li"))
    == ["The car horn on Monday, Tuesday, Wednesday and Thursday", "The waiting room on Monday"]

  // On Monday the owl is at 8 and her car horn at 18. On Tuesday the car horn is at 10.
  wait(4s)
  spots: List<(Int, Spot)> = [(0, 8), (0, 18), (1, 10)]
  colors = spots.map(((i, spot)) => {
    color_at_spot(tab, ".morning:nth-child({i + 1}) canvas", spot, dream: 7 + i)
  })

  expect colors.all(color => color.r > 200)
  expect colors.map(is_her_red) == [false, true, true]

  review = at_rest(tab)
  tab.reload()
  expect at_rest(tab) == review
  tab.click("Start the week over")
  expect at_rest(tab) == fresh and tab.stored_keys(:local).is_empty()
}

test "a week of saying no is all yours, and its link begins the same week" {
  set_time_limit(3m)
  tab = open_week(24)
  mornings: List<List<Text>> = [
    ["owl", "bright door", "night train", "moth", "library", "snowman"],
    ["gramophone", "pocket watch", "swan", "bright door", "lantern", "piano"],
    ["island", "library", "comet", "bell", "tortoise", "stag", "owl"],
    ["stag", "swan", "theater"],
    ["comet", "magician", "bright door", "mountain", "gramophone"],
  ]

  for labels in mornings {
    tell_refusing(tab, labels)
    tab.click("See what you really dreamt")
    tab.click("Go back to sleep")
  }

  expect tab.is_visible("You saved 1 heart.")
  expect tab.is_visible("Nothing. Every word of the week was yours.")
  expect tab.texts(css("header .tally li")) == ["32 saved", "58 lost", "0 hers"]
  tab.click("Copy a link to it")
  expect (tab.copied() else "").ends_with("/?week=24")
  expect tab.is_visible("Copied. Whoever opens the link begins the same week.")
}
