// Whatever the page opens, it opens at its top.
import test_tabs { BrowserTab, css, wait }
import ./kept_samples { with_closed }
import ./readings { is_in_sight }
import ./visits { open_dream, open_week, tell_morning }

with test_tabs

test "How to play opens at its title and first rule, even after it was scrolled to its end" {
  set_time_limit(2m)
  (width, height) = each((360, 640), (390, 844), (1280, 600))
  tab = open_dream()
  tab.resize(width, height)
  for _ in 0..2 {
    tab.click("How to play")
    dialog = tab.bounding_box(css(".help"))
    expect is_in_sight(tab, css(".help :is(h2, li:first-child strong)"), width, height)
      and tab.bounding_box(css(".help h2")).y > dialog.y
    tab.scroll_by(css(".help"), 0.0, 5000.0)
    expect tab.bounding_box(css(".help h2")).y < dialog.y
    tab.click("Back to breakfast")
  }
}

// Scrolling up moves nothing of the topmost dialog, or else of the page. This then leaves it at its
// end, for whatever opens next.
fn expect_to_be_at_top(tab: BrowserTab) {
  wait(1s)
  dialogs = [".rereading", ".diary", ".help"].filter(it => tab.count(css(it)) == 1)
  (opened, heading) = if dialogs.first() is some(dialog) {
    (css(dialog), css("{dialog} h2"))
  } else {
    (css("body"), css("h1"))
  }

  at_first = tab.bounding_box(heading)
  tab.scroll_by(opened, 0.0, -9000.0)
  expect tab.bounding_box(heading) == at_first
  tab.scroll_by(opened, 0.0, 9000.0)
  expect tab.bounding_box(heading).y < at_first.y
}

// These windows are too short for any screen or dialog to fit.
test "every screen and dialog opens at its top, however far the last one was scrolled" {
  set_time_limit(4m)
  tab = open_week(kept: with_closed(4))
  tab.resize(each(360, 667, 1280), 220)
  presses = ["How to play", "Back to breakfast", "Diary", "Reread Week 7, Monday"]
  for press in presses[..] + ["Back to the diary", "Close the diary"] {
    tab.click(press)
    if press is "How to play" | "Diary" | "Reread Week 7, Monday" { expect_to_be_at_top(tab) }
  }

  for press in ["Tell it again", "Go back to sleep"] {
    tell_morning(tab, :friday)
    expect_to_be_at_top(tab)
    tab.click(press)
    expect_to_be_at_top(tab)
  }

  for press in ["Start the week over", "New dream", "Start a week"] {
    tab.click(press)
    expect_to_be_at_top(tab)
  }
}
