// Whatever the page opens, it opens at its top.
import test_tabs { css }
import ./visits { is_in_sight, open_dream }

with test_tabs

test "How to play opens at its title and first rule, even after it was scrolled to its end" {
  set_time_limit(2m)
  (width, height) = each((360, 640), (390, 844), (1280, 600))
  tab = open_dream()
  tab.resize(width, height)
  for _ in 0..2 {
    tab.click("How to play")
    dialog = tab.bounding_box(css(".help"))
    expect is_in_sight(tab, css(".help :is(h2, li:first-child strong)"), width, height)
      and tab.bounding_box(css(".help h2")).y > dialog.y
    tab.scroll_by(css(".help"), 0.0, 5000.0)
    expect tab.bounding_box(css(".help h2")).y < dialog.y
    tab.click("Back to breakfast")
  }
}
