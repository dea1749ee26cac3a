// What's in sight on a phone, upright and on its side, without scrolling.
import test_tabs { BrowserTab, css, open_blank_tab, wait }
import ./dream_view { is_name_whole }
import ./visits { fragment, is_in_sight, tell_all }

with test_tabs

data Phone { tab: BrowserTab, width: Int, height: Int }

fn open_phone(size: (Int, Int), address: Str) -> Phone {
  tab = open_blank_tab()
  tab.add_touch_screen()
  tab.resize(size.0, size.1)
  tab.visit(address)
  tab.set_frame_rate(4)
  Phone { tab, width: size.0, height: size.1 }
}

// A step scrolls to its target if it must, so this asks for the top bar too.
fn Phone.shows(self, targets: [Text]) -> Bool {
  (targets + [css("h1")]).all(target => is_in_sight(@tab, target, @width, @height))
}

test "upright, a preview after the heart's long sentence is in sight, and so is its fragment" {
  set_time_limit(2m)
  phone = open_phone(each((360, 780), (375, 553), (390, 844)), "/?dream=15")
  tab = phone.tab
  tell_all(tab, ["owl", "pocket watch", "bridge", "elephant", "steering wheel", "staircase"])
  tab.hover(css("h1"))
  tab.tap(fragment("comet"))
  expect tab.texts(css(".hint")) == ["Tap again to say it. This refreshes nothing."]
  expect phone.shows([css(".hint"), fragment("comet")])
  expect not tab.bounding_box(css(".hint")).overlaps(tab.bounding_box(css(".web")))
  wait(2s)

  // This is the pocket watch.
  expect is_name_whole(tab, 1)
}

test "on its side, a preview is in sight, and then the web, her question and every answer" {
  set_time_limit(2m)
  phone = open_phone(each((667, 375), (844, 390)), "/?dream=7")
  tab = phone.tab
  tab.tap(fragment("owl"))
  expect tab.has_text(css(".hint"), "You’d lose the gramophone, the ball of wool and the island.")
  expect phone.shows([css(".hint"), fragment("owl")])
  tell_all(tab, ["owl", "elephant", "tortoise"])
  expect tab.has_text(css(".bubble"), "Was it a car horn?")
  expect phone.shows([css(".web"), css(".bubble"), "Yes, that’s it", "No", "Shut your eyes"])
}
