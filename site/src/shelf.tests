// Leaving a dream or a week, and coming back to it.
import test_tabs { css, wait }
import ./kept_samples { at_tuesday }
import ./pixels { color_at_spot, is_her_red }
import ./readings { asking_about_the_horn, is_tuesday_morning, state_of, tally_shown }
import ./visits {
  fragment, open_dream, open_week, tell_all, tell_morning, tell_the_rest, tell_with_her_help,
  usual_presses,
}

with test_tabs

test "a reload keeps the sentences, the rings, her waiting guess and what was refused" {
  tab = open_dream()
  tell_all(tab, ["owl", "elephant", "tortoise"])
  tab.reload()
  expect tab.is_visible("8 sentences left") and tab.is_visible(asking_about_the_horn)
  expect state_of(tab, "bridge") == "bridge, vividness 2, out of reach, the heart"

  tab.click("No")
  tab.reload()
  tell_all(tab, ["candle"])
  expect tab.has_text(css(".bubble p"), "drum") and tab.is_visible("7 sentences left")

  tab.click("New dream")
  expect tab.is_visible("11 sentences left")
  tab.back()
  expect tab.has_text(css(".bubble p"), "drum") and tab.is_visible("7 sentences left")
}

test "the comparison is kept, until the dream is told again" {
  tab = open_dream()
  tell_with_her_help(tab)
  tab.reload()
  expect tally_shown(tab) == "9 saved, 9 lost, 2 hers"
  tab.click("Tell it again")
  tab.reload()
  expect tab.is_visible("11 sentences left")
}

test "the page is just as it was left after every move, however you come back" {
  set_time_limit(2m)
  tab = open_dream()
  way = each("reload", "link", "back")
  for step in usual_presses() {
    tab.click(step)
    left = tab.screen()
    match way {
      "reload" => tab.reload()
      "link" => {
        tab.visit("/?dream=1")
        tab.visit("/?dream=7")
      }
      else => {
        tab.click("New dream")
        tab.back()
      }
    }

    expect tab.screen() == left
  }
}

test "telling one dream again leaves the others alone, and a link carries no telling" {
  set_time_limit(2m)
  other = open_dream(1)
  tell_all(other, ["comet"])
  tab = open_dream()
  tell_with_her_help(tab)
  expect tab.address() == "/?dream=7"
  tab.click("Tell it again")
  tab.visit("/?dream=1")
  expect tab.is_visible("10 sentences left")
  tab.visit("/")
  expect tab.is_visible("11 sentences left") and tab.address() is not "/?dream=1" | "/?dream=7"
}

// Browsers hold texts like this one, so a change that fails here would lose people's tellings.
test "a telling that an earlier visit kept still opens" {
  tab = open_dream(
    kept: `{"moves":[{"tell":8},{"tell":11},{"tell":14},"accept",{"tell":20},"refuse"],"is_comparing":false}`
  )

  expect state_of(tab, "bridge") == "bridge, told, the heart" and tab.is_visible("6 sentences left")
  expect tab.is_visible("No? Sorry, I’m interrupting. Go on.")
}

test "going back from one ending to another draws that one's pictures" {
  set_time_limit(2m)
  tab = open_dream()
  tell_with_her_help(tab)
  tab.click("Go back to sleep")
  tell_the_rest(tab)
  tab.click("See what you really dreamt")
  tab.back()
  wait(3s)

  // Her car horn is at 18, and the waiting room at 19.
  for spot in [18, 19] { expect is_her_red(color_at_spot(tab, ".told canvas", spot)) }
}

test "a week that an earlier visit kept still opens" {
  expect is_tuesday_morning(open_week(kept: at_tuesday))
}

test "a week and the single dreams that it's made from never affect each other" {
  set_time_limit(2m)
  tab = open_week(kept: at_tuesday)
  for number in [7, 8] {
    tab.visit("/?dream={number}")
    expect tab.is_visible("11 sentences left") and tab.count(fragment("car horn")) == 0
    tell_all(tab, ["bat"])
  }

  tab.visit("/?week=7")
  expect is_tuesday_morning(tab)
  tell_morning(tab, :tuesday)
  tab.click("Tell it again")
  for number in [7, 8] { expect open_dream(number).is_visible("10 sentences left") }
}
