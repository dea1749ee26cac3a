// Leaving a dream and coming back to it.
import test_tabs { css, wait }
import ./kept_samples { dream_key }
import ./pixels { color_at_spot, is_her_red }
import ./readings { diary_lines, notice, state_of, tally_shown, unkept }
import ./visits { open_dream, tell_all, tell_the_rest, tell_with_her_help, usual_presses }

with test_tabs

const asking_about_the_horn = "And after the tortoise, something loud? Was it a car horn?"

test "a reload keeps the sentences, the rings, her waiting guess and what was refused" {
  tab = open_dream()
  tell_all(tab, ["owl", "elephant", "tortoise"])
  tab.reload()
  expect tab.is_visible("8 sentences left") and tab.is_visible(asking_about_the_horn)
  expect state_of(tab, "bridge") == "bridge, vividness 2, out of reach, the heart"

  tab.click("No")
  tab.reload()
  tell_all(tab, ["candle"])
  expect tab.has_text(css(".bubble p"), "drum") and tab.is_visible("7 sentences left")

  tab.click("New dream")
  expect tab.is_visible("11 sentences left")
  tab.back()
  expect tab.has_text(css(".bubble p"), "drum") and tab.is_visible("7 sentences left")
}

test "the comparison is kept, until the dream is told again" {
  tab = open_dream()
  tell_with_her_help(tab)
  tab.reload()
  expect tally_shown(tab) == "9 saved, 9 lost, 2 hers"
  tab.click("Tell it again")
  tab.reload()
  expect tab.is_visible("11 sentences left")
}

test "the page is just as it was left after every move, however you come back" {
  set_time_limit(2m)
  tab = open_dream()
  way = each("reload", "link", "back")
  for step in usual_presses() {
    tab.click(step)
    left = tab.screen()
    match way {
      "reload" => tab.reload()
      "link" => {
        tab.visit("/?dream=1")
        tab.visit("/?dream=7")
      }
      else => {
        tab.click("New dream")
        tab.back()
      }
    }

    expect tab.screen() == left
  }
}

test "telling one dream again leaves the others alone, and a link carries no telling" {
  set_time_limit(2m)
  other = open_dream(1)
  tell_all(other, ["comet"])
  tab = open_dream()
  tell_with_her_help(tab)
  expect tab.address() == "/?dream=7"
  tab.click("Tell it again")
  tab.visit("/?dream=1")
  expect tab.is_visible("10 sentences left")
  tab.visit("/")
  expect tab.is_visible("11 sentences left") and tab.address() is not "/?dream=1" | "/?dream=7"
}

// Browsers hold texts like this one, so a change that fails here would lose people's tellings.
test "a telling that an earlier visit kept still opens" {
  tab = open_dream(
    kept: `{"moves":[{"tell":8},{"tell":11},{"tell":14},"accept",{"tell":20},"refuse"],"is_comparing":false}`
  )

  expect state_of(tab, "bridge") == "bridge, told, the heart" and tab.is_visible("6 sentences left")
  expect tab.is_visible("No? Sorry, I’m interrupting. Go on.")
}

test "nonsense, or a telling that the rules don't allow, starts the dream afresh" {
  set_time_limit(2m)
  tab = open_dream(
    kept: each(
      "nonsense",
      `{"moves":[{"tell":8},{"te`,
      `{"moves":[{"tell":8},{"tell":24}],"is_comparing":false}`,
      `{"moves":[{"tell":8},{"tell":18}],"is_comparing":false}`,
      `{"moves":[{"tell":8}],"is_comparing":true}`,
    )
  )

  expect tab.has_text(css(".spoken"), "an orange") and tab.is_visible("11 sentences left")
  tell_all(tab, ["owl"])
  tab.reload()
  expect tab.is_visible("10 sentences left")
}

test "with the storage full, a telling still goes on to its comparison, and can be told again" {
  set_time_limit(2m)
  tab = open_dream()
  if each(false, true) { tell_all(tab, ["owl"]) }
  tab.set_storage_full(true)
  tell_with_her_help(tab)
  tab.click("New dream")
  tab.back()
  expect tally_shown(tab) == "9 saved, 9 lost, 2 hers" and notice(tab) == unkept
  tab.click("Tell it again")
  expect tab.is_visible("11 sentences left")
  tab.reload()
  expect tab.is_visible("11 sentences left")
}

test "once there's room again, the next move keeps the whole telling" {
  tab = open_dream()
  tab.set_storage_full(true)
  tell_all(tab, ["owl", "elephant"])
  tab.set_storage_full(false)
  tell_all(tab, ["tortoise"])
  tab.reload()
  expect tab.is_visible(asking_about_the_horn)
}

test "going back from one ending to another draws that one's pictures" {
  set_time_limit(2m)
  tab = open_dream()
  tell_with_her_help(tab)
  tab.click("Go back to sleep")
  tell_the_rest(tab)
  tab.click("See what you really dreamt")
  tab.back()
  wait(3s)

  // Her car horn is at 18, and the waiting room at 19.
  for spot in [18, 19] { expect is_her_red(color_at_spot(tab, ".told canvas", spot)) }
}

test "nonsense in place of a dream brings no message, and stays until a move is made" {
  tab = open_dream()
  tell_all(tab, ["owl"])
  tab.store(:local, dream_key, "nonsense", is_heard: false)
  tab.reload()
  expect tab.is_visible("11 sentences left") and notice(tab) == ""
  tell_all(tab, ["orange", "bridge"])
  expect tab.stored(:local, dream_key) == "nonsense" and notice(tab) == ""
  tab.click("Diary")
  expect diary_lines(tab) == [] and tab.has_text(css(".diary"), "Your diary is empty.")
}
