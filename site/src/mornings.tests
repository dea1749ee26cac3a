// Living through week 7 on the page.
import test_tabs { BrowserTab, css, wait }
import ./days { Day }
import ./dream { weave }
import ./motifs { Image }
import ./pixels { color_at_spot, is_her_red }
import ./readings { at_rest, day_shown, is_tuesday_morning, state_of, tally_shown }
import ./spots { Spot, all_spots }
import ./visits {
  fragment, live_through, open_dream, open_week, tell_all, tell_morning, tell_refusing, wandering,
}

with test_tabs

const from_monday = "Hers, from Monday. It came from her driving test"

fn spot_of(image: Image, dream: Int) -> Spot {
  woven = weave(dream)
  all_spots.first_where(spot => woven.image_at(spot) == image) else panic("it's in that dream")
}

// What's at the spot where the single dream has this image.
fn in_place_of(tab: BrowserTab, image: Image, dream: Int) -> Text {
  name = tab.name_of(css("#spot-{spot_of(image, dream)}"))
  name.replace(", out of reach", "")
}

test "what you told of hers on Monday is in Tuesday's dream, and the heart earns a dash" {
  set_time_limit(2m)
  tab = open_week()
  expect day_shown(tab) == "Monday" and state_of(tab, "orange") == "orange, told"
  tell_morning(tab, :monday)
  expect tally_shown(tab) == "9 saved, 9 lost, 2 hers"
  tab.click("Go back to sleep")
  expect day_shown(tab) == "Tuesday" and tab.address() == "/?week=7"
  expect tab.has_text(css(".spoken"), "a pocket watch") and tab.is_visible("11 sentences left")
  expect [Image.bell, :train, :bat].map(image => in_place_of(tab, image, 8))
    == ["car horn, vividness 5", "waiting room, vividness 5", "bat, vividness 5"]
  expect tab.texts(css(".worries")) == open_dream(8).texts(css(".worries"))
}

test "Tuesday's comparison gives what came back to her, and Tuesday can be told again" {
  set_time_limit(2m)
  tab = open_week()
  live_through(tab, [:monday])
  on_waking = at_rest(tab)
  tell_morning(tab, :tuesday)
  expect tally_shown(tab) == "10 saved, 6 lost, 1 hers"
  expect tab.is_visible("There’s a way to save 11 without her help.")
  expect tab.texts(css(".told .hers small")) == [from_monday]
  expect tab.texts(css(".had .hers small")) == [from_monday, from_monday]
  expect tab.has_text(css(".told .hers"), "a car horn")
    and tab.has_text(css(".had .hers"), "a car horn")
  expect tab.has_text(css(".had .hers"), "in a waiting room")
  expect not tab.has_text(css(".had"), "a bell") and not tab.has_text(css(".had"), "night train")

  // The waiting room wasn't told, so only the dream you had draws it.
  wait(4s)
  spots = [spot_of(:bell, 8), spot_of(:train, 8), spot_of(:snowman, 8)]
  expect spots.map(spot => is_red(tab, ".had canvas", spot)) == [true, true, false]
  expect spots.map(spot => is_red(tab, ".told canvas", spot)) == [true, false, false]

  tab.click("Tell it again")
  expect at_rest(tab) == on_waking
}

fn is_red(tab: BrowserTab, canvas: Str, spot: Spot) -> Bool {
  is_her_red(color_at_spot(tab, canvas, spot, dream: 8))
}

test "the car horn comes back for as long as it's told, and she never offers it" {
  set_time_limit(3m)
  tab = open_week()
  live_through(tab, [:monday, :tuesday])
  expect day_shown(tab) == "Wednesday" and state_of(tab, "island") == "island, told"
  expect in_place_of(tab, :bell, 9) == "car horn, vividness 6"
  expect tab.count(fragment("waiting room")) == 0
  on_waking = at_rest(tab)
  tab.reload()
  expect at_rest(tab) == on_waking and at_rest(open_week()) == on_waking
  tell_morning(tab, :wednesday)
  expect tally_shown(tab) == "9 saved, 8 lost, 1 hers"
  expect tab.texts(css(".told .hers small")) == [from_monday]

  tab.click("Go back to sleep")
  expect day_shown(tab) == "Thursday" and in_place_of(tab, :telephone, 10).starts_with("car horn")
  tell_refusing(tab, ["sailor", "car horn"])
  tell_all(tab, ["lighthouse"])
  expect tab.has_text(css(".bubble p"), "Was it a hammer?")
  tab.click("No")
  tell_refusing(tab, ["library", "comet"])
  tab.click("See what you really dreamt")
  expect tally_shown(tab) == "5 saved, 12 lost, 1 hers"

  tab.click("Go back to sleep")
  expect day_shown(tab) == "Friday" and in_place_of(tab, :telephone, 11) == "car horn, vividness 4"
  for label in ["snowman", "bathtub", "library", "bright door", "mountain", "sailor"] {
    tell_all(tab, [label])
    expect not in_place_of(tab, :telephone, 11).contains("her guess")
    if tab.count(css(".agree")) == 1 { tab.click("No") }
  }

  expect in_place_of(tab, :telephone, 11) == "something loud, faded"
  tab.click("See what you really dreamt")
  expect tally_shown(tab) == "7 saved, 10 lost, 0 hers"
}

test "in the single dream 10 she does ask about a car horn, and the table shows no day" {
  tab = open_dream(10)
  tell_refusing(tab, ["sailor", "telephone"])
  tell_all(tab, ["lighthouse"])
  expect tab.has_text(css(".bubble p"), "Was it a car horn?") and day_shown(tab) == ""
}

test "with nothing of hers and no heart, Tuesday is just dream 8" {
  set_time_limit(2m)
  tab = open_week()
  tell_refusing(tab, wandering)
  tab.click("See what you really dreamt")
  tab.click("Go back to sleep")
  expect tab.count(fragment("bell")) == 1 and tab.count(fragment("night train")) == 1
  expect in_place_of(tab, :bat, 8) == "bat, vividness 4"
  expect at_rest(tab).replace("Tuesday\n", "") == at_rest(open_dream(8))
}

test "meeting the score and then telling what came back isn't praised, then or in the diary" {
  set_time_limit(3m)
  tab = open_week(25)
  tell_all(tab, ["king", "theater"])
  expect state_of(tab, "horse") == "horse, her guess"
  tab.click("No")
  tell_all(tab, ["gramophone", "ring", "staircase", "steering wheel", "examiner", "dove", "drum"])
  tell_all(tab, ["fairy lights", "fountain"])
  tab.click("See what you really dreamt")
  tab.click("Go back to sleep")

  tell_all(tab, ["fairy lights", "drum", "fountain", "dove", "library", "sheep", "steering wheel"])
  expect state_of(tab, "mouse") == "mouse, her guess"
  tab.click("No")
  tab.click("See what you really dreamt")
  verdict = "It’s hard to get further without something of hers."
  expect tally_shown(tab) == "2 saved, 10 lost, 6 hers" and tab.texts(css(".again p")) == [verdict]

  tab.click("Go back to sleep")
  tab.click("Diary")
  tab.click("Reread Week 25, Tuesday")
  expect tally_shown(tab) == "2 saved, 10 lost, 6 hers" and tab.texts(css(".again p")) == [verdict]
}

test "a double click on going back to sleep closes one morning, and says nothing in the next" {
  set_time_limit(2m)
  tab = open_week()
  tell_morning(tab, :monday)
  tab.double_click("Go back to sleep")
  expect is_tuesday_morning(tab)
}
