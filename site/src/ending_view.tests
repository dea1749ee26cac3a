import test_tabs { BrowserTab, css, wait }
import ./motifs { Image }
import ./pixels {
  color_at_spot, has_her_path_to_the_bridge, is_her_red, red_on_the_way_to_the_bridge,
}
import ./readings { diary_lines, her_words, tally_shown }
import ./spots { Spot }
import ./visits { first_in_reach, open_dream, tell_all, tell_with_her_help, wandering }

with test_tabs

test "the comparison credits every sentence, and accounts for every fragment" {
  tab = open_dream()
  tell_with_her_help(tab)
  expect tab.texts(css("h2")) == ["It was very nearly your dream."]
  expect tab.is_visible("You reached the bridge, which was the heart of it.")
  expect tally_shown(tab) == "9 saved, 9 lost, 2 hers"
  expect tab.texts(css(".told small")) == [
    "The dream’s",
    "The dream’s",
    "The dream’s",
    "The dream’s",
    "Hers, in place of the gramophone. It came from her driving test",
    "The dream’s, by a path of hers",
    "Hers, and never there at all. It came from her driving test",
    "The dream’s",
    "The dream’s",
    "The dream’s, by a path of hers",
    "The dream’s, by way of her car horn",
  ]
  expect tab.texts(css(".told li.hers p")).map(text => text.contains("a car horn")) == [true, false]
  expect tab.count(css(".had li.saved")) == 9 and tab.count(css(".had li.lost")) == 9
  expect tab.texts(css(".had li", showing: "a gramophone"))
    .join("")
    .ends_with("Lost, and replaced by her car horn")
}

test "the dream you had marks just the fragments that you told as saved" {
  tab = open_dream()
  tell_with_her_help(tab)
  saved = [
    Image.orange,
    :owl,
    :elephant,
    :tortoise,
    :bridge,
    :greenhouse,
    :lighthouse,
    :snowman,
    :candle,
  ]
  lost = [Image.bat, :sailor, :door, :telephone, :balloon, :theater, :wool, :island]
  for image in saved {
    expect tab.texts(css(".had li.saved", showing: " {image.phrase},")).join("").ends_with("Saved")
  }

  for image in lost {
    expect tab.texts(css(".had li.lost", showing: " {image.phrase},")).join("").ends_with("Lost")
  }
}

fn shade(tab: BrowserTab, canvas: Str, spot: Spot) -> Str {
  color = color_at_spot(tab, canvas, spot)
  if is_her_red(color) { return "red" }
  if color.r < 150 { "dark" } else if color.g >= 190 { "paper" } else { "something else" }
}

test "the pictures mark what was saved, and then reveal what was hers" {
  set_time_limit(2m)
  tab = open_dream()
  tell_with_her_help(tab)

  // These are the owl, the bat, the gramophone that became a car horn, and the waiting room.
  spots: List<Spot> = [8, 1, 18, 19]
  wait(500ms)
  expect spots.map(spot => shade(tab, ".told canvas", spot)) == ["paper", "dark", "paper", "paper"]
  expect not has_her_path_to_the_bridge(tab, ".told canvas")
  wait(2s)
  expect spots.map(spot => shade(tab, ".told canvas", spot)) == ["paper", "dark", "red", "red"]
  expect has_her_path_to_the_bridge(tab, ".told canvas")
  expect spots.map(spot => shade(tab, ".had canvas", spot)) == ["paper", "dark", "dark", "dark"]
  expect red_on_the_way_to_the_bridge(tab, ".had canvas") < 80
}

test "someone who wanders off and refuses her help ends with nothing of hers, and no heart" {
  tab = open_dream()
  tell_all(tab, wandering)
  tab.double_click("No")
  expect tab.is_visible("And that’s all there is? It’s funny how they go.")
  expect tab.is_focused("See what you really dreamt")
  tab.press("enter")
  expect tab.texts(css("h2")) == ["Every word of it was yours."]
  expect tab.is_visible("The heart of it was the bridge, and you never got there.")
}

test "the same dream can be told again from the start" {
  tab = open_dream()
  tell_with_her_help(tab)
  expect tab.is_visible("There’s a way to save 10 without her help.")
  tab.click("Tell it again")
  expect tab.is_visible("11 sentences left") and tab.count(css(".fragment")) == 18
  tell_with_her_help(tab)
  expect tally_shown(tab) == "9 saved, 9 lost, 2 hers"
}

test "the link can be copied, and going back to sleep brings another dream" {
  tab = open_dream()
  tell_with_her_help(tab)
  tab.click("Copy a link to it")
  expect (tab.copied() else "").ends_with("/?dream=7")
  expect tab.is_visible("Copied. Whoever opens the link wakes from the same dream.")
  tab.click("Go back to sleep")
  expect tab.is_visible("11 sentences left") and tab.address() != "/?dream=7"
}

test "the challenge can be met on the page" {
  tab = open_dream()
  tell_all(tab, ["bat", "sailor", "bright door", "lighthouse", "elephant", "telephone"])
  tell_all(tab, ["greenhouse", "candle", "owl"])
  tab.click("No")
  tab.click("See what you really dreamt")
  expect tally_shown(tab) == "10 saved, 8 lost, 0 hers"
  expect tab.is_visible("That’s hard to beat.")
}

fn is_steaming(tab: BrowserTab) -> Bool {
  wait(500ms)
  List
    .filled_by(20, i => tab.color_at(css(".coffee canvas"), 40.0 + 3.0 * F64(i), 50.0))
    .any(color => color.a > 0)
}

test "agreeing with everything goes on until the coffee is cold" {
  tab = open_dream()
  expect is_steaming(tab)
  for _ in 0..11 {
    expect not tab.is_visible("Stone cold")
    tab.click(if tab.count(css(".agree")) > 0 { css(".agree") } else { first_in_reach })
  }

  expect not is_steaming(tab)
  expect tab.is_visible("Stone cold") and tab.count(css(".in-reach, .agree")) == 0
  tab.click("See what you really dreamt")
  expect tab.count(css(".told li")) == 12
  expect tab.texts(css(".tally .hers")) == ["{tab.count(css(".told li.hers"))} hers"]
}

test "with four details of hers, it's a better story than it was" {
  set_time_limit(2m)
  tab = open_dream()
  tell_all(tab, ["owl", "bat", "sailor", "greenhouse", "bright door", "car horn", "duck"])
  expect her_words(tab) == "The duck! How odd, I was just thinking about that."
  tell_all(tab, ["lighthouse", "elephant", "traffic light"])
  expect tab.texts(css(".coffee figcaption")) == ["1 sentence left"]
  tab.click("Diary")
  expect diary_lines(tab) == ["Dream 7: 1 sentence left"]
  tab.click("Close the diary")
  tell_all(tab, ["waiting room"])
  expect her_words(tab) == "What a dream! And now your coffee’s gone cold."
  tab.click("See what you really dreamt")
  expect tab.texts(css("h2")) == ["It’s a better story than it was."]
  expect tally_shown(tab) == "8 saved, 10 lost, 4 hers"
}
