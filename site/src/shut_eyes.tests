// Shutting your eyes, on the page.
import test_tabs { BrowserTab, css }
import ./readings { at_rest, her_words, state_of }
import ./visits {
  first_in_reach, fragment, live_through, open_dream, open_week, tell_all, tell_refusing,
  tell_the_rest, wandering,
}

with test_tabs

const button = "Shut your eyes"

fn dashes(tab: BrowserTab, labels: [Str]) -> List<Int> {
  labels.map(label => {
    state_of(tab, label).cut_text("vividness ").1?.cut(',').0.to_int() else panic("it's fading")
  })
}

// This starts at the opening of dream 6.
fn expect_it_to_work_after_the_orange(tab: BrowserTab) {
  labels = ["telephone", "bridge", "lighthouse", "fox", "bell", "library", "tortoise"]
  expect tab.is_disabled(button)
  tell_all(tab, ["orange"])
  expect dashes(tab, labels) == [1, 1, 1, 3, 6, 3, 7]
  said = tab.texts(css(".spoken"))
  tab.click(button)
  expect dashes(tab, labels) == [2, 2, 2, 4, 7, 3, 7] and tab.texts(css(".spoken")) == said
  expect tab.is_visible("10 sentences left") and her_words(tab) == "Take your time."
  expect tab.is_disabled(button)
}

test "it gives the dashes back once, however you come back, until the dream is told again" {
  set_time_limit(2m)
  (tab, watching) = (open_dream(6), open_dream(6))
  expect_it_to_work_after_the_orange(tab)
  left = at_rest(tab)
  tab.reload()
  for it in [tab, watching, open_dream(6)] { expect at_rest(it) == left and it.is_disabled(button) }

  while tab.count(css(".in-reach")) > 0 {
    tab.click(first_in_reach)
    expect tab.is_disabled(button)
  }

  tab.click("See what you really dreamt")
  expect not tab.has_text(css(".ending"), "your eyes")
  tab.click("Tell it again")
  expect_it_to_work_after_the_orange(tab)
}

fn at_her_traffic_light() -> BrowserTab {
  tab = open_dream(44)
  tell_all(tab, ["greenhouse", "pocket watch"])
  expect her_words(tab).contains("a traffic light")
  expect dashes(tab, ["piano", "king", "snowman"]) == [2, 3, 6]
  tab
}

test "a guess that's waiting stays just as it is" {
  tab = at_her_traffic_light()
  question = her_words(tab)
  tab.click(button)
  expect dashes(tab, ["piano", "king", "snowman"]) == [3, 4, 6]
  expect her_words(tab) == question and tab.is_visible("9 sentences left")
  tab.click("Yes, that’s it")
  expect state_of(tab, "traffic light") == "traffic light, told"
  expect tab.is_visible("8 sentences left")
}

test "saying no makes no difference, and she makes no new guess" {
  tab = at_her_traffic_light()
  tab.click("No")
  tab.click(button)
  expect dashes(tab, ["piano", "king", "snowman"]) == [3, 4, 6]
  expect her_words(tab) == "Take your time." and tab.count(css(".agree")) == 0
}

test "agreeing counts as a sentence" {
  tab = open_dream(226)
  labels = ["swan", "bridge", "waiting room", "magician"]
  tell_all(tab, ["bathtub", "orange", "examiner"])
  expect dashes(tab, labels) == [4, 2, 5, 4]
  tab.click(button)
  expect dashes(tab, labels) == [5, 3, 5, 4] and tab.is_visible("8 sentences left")
}

test "what came back in the night gets its dash too, and each morning has its own moment" {
  set_time_limit(3m)
  tab = open_week()
  labels = ["car horn", "waiting room", "owl"]
  live_through(tab, [:monday])
  tell_all(tab, ["snowman"])
  expect dashes(tab, labels) == [4, 4, 1]
  tab.click(button)
  expect dashes(tab, labels) == [5, 5, 2]
  tell_all(tab, ["greenhouse"])
  tab.reload()
  expect dashes(tab, ["owl"]) == [1] and tab.is_disabled(button)

  tell_the_rest(tab)
  tab.click("See what you really dreamt")
  tab.click("Go back to sleep")
  tab.reload()
  expect tab.is_visible("Wednesday") and tab.is_disabled(button)
  tell_all(tab, ["owl"])
  expect not tab.is_disabled(button)
}

test "what the latest sentence lost for good stays gone" {
  tab = open_dream()
  expect dashes(tab, ["gramophone", "sailor"]) == [1, 2]
  tell_all(tab, ["owl"])
  tab.click(button)
  expect tab.count(fragment("gramophone")) == 0 and dashes(tab, ["sailor"]) == [2]
}

test "it's disabled once the telling is over, even if it wasn't used" {
  tab = open_dream()
  tell_refusing(tab, wandering[..5])
  tell_all(tab, wandering[5..])
  expect not tab.is_disabled(button)
  tab.click("No")
  expect tab.is_visible("See what you really dreamt") and tab.is_disabled(button)
}

test "Tab reaches it, and pressing it leaves the keyboard in the dream" {
  tab = at_her_traffic_light()
  tab.press_in("No", "tab")
  expect tab.is_focused(button)
  tab.press(each("enter", "space"))
  expect dashes(tab, ["piano"]) == [3] and tab.is_focused(fragment("pocket watch"))
}
