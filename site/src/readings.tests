// What the page tests share for reading the page's words.
import test_tabs { BrowserTab, css, role }
import ./visits { fragment }

pub const unread = "Some of this week couldn’t be read, so this morning starts afresh."
pub const unkept = "Your latest moves couldn’t be kept. A reload will lose them."

// What a screen reader is alerted to.
pub fn notice(tab: BrowserTab) -> Text { tab.texts(role(:alert)).join("") }

pub fn state_of(tab: BrowserTab, label: Str) -> Text {
  tab.attribute(fragment(label), "aria-label") else panic("a fragment has a label")
}

// What she asks in dream 7, after the owl, the elephant and the tortoise.
pub const asking_about_the_horn = "And after the tortoise, something loud? Was it a car horn?"

pub fn her_words(tab: BrowserTab) -> Text { tab.texts(css(".bubble p")).join("") }

pub fn hint_now(tab: BrowserTab) -> Text { tab.texts(css(".hint")).join("") }

pub fn hint_at(tab: BrowserTab, label: Str) -> Text {
  tab.hover(fragment(label))
  hint_now(tab)
}

pub fn day_shown(tab: BrowserTab) -> Text { tab.texts(css(".day")).join("") }

pub fn tally_shown(tab: BrowserTab) -> Text { tab.texts(css(".ending .tally li")).join(", ") }

pub const empty_diary = "Your diary is empty. Tell a dream or start a week, and it will be here."

pub fn diary_lines(tab: BrowserTab) -> List<Text> {
  tab.texts(css(".diary .title, .diary .progress")).chunks(2).map(line => line.join(": "))
}

// All that the page shows, apart from its address, with the pointer away from the dream.
pub fn at_rest(tab: BrowserTab) -> Text {
  tab.hover(css("h1"))
  tab.screen().lines()[1..].join("\n")
}

// Whether week 7 is as it opens once Monday has been told in the usual way.
pub fn is_tuesday_morning(tab: BrowserTab) -> Bool {
  day_shown(tab) == "Tuesday"
    and tab.is_visible("11 sentences left")
    and state_of(tab, "car horn").starts_with("car horn, vividness 5")
}

// Whether all of each match is inside the window, as it's scrolled now.
pub fn is_in_sight(tab: BrowserTab, target: Str, width: Int, height: Int) -> Bool {
  boxes = tab.bounding_boxes(target)
  not boxes.is_empty() and boxes.all(box => {
    box.x >= 0.0
      and box.x + box.width <= F64(width)
      and box.y >= 0.0
      and box.y + box.height <= F64(height)
  })
}
