// What fits on the screen, and what's in sight without scrolling. It's tightest on a phone, so most
// of these are about one, and some go on to wider windows.
import random
import test_tabs { BrowserTab, css, wait }
import ./dream { weave }
import ./kept_samples { with_closed }
import ./pixels { is_name_whole, ring }
import ./readings { day_shown, her_words, hint_at, hint_now, is_in_sight, notice }
import ./samples { told_to_the_end }
import ./sitting { Move, Progress, resume }
import ./spots { Spot, routes_from }
import ./visits {
  fragment, open_dream, open_phone, open_week, tell_all, tell_morning, tell_with_her_help,
  usual_telling,
}

with test_tabs

// A step scrolls to its target if it must, so this asks for the top bar too.
fn shows(tab: BrowserTab, size: (Int, Int), targets: [Text]) -> Bool {
  (targets + [css("h1")]).all(target => is_in_sight(tab, target, size.0, size.1))
}

test "upright, a preview after the heart's long sentence is in sight, and so is its fragment" {
  set_time_limit(2m)
  size = each((360, 780), (375, 553), (390, 844))
  tab = open_phone(size, number: 15)
  tell_all(tab, ["owl", "pocket watch", "bridge", "elephant", "steering wheel", "staircase"])
  tab.hover(css("h1"))
  tab.tap(fragment("comet"))
  expect tab.texts(css(".hint")) == ["Tap again to say it. This refreshes nothing."]
  expect shows(tab, size, [css(".hint"), fragment("comet")])
  expect not tab.bounding_box(css(".hint")).overlaps(tab.bounding_box(css(".web")))
  wait(2s)

  // This is the pocket watch.
  expect is_name_whole(tab, 1)
}

test "on its side, a preview is in sight, and then the web, her question and every answer" {
  set_time_limit(2m)
  size = each((667, 375), (844, 390))
  tab = open_phone(size)
  tab.tap(fragment("owl"))
  expect tab.has_text(css(".hint"), "You’d lose the gramophone, the ball of wool and the island.")
  expect shows(tab, size, [css(".hint"), fragment("owl")])
  tell_all(tab, ["owl", "elephant", "tortoise"])
  expect tab.has_text(css(".bubble"), "Was it a car horn?")
  expect shows(tab, size, [css(".web"), css(".bubble"), "Yes, that’s it", "No", "Shut your eyes"])
}

// A dream's number, the moves so far, and the spot to tap.
type Moment = (Int, List<Move>, Spot)

const longest: List<Moment> = [
  // After her fountain come the longest that 3,000 dreams had of what she says and a preview
  // together: at the heart, at another guess, and with no guess.
  (1, [:tell(0), :tell(7), :tell(1), :tell(10)], 14),
  (763, [:tell(8), :tell(4), :tell(12), :tell(16), :accept, :tell(22)], 19),
  (1291, [:tell(6), :tell(1), :tell(5)], 8),
  (445, [], 5),
  // Of 20,000 dreams told at random, these had the longest previews: with no guess, of agreeing,
  // and under her line for the heart and a guess. The last has the most that she says.
  (1563, [:tell(1)], 5),
  (19_878, [:tell(3), :tell(0), :tell(7)], 11),
  (2633, [:tell(2), :tell(0), :accept, :tell(10)], 14),
  (11_744, [:tell(1), :tell(4), :tell(8), :tell(11), :accept, :tell(9), :tell(17)], 12),
]

fn drawn_moment(edit rng: random.Rng) -> Moment {
  dream = weave(rng.below(99_999))
  all = told_to_the_end(dream, List.filled_by(7, _ => u8(rng.below(256)))).progress.moves
  moves = all[..rng.below(all.size)]
  conversation = resume(dream, Progress { moves, is_comparing: false }).conversation
  (dream.number, moves, conversation.guess?.gap else conversation.choices()[0])
}

// The least of each way up, some common ones, and both sides of each of app.css's limits.
const phone_sizes: List<(Int, Int)> = [
  (360, 553), (375, 553), (360, 640), (360, 780), (390, 844),
  (667, 375), (832, 375), (833, 375), (844, 390), (667, 544), (667, 545),
]

fn target_of(move: Move) -> Text {
  match move {
    :tell(spot) => css("#spot-{spot}")
    :accept => "Yes, that’s it"
    :refuse => "No"
    :shut_eyes => "Shut your eyes"
  }
}

test "on any phone the whole game is in sight with a preview, and nothing covers anything" {
  set_time_limit(5m)

  // Each of the longest is tried, and then six that are drawn, with the seeds 4 to 9.
  case = each(0..14)
  var rng = random.new(case - 4)
  (number, moves, spot) = longest.get(case) else drawn_moment(edit rng)
  tab = open_phone((360, 640), number: number)
  web = tab.bounding_box(css(".web"))
  for move in moves { tab.click(target_of(move)) }
  tab.hover(css("h1"))
  tab.tap(css("#spot-{spot}"))
  expect hint_now(tab).starts_with("Tap again") and tab.bounding_box(css(".web")) == web
  expect number != 1 or her_words(tab).contains("fountain")

  upright = List.filled_by(4, _ => (rng.between(360, 440), rng.between(553, 960)))
  sideways = List.filled_by(4, _ => (rng.between(667, 960), rng.between(375, 440)))
  for size in phone_sizes + upright + sideways {
    tab.resize(size.0, size.1)
    expect_the_whole_game_in_sight(tab, size)
  }
}

fn expect_the_whole_game_in_sight(tab: BrowserTab, size: (Int, Int)) {
  parts = [".web", ".bubble", ".hint", ".shut-eyes", ".coffee figcaption"].map(it => css(it))
  expect shows(tab, size, parts)

  // layout.tests finds room for the names in any web that's this large.
  boxes = parts.map(part => tab.bounding_box(part))
  (web, preview, button) = (boxes[0], boxes[2], boxes[3])
  expect web.width >= 345.0 and web.height >= 270.0
  var covered = tab.bounding_boxes(css(".fragment"))
  for box in boxes[1..] {
    expect not covered.any(other => other.overlaps(box))
    covered.push(box)
  }

  expect not preview.overlaps(web) and not preview.overlaps(tab.bounding_box(css(".coffee")))

  // On the table, the button can't be taken for her words.
  expect button.y >= tab.bounding_box(css(".teller")).y
    and not button.overlaps(tab.bounding_box(css(".listener canvas")))
}

test "a whole telling fits a small phone, and the web holds still while she talks" {
  tab = open_dream()
  tab.resize(340, 700)
  web = tab.bounding_box(css(".web"))
  tell_all(tab, ["owl", "elephant", "tortoise"])
  expect tab.bounding_box(css(".web")).height == web.height
  expect not tab.overflows_horizontally(css("html"))
  tab.reload()
  tell_with_her_help(tab)
  expect not tab.overflows_horizontally(css("html"))
}

test "the finished week fits a small phone, and can be started over there" {
  tab = open_week(kept: with_closed(5))
  tab.resize(320, 640)
  expect tab.is_visible("That was week 7.") and not tab.overflows_horizontally(css("html"))
  tab.click("Start the week over")
  expect day_shown(tab) == "Monday"
}

test "the top bar fits on one line, at any width" {
  tab = open_dream()
  for width in [320, 360, 641, 700, 769, 833, 1280] {
    tab.resize(width, 640)
    expect not tab.overflows_horizontally(css("html")) and tab.bounding_box(css("h1")).height < 40.0
  }
}

test "each message is in sight, even after scrolling, and covers and moves nothing" {
  set_time_limit(3m)
  tab = open_week(kept: each("nonsense", with_closed(4)))
  if notice(tab) == "" {
    tab.set_storage_full(true)
    if each(false, true) { tell_morning(tab, :friday) } else { tell_all(tab, ["snowman"]) }
  }

  calm = open_dream()
  for (width, height) in [(360, 553), (390, 844), (667, 375), (844, 390), (769, 900), (1280, 600)] {
    tab.resize(width, height)
    calm.resize(width, height)
    tab.scroll_by(css(".notice"), 0.0, -5000.0)
    box = tab.bounding_box(css(".notice"))
    expect is_in_sight(tab, css(".notice"), width, height)
    expect not tab.bounding_boxes(css("button, main")).any(other => other.overlaps(box))
    expect tab.bounding_box(css(".page > header")) == calm.bounding_box(css(".page > header"))
    tab.scroll_by(css(".notice"), 0.0, 5000.0)
    expect tab.bounding_box(css(".notice")) == box
  }
}

// The greenhouse is at 1, the snowman at 4 and the telephone at 12.
test "on a phone, names read whole, and their neighbors' dashes can be counted" {
  set_time_limit(2m)
  tab = open_dream(21)
  tab.resize(360, 640)
  wait(2s)
  expect is_name_whole(tab, 1) and is_name_whole(tab, 12)

  // Here a dash is under two pixels wide, so it may fill only half of the one that's read.
  expect ring(tab, 4, least_green: 80) == "###...."
}

test "on a phone, the heart's long sentence isn't hidden behind her" {
  tab = open_dream(1464)
  tab.resize(360, 740)
  tell_all(tab, ["tortoise", "lighthouse", "bright door", "moon", "island"])
  expect hint_at(tab, "tortoise").starts_with("You said")
  expect tab.has_text(css(".spoken"), "it was the first day of summer.")
  expect not tab.bounding_box(css(".spoken")).overlaps(tab.bounding_box(css(".listener canvas")))
  expect not tab.bounding_box(css(".hint")).overlaps(tab.bounding_box(css(".worries")))
}

// Dream 1464 has one of the longest sentences, and 1563 has one of the longest previews.
test "whatever is said stays on the table, clear of all else, and the web holds still" {
  set_time_limit(2m)
  dream = weave(each(1464, 1563))
  tab = open_dream(dream.number)
  tab.resize(each(320, 390, 833), 700)
  web = tab.bounding_box(css(".web"))
  for spot in routes_from(dream.links, dream.opening)[dream.heart][1..] {
    tab.hover(css("#spot-{spot}"))
    expect is_readable(tab)
    tab.click(css("#spot-{spot}"))
    tab.hover(css("#spot-{dream.opening}"))
    expect is_readable(tab) and tab.bounding_box(css(".web")).height == web.height
  }
}

// Of 1,500 dreams told at random, this had the longest sentence and preview together.
test "a long preview of agreeing stays on the table too" {
  set_time_limit(2m)
  tab = open_dream(211)
  for spot in [2, 9, 12] { tab.click(css("#spot-{spot}")) }
  for width in [320, 390, 833, 900, 1000, 1100, 1280] {
    tab.resize(width, 700)
    tab.hover(css("h1"))
    web = tab.bounding_box(css(".web"))
    tab.hover("Yes, that’s it")
    expect hint_now(tab).starts_with("Agreeing") and is_readable(tab)
    tab.hover(css("h1"))
    tab.tap(css(".fragment[aria-label*='her guess']"))
    expect hint_now(tab).starts_with("Tap again") and is_readable(tab)
    expect tab.bounding_box(css(".web")).height == web.height
    tab.tap(css("#spot-2"))
  }
}

fn is_readable(tab: BrowserTab) -> Bool {
  (words, table) = (tab.bounding_box(css(".words")), tab.bounding_box(css(".teller")))
  others = tab.bounding_boxes(css(".web, .bubble, .listener canvas, .worries, .coffee, .shut-eyes"))
  words.y + words.height <= table.y + table.height and not others.any(box => box.overlaps(words))
}

test "the day is on the screen, and clear of what's said and dreamt" {
  set_time_limit(2m)
  tab = open_week()
  for (width, height) in [(320, 700), (360, 640), (390, 800), (833, 700), (1280, 800)] {
    tab.resize(width, height)
    day = tab.bounding_box(css(".day"))
    expect day.y + day.height <= F64(height)
    expect not tab.bounding_boxes(css(".words, .worries, .fragment")).any(box => box.overlaps(day))
  }
}

test "on a small phone Shut your eyes is on the screen, takes one tap, and clears a preview" {
  tab = open_phone((360, 640))
  for label in ["owl", "owl", "elephant"] { tab.tap(fragment(label)) }
  box = tab.bounding_box("Shut your eyes")
  expect box.y + box.height <= 640.0 and tab.has_text(css(".hint"), "Tap again")
  tab.tap("Shut your eyes")
  expect her_words(tab) == "Take your time." and not tab.has_text(css(".hint"), "Tap again")
}

test "Shut your eyes covers no fragment and nothing that's said, at any size" {
  set_time_limit(2m)
  tab = open_week()
  tell_all(tab, ["owl", "elephant", "tortoise"])
  sizes = [(320, 640), (360, 640), (390, 800), (640, 360), (832, 700), (833, 560), (1280, 800)]
  for (width, height) in sizes {
    tab.resize(width, height)
    others = tab.bounding_boxes(css(".fragment, .bubble, .words, .coffee, .day"))
    box = tab.bounding_box("Shut your eyes")
    expect not others.any(other => other.overlaps(box))
    expect not tab.overflows_horizontally(css("html"))
  }
}

test "on a phone, her line for the heart and a guess together cover no fragment" {
  set_time_limit(2m)
  tab = open_dream(763)
  for spot in [8, 4, 12, 16, 15, 22] { tab.click(css("#spot-{spot}")) }
  expect tab.has_text(css(".bubble"), "like that. And after the elephant")
  for (width, height) in [(320, 640), (360, 640), (390, 800)] {
    tab.resize(width, height)
    bubble = tab.bounding_box(css(".bubble"))
    expect not tab.bounding_boxes(css(".fragment")).any(box => box.overlaps(bubble))
  }
}

test "on a phone, the tail of a one-line bubble is on its side, and not at its corner" {
  tab = open_dream()
  tab.resize(390, 800)
  tell_all(tab, ["owl"])
  expect her_words(tab) == "Of course, the owl. Go on."
  (bubble, tail) = (tab.bounding_box(css(".bubble")), tab.bounding_box(css(".tail")))
  expect bubble.y < tail.y and tail.y + tail.height < bubble.y + bubble.height
}

// She says one line after the owl, asks a question after the tortoise, and says more at the end.
test "the tail joins the bubble's edge and points toward her, however much she says" {
  set_time_limit(2m)
  tab = open_dream()
  tab.resize(each(320, 390, 832, 833, 1280), 800)
  for label in usual_telling[..7] {
    expect_tail_to_lead_to_her(tab)
    tell_all(tab, [label])
  }

  tell_all(tab, usual_telling[7..])
  tab.click("No")
  expect_tail_to_lead_to_her(tab)
}

// The tail is a square on its corner, so it meets the edge along the whole of a diagonal.
fn expect_tail_to_lead_to_her(tab: BrowserTab) {
  (bubble, tail) = (tab.bounding_box(css(".bubble")), tab.bounding_box(css(".tail")))
  her = tab.bounding_box(css(".listener canvas"))
  (x, y) = (tail.x + tail.width / 2.0, tail.y + tail.height / 2.0)
  is_below = her.y >= bubble.y + bubble.height
  if is_below {
    expect (y - bubble.y - bubble.height).abs() <= 1.0 and her.x < x < her.x + her.width
  } else {
    expect (x - bubble.x - bubble.width).abs() <= 1.0 and her.y < y < her.y + her.height
  }

  // Pointing fails where a rounded corner has taken the edge away from an end of that diagonal.
  for along in [-tail.width / 2.0, tail.width / 2.0] {
    if is_below {
      tab.point_at(css(".bubble"), x + along - bubble.x, bubble.height - 1.0)
    } else {
      tab.point_at(css(".bubble"), bubble.width - 1.0, y + along - bubble.y)
    }
  }
}
