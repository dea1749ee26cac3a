// What fits on the screen, and what's in sight without scrolling. It's tightest on a phone, so most
// of these are about one, and some go on to wider windows.
import random
import test_tabs { BrowserTab, css, wait }
import ./dream { weave }
import ./pixels { is_name_whole }
import ./readings { her_words, hint_now, is_in_sight }
import ./samples { told_to_the_end }
import ./sitting { Move, Progress, resume }
import ./spots { Spot }
import ./visits { fragment, open_phone, tell_all }

with test_tabs

// A step scrolls to its target if it must, so this asks for the top bar too.
fn shows(tab: BrowserTab, size: (Int, Int), targets: [Text]) -> Bool {
  (targets + [css("h1")]).all(target => is_in_sight(tab, target, size.0, size.1))
}

test "upright, a preview after the heart's long sentence is in sight, and so is its fragment" {
  set_time_limit(2m)
  size = each((360, 780), (375, 553), (390, 844))
  tab = open_phone(size, number: 15)
  tell_all(tab, ["owl", "pocket watch", "bridge", "elephant", "steering wheel", "staircase"])
  tab.hover(css("h1"))
  tab.tap(fragment("comet"))
  expect tab.texts(css(".hint")) == ["Tap again to say it. This refreshes nothing."]
  expect shows(tab, size, [css(".hint"), fragment("comet")])
  expect not tab.bounding_box(css(".hint")).overlaps(tab.bounding_box(css(".web")))
  wait(2s)

  // This is the pocket watch.
  expect is_name_whole(tab, 1)
}

test "on its side, a preview is in sight, and then the web, her question and every answer" {
  set_time_limit(2m)
  size = each((667, 375), (844, 390))
  tab = open_phone(size)
  tab.tap(fragment("owl"))
  expect tab.has_text(css(".hint"), "You’d lose the gramophone, the ball of wool and the island.")
  expect shows(tab, size, [css(".hint"), fragment("owl")])
  tell_all(tab, ["owl", "elephant", "tortoise"])
  expect tab.has_text(css(".bubble"), "Was it a car horn?")
  expect shows(tab, size, [css(".web"), css(".bubble"), "Yes, that’s it", "No", "Shut your eyes"])
}

// A dream's number, the moves so far, and the spot to tap.
type Moment = (Int, List<Move>, Spot)

const longest: List<Moment> = [
  // After her fountain come the longest that 3,000 dreams had of what she says and a preview
  // together: at the heart, at another guess, and with no guess.
  (1, [:tell(0), :tell(7), :tell(1), :tell(10)], 14),
  (763, [:tell(8), :tell(4), :tell(12), :tell(16), :accept, :tell(22)], 19),
  (1291, [:tell(6), :tell(1), :tell(5)], 8),
  (445, [], 5),
  // Of 20,000 dreams told at random, these had the longest previews: with no guess, of agreeing,
  // and under her line for the heart and a guess. The last has the most that she says.
  (1563, [:tell(1)], 5),
  (19_878, [:tell(3), :tell(0), :tell(7)], 11),
  (2633, [:tell(2), :tell(0), :accept, :tell(10)], 14),
  (11_744, [:tell(1), :tell(4), :tell(8), :tell(11), :accept, :tell(9), :tell(17)], 12),
]

fn drawn_moment(edit rng: random.Rng) -> Moment {
  dream = weave(rng.below(99_999))
  all = told_to_the_end(dream, List.filled_by(7, _ => u8(rng.below(256)))).progress.moves
  moves = all[..rng.below(all.size)]
  conversation = resume(dream, Progress { moves, is_comparing: false }).conversation
  (dream.number, moves, conversation.guess?.gap else conversation.choices()[0])
}

// The least of each way up, some common ones, and both sides of each of style.css's limits.
const sizes: List<(Int, Int)> = [
  (360, 553), (375, 553), (360, 640), (360, 780), (390, 844),
  (667, 375), (832, 375), (833, 375), (844, 390), (667, 544), (667, 545),
]

fn target_of(move: Move) -> Text {
  match move {
    :tell(spot) => css("#spot-{spot}")
    :accept => "Yes, that’s it"
    :refuse => "No"
    :shut_eyes => "Shut your eyes"
  }
}

test "on any phone the whole game is in sight with a preview, and nothing covers anything" {
  set_time_limit(5m)

  // Each of the longest is tried, and then six that are drawn, with the seeds 4 to 9.
  case = each(0..14)
  var rng = random.new(case - 4)
  (number, moves, spot) = longest.get(case) else drawn_moment(edit rng)
  tab = open_phone((360, 640), number: number)
  web = tab.bounding_box(css(".web"))
  for move in moves { tab.click(target_of(move)) }
  tab.hover(css("h1"))
  tab.tap(css("#spot-{spot}"))
  expect hint_now(tab).starts_with("Tap again") and tab.bounding_box(css(".web")) == web
  expect number != 1 or her_words(tab).contains("fountain")

  upright = List.filled_by(4, _ => (rng.between(360, 440), rng.between(553, 960)))
  sideways = List.filled_by(4, _ => (rng.between(667, 960), rng.between(375, 440)))
  for size in sizes + upright + sideways {
    tab.resize(size.0, size.1)
    expect_the_whole_game_in_sight(tab, size)
  }
}

fn expect_the_whole_game_in_sight(tab: BrowserTab, size: (Int, Int)) {
  parts = [".web", ".bubble", ".hint", ".shut-eyes", ".coffee figcaption"].map(it => css(it))
  expect shows(tab, size, parts)

  // layout.tests finds room for the names in any web that's this large.
  boxes = parts.map(part => tab.bounding_box(part))
  (web, preview, button) = (boxes[0], boxes[2], boxes[3])
  expect web.width >= 345.0 and web.height >= 270.0
  var covered = tab.bounding_boxes(css(".fragment"))
  for box in boxes[1..] {
    expect not covered.any(other => other.overlaps(box))
    covered.push(box)
  }

  expect not preview.overlaps(web) and not preview.overlaps(tab.bounding_box(css(".coffee")))

  // On the table, the button can't be taken for her words.
  expect button.y >= tab.bounding_box(css(".teller")).y
    and not button.overlaps(tab.bounding_box(css(".listener canvas")))
}
