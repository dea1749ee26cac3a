// What's in sight on a phone, upright and on its side, without scrolling.
import json
import random
import test_tabs { BrowserTab, css, wait }
import ./dream { weave }
import ./pixels { is_name_whole }
import ./readings { is_in_sight }
import ./samples { told_to_the_end }
import ./sitting { Move, Progress, resume }
import ./spots { Spot }
import ./visits { fragment, open_phone, tell_all }

with test_tabs

// A step scrolls to its target if it must, so this asks for the top bar too.
fn shows(tab: BrowserTab, size: (Int, Int), targets: [Text]) -> Bool {
  (targets + [css("h1")]).all(target => is_in_sight(tab, target, size.0, size.1))
}

test "upright, a preview after the heart's long sentence is in sight, and so is its fragment" {
  set_time_limit(2m)
  size = each((360, 780), (375, 553), (390, 844))
  tab = open_phone(size, number: 15)
  tell_all(tab, ["owl", "pocket watch", "bridge", "elephant", "steering wheel", "staircase"])
  tab.hover(css("h1"))
  tab.tap(fragment("comet"))
  expect tab.texts(css(".hint")) == ["Tap again to say it. This refreshes nothing."]
  expect shows(tab, size, [css(".hint"), fragment("comet")])
  expect not tab.bounding_box(css(".hint")).overlaps(tab.bounding_box(css(".web")))
  wait(2s)

  // This is the pocket watch.
  expect is_name_whole(tab, 1)
}

test "on its side, a preview is in sight, and then the web, her question and every answer" {
  set_time_limit(2m)
  size = each((667, 375), (844, 390))
  tab = open_phone(size)
  tab.tap(fragment("owl"))
  expect tab.has_text(css(".hint"), "You’d lose the gramophone, the ball of wool and the island.")
  expect shows(tab, size, [css(".hint"), fragment("owl")])
  tell_all(tab, ["owl", "elephant", "tortoise"])
  expect tab.has_text(css(".bubble"), "Was it a car horn?")
  expect shows(tab, size, [css(".web"), css(".bubble"), "Yes, that’s it", "No", "Shut your eyes"])
}

// A dream's number, the moves so far, and the spot to tap.
type Moment = (Int, List<Move>, Spot)

// Of 20,000 dreams told at random, these had the longest previews: with no guess, of agreeing, and
// under her line for the heart and a guess. The last has the most that she says.
const longest: List<Moment> = [
  (1563, [:tell(1)], 5),
  (19_878, [:tell(3), :tell(0), :tell(7)], 11),
  (2633, [:tell(2), :tell(0), :accept, :tell(10)], 14),
  (11_744, [:tell(1), :tell(4), :tell(8), :tell(11), :accept, :tell(9), :tell(17)], 12),
]

fn drawn_moment(edit rng: random.Rng) -> Moment {
  dream = weave(rng.below(99_999))
  all = told_to_the_end(dream, List.filled_by(7, _ => u8(rng.below(256)))).progress.moves
  moves = all[..rng.below(all.size)]
  conversation = resume(dream, Progress { moves, is_comparing: false }).conversation
  (dream.number, moves, conversation.guess?.gap else conversation.choices()[0])
}

// The least of each way up, some common ones, and both sides of each of style.css's limits.
const sizes: List<(Int, Int)> = [
  (360, 553), (375, 553), (360, 640), (360, 780), (390, 844),
  (667, 375), (832, 375), (833, 375), (844, 390), (667, 544), (667, 545),
]

test "on any phone the whole game is in sight with a preview, and nothing covers anything" {
  set_time_limit(3m)
  case = each(0..10)
  var rng = random.new(case)
  (number, moves, spot) = longest.get(case) else drawn_moment(edit rng)
  kept = json.encode(Progress { moves, is_comparing: false })
  tab = open_phone((390, 844), number: number, kept: kept)
  tab.tap(css("#spot-{spot}"))
  expect tab.has_text(css(".hint"), "Tap again")

  upright = List.filled_by(4, _ => (rng.between(360, 440), rng.between(553, 960)))
  sideways = List.filled_by(4, _ => (rng.between(667, 960), rng.between(375, 440)))
  for (width, height) in sizes + upright + sideways {
    tab.resize(width, height)
    parts = [".web", ".bubble", ".hint", ".shut-eyes", ".coffee figcaption"].map(it => css(it))
    expect shows(tab, (width, height), parts)

    // layout.tests finds room for the names in any web that's this large.
    boxes = parts.map(part => tab.bounding_box(part))
    expect boxes[0].width >= 345.0 and boxes[0].height >= 270.0
    var covered = tab.bounding_boxes(css(".fragment"))
    for box in boxes[1..] {
      expect not covered.any(other => other.overlaps(box))
      covered.push(box)
    }

    // On the table, the button can't be taken for her words.
    expect boxes[3].y >= tab.bounding_box(css(".teller")).y
      and not boxes[3].overlaps(tab.bounding_box(css(".listener canvas")))
  }
}
