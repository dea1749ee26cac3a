// The words of the final comparison.
import ./comparison { Detail, Fate, Tally, came_by_her_path, fate_of }
import ./telling { Telling }

pub fn headline(tally: Tally) -> Str {
  if tally.hers == 0 { return "Every word of it was yours." }
  if tally.hers > tally.saved { return "It’s really her dream now." }
  if tally.hers == tally.saved { return "You dreamt it between you." }
  if tally.hers <= 2 {
    "It was very nearly your dream."
  } else {
    "It’s a better story than it was."
  }
}

pub fn heart_text(telling: Telling) -> Text {
  heart = telling.dream.image_at(telling.dream.heart) else panic("a dream has a heart")
  match fate_of(telling, telling.dream.heart) {
    :saved => "You reached the {heart.label}, which was the heart of it."
    :replaced(by) => "The heart of it was the {heart.label}, but you’ll remember her {by.label()}."
    :lost => "The heart of it was the {heart.label}, and you never got there."
  }
}

pub fn credit_text(telling: Telling, detail: Detail) -> Text {
  match detail.credit {
    :dream if came_by_her_path(telling, detail.sentence) => "The dream’s, by a path of hers"
    :dream if telling.led_from(detail.sentence) is some(:hers(notion)) => {
      "The dream’s, by way of her {notion.label}"
    }
    :dream => "The dream’s"
    :her_guess(worry, lost) => "Hers, in place of the {lost.label}. It came from {worry.title}"
    :her_invention(worry) => "Hers, and never there at all. It came from {worry.title}"
  }
}

pub fn fate_text(fate: Fate) -> Text {
  match fate {
    :saved => "Saved"
    :replaced(by) => "Lost, and replaced by her {by.label()}"
    :lost => "Lost"
  }
}

test "the headline goes by how much of the telling was hers" {
  lines = [(8, 0), (8, 2), (8, 3), (6, 6), (5, 6)].map(((saved, hers)) => {
    headline(Tally { saved, hers, lost: 18 - saved })
  })

  expect lines == [
    "Every word of it was yours.",
    "It was very nearly your dream.",
    "It’s a better story than it was.",
    "You dreamt it between you.",
    "It’s really her dream now.",
  ]
}
