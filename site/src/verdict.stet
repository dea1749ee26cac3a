// The words of the final comparison.
import ./comparison { Detail, Fate, Tally, came_by_her_path, fate_of, tally }
import ./dream { Echo }
import ./telling { Telling }

pub fn headline(counted: Tally) -> Str {
  if counted.hers == 0 { return "Every word of it was yours." }
  if counted.hers > counted.saved { return "It’s really her dream now." }
  if counted.hers == counted.saved { return "You dreamt it between you." }
  if counted.hers <= 2 {
    "It was very nearly your dream."
  } else {
    "It’s a better story than it was."
  }
}

pub fn heart_text(telling: Telling) -> Text {
  heart = telling.dream.image_at(telling.dream.heart) else panic("a dream has a heart")
  match fate_of(telling, telling.dream.heart) {
    :saved => "You reached the {heart.label}, which was the heart of it."
    :replaced(by) => "The heart of it was the {heart.label}, but you’ll remember her {by.label()}."
    :lost => "The heart of it was the {heart.label}, and you never got there."
    :hers(_) => panic("nothing comes back in the heart's place")
  }
}

// `unaided` is the most that a search could save without her, which may not be the most possible.
pub fn challenge(telling: Telling, unaided: Int) -> Text {
  if met_score_then_told_echo(telling, unaided) {
    "It’s hard to get further without something of hers."
  } else {
    challenge_by_tally(tally(telling), unaided)
  }
}

fn challenge_by_tally(counted: Tally, unaided: Int) -> Text {
  if unaided > counted.saved or (unaided == counted.saved and counted.hers > 0) {
    return "There’s a way to save {unaided} without her help."
  }

  if counted.hers == 0 {
    "That’s hard to beat."
  } else {
    "It’s hard to save that many without her."
  }
}

// What came back can't be refused, so someone who has matched the score may still have to tell it.
fn met_score_then_told_echo(telling: Telling, unaided: Int) -> Bool {
  first_of_hers = telling.sentences.find_where(it => it.motif is :hers(_)) else return false
  first_of_hers >= unaided
    and telling.dream.echo_at(telling.sentences[first_of_hers].spot) is not none
}

pub fn credit_text(telling: Telling, detail: Detail) -> Text {
  match detail.credit {
    :dream if came_by_her_path(telling, detail.sentence) => "The dream’s, by a path of hers"
    :dream if telling.led_from(detail.sentence) is some(:hers(notion)) => {
      "The dream’s, by way of her {notion.label}"
    }
    :dream => "The dream’s"
    :her_guess(worry, lost) => "Hers, in place of the {lost.label}. It came from {worry.title}"
    :her_invention(worry) => "Hers, and never there at all. It came from {worry.title}"
    :her_echo(echo) => echo_text(echo)
  }
}

pub fn fate_text(fate: Fate) -> Text {
  match fate {
    :saved => "Saved"
    :replaced(by) => "Lost, and replaced by her {by.label()}"
    :lost => "Lost"
    :hers(echo) => echo_text(echo)
  }
}

fn echo_text(echo: Echo) -> Text {
  "Hers, from {echo.since.title}. It came from {echo.notion.worry.title}"
}
