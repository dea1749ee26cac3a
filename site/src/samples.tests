// A small dream to work answers out by hand. Each fragment is shown with its spot and vividness.
//
//     lighthouse 0 ── fox 1 (3) ── moon 2 (4) ── piano 5 (7), the heart
//          └───────── owl 3 (1) ── candle 7 (2) ── boat 8 (6)
import ./conversation { Conversation }
import ./dream { Dream, Echo, Fragment }
import ./entry { Entry }
import ./motifs { Notion }
import ./sitting { Move, Sitting }
import ./spots { Link, Spot, spot_count }
import ./telling { Guess, Invention, Telling }
import ./week { Week, WeekNumber }

pub fn small_dream() -> Dream {
  var fragments = List<Fragment?>.filled(spot_count, none)
  fragments[0] = Fragment { content: :image(:lighthouse), vividness: 5 }
  fragments[1] = Fragment { content: :image(:fox), vividness: 3 }
  fragments[2] = Fragment { content: :image(:moon), vividness: 4 }
  fragments[5] = Fragment { content: :image(:piano), vividness: 7 }
  fragments[3] = Fragment { content: :image(:owl), vividness: 1 }
  fragments[7] = Fragment { content: :image(:candle), vividness: 2 }
  fragments[8] = Fragment { content: :image(:boat), vividness: 6 }
  pairs = [(0, 1), (2, 1), (2, 5), (0, 3), (3, 7), (7, 8)]
  links = pairs.map(((from, to)) => Link { from, to })
  Dream { number: 1, fragments, links, opening: 0, heart: 5 }
}

// The small dream, with something of hers from Monday at this spot.
pub fn small_dream_with(notion: Notion, spot: Spot) -> Dream {
  var fragments = small_dream().fragments
  displaced = fragments[spot] else panic("the small dream has a fragment there")
  fragments[spot] = Fragment { ..displaced, content: :echo(Echo { notion, since: :monday }) }
  Dream { ..small_dream(), fragments }
}

// The fox and the owl have been told, which was too slow for the candle.
pub fn telling_with_a_gap() -> Telling {
  var telling = Telling(small_dream())
  expect telling.tell(1) and telling.tell(3)
  telling
}

// A light bulb in place of the candle, which leads to the piano and to a roofer.
pub fn bulb_guess() -> Guess {
  paths: List<Link> = [Link { from: 7, to: 5 }, Link { from: 7, to: 4 }]
  Guess { gap: 7, notion: :bulb, paths, invention: Invention { spot: 4, notion: :roofer } }
}

// A move that a test can draw without knowing the dream. `pick` counts round what's in reach.
pub type Attempt = pick(choice: u8) | accept | refuse | shut_eyes

// A move that isn't possible is passed over.
pub fn play(edit conversation: Conversation, attempt: Attempt) {
  choices = conversation.choices()
  match attempt {
    :pick(choice) => if not choices.is_empty() {
      expect conversation.tell(choices[Int(choice) % choices.size])
    }
    :accept => conversation.accept()
    :refuse => conversation.refuse()
    :shut_eyes => _ = conversation.shut_eyes()
  }
}

// This goes round and round the choices, agrees with her at each odd one, and then compares.
pub fn told_to_the_end(dream: Dream, choices: [u8]) -> Sitting {
  var sitting = Sitting(dream)
  while not sitting.conversation.is_over() {
    choice = Int(choices[sitting.progress.moves.size % choices.size])
    spots = sitting.conversation.choices()
    if sitting.conversation.guess is none {
      sitting.make(:tell(spots[choice % spots.size]))
    } else {
      sitting.make(if choice % 2 == 1 { :accept } else { :refuse })
    }
  }

  sitting.compare()
  sitting
}

pub fn lived_week(number: WeekNumber, mornings: [[u8; 7]]) -> Week {
  var week = Week(number)
  for choices in mornings {
    expect week.close(told_to_the_end(week.todays_dream(), choices))
  }

  week
}

// `finish` tells the rest of a morning that hasn't been begun, and opens its comparison.
pub type Step = move(Move) | finish([u8; 3]) | compare | tell_again | close_morning

pub fn take_step(edit entry: Entry, step: Step) {
  match step {
    :move(move) => entry.make(move)
    :finish(choices) => {
      entry.tell_again()
      for move in told_to_the_end(
        entry.sitting.conversation.telling.dream, choices,
      ).progress.moves {
        entry.make(move)
      }

      entry.compare()
    }
    :compare => entry.compare()
    :tell_again => entry.tell_again()
    :close_morning => entry.close_morning()
  }
}

pub fn week_7_after(mornings: Int) -> Entry {
  var entry = Entry(:week(7))
  for _ in 0..mornings {
    take_step(edit entry, :finish([1, 2, 3]))
    entry.close_morning()
  }

  entry
}
