import ./comparison { details }
import ./dream { Dream }
import ./samples { bulb_guess, small_dream, small_dream_with, telling_with_a_gap }
import ./telling { Guess, Invention }

test "the headline goes by how much of the telling was hers" {
  lines = [(8, 0), (8, 2), (8, 3), (6, 6), (5, 6)].map(((saved, hers)) => {
    headline(Tally { saved, hers, lost: 18 - saved })
  })

  expect lines == [
    "Every word of it was yours.",
    "It was very nearly your dream.",
    "It’s a better story than it was.",
    "You dreamt it between you.",
    "It’s really her dream now.",
  ]
}

test "a challenge is only set if the telling can be bettered" {
  expect challenge_by_tally(Tally { saved: 10, hers: 0, lost: 8 }, 10) == "That’s hard to beat."
  expect challenge_by_tally(Tally { saved: 10, hers: 1, lost: 8 }, 10)
    .starts_with("There’s a way to save 10")
  expect challenge_by_tally(Tally { saved: 11, hers: 1, lost: 7 }, 10)
    .starts_with("It’s hard to save")
}

test "a heart that she replaces is lost, and the verdict names what took its place" {
  var telling = Telling(Dream { ..small_dream(), heart: 7 })
  expect telling.tell(1) and telling.tell(3)
  expect heart_text(telling) == "The heart of it was the candle, and you never got there."
  expect telling.accept(bulb_guess())
  expect heart_text(telling)
    == "The heart of it was the candle, but you’ll remember her light bulb."
}

test "each credit names what was replaced, and the worry that her detail came from" {
  var telling = telling_with_a_gap()
  expect telling.accept(Guess { ..bulb_guess(), invention: Invention { spot: 4, notion: :dove } })
  expect telling.tell(4) and telling.tell(8) and telling.tell(5)
  expect details(telling)[2..].map(detail => credit_text(telling, detail)) == [
    "The dream’s",
    "Hers, in place of the candle. It came from the leak in the roof",
    "Hers, and never there at all. It came from her sister’s wedding",
    "The dream’s, by way of her light bulb",
    "The dream’s, by a path of hers",
  ]
}

test "what came back is hers if it's told, and is never saved or lost" {
  var telling = Telling(small_dream_with(:sheep, 1))
  from_monday = "Hers, from Monday. It came from her driving test"
  expect tally(telling) == Tally { saved: 1, hers: 0, lost: 5 }
  expect fate_text(fate_of(telling, 1)) == from_monday

  expect telling.tell(1) and telling.tell(2)
  expect tally(telling) == Tally { saved: 2, hers: 1, lost: 4 }
  expect fate_text(fate_of(telling, 1)) == from_monday
  expect details(telling).map(detail => credit_text(telling, detail))
    == ["The dream’s", from_monday, "The dream’s, by way of her sheep"]
}

test "the challenge is met by someone who saves that many, and is then left with what came back" {
  var patient = Telling(small_dream_with(:wheel, 2)), hasty = Telling(small_dream_with(:wheel, 2))
  for spot in [3, 7, 1, 8, 2] { expect patient.tell(spot) }
  for spot in [3, 7, 1, 2, 8] { expect hasty.tell(spot) }
  expect [patient, hasty].map(it => challenge(it, 5)) == [
    "It’s hard to get further without something of hers.",
    "There’s a way to save 5 without her help.",
  ]

  // A guess could have been refused.
  var helped = telling_with_a_gap()
  expect helped.accept(bulb_guess()) and not met_score_then_told_echo(helped, 3)
}
