import ./dream { weave }
import ./samples { Attempt, play }

// This works the hint out from what happened to each ring, and knows nothing about links.
fn what_happened(before: Telling, after: Telling) -> Text {
  var refreshed = List<Text>(), lost = List<Text>()
  for spot in all_spots {
    :fading(motif, was) = before.traces[spot] else continue
    match after.traces[spot] {
      :fading(_, now) if now >= was => refreshed.push("the {motif.label()}")
      :gap(_) => lost.push("the {motif.label()}")
      else => {}
    }
  }

  gain = if refreshed.is_empty() { "nothing" } else { list_of(refreshed) }
  loss = if lost.is_empty() { "" } else { " You’d lose {list_of(lost)}." }
  "This refreshes {gain}.{loss}"
}

test "a hint says what telling that fragment then does" (number: Int, attempts: [Attempt; 12]) {
  var conversation = Conversation(weave(number))
  for attempt in attempts {
    for spot in conversation.choices() {
      var told = copy conversation
      expect told.tell(spot)
      expect hint(conversation, spot) == what_happened(conversation.telling, told.telling)
    }

    play(edit conversation, attempt)
  }
}

test "a hint says what agreeing then does, and nothing of her second fragment" (
  number: Int,
  attempts: [Attempt; 12],
) {
  var conversation = Conversation(weave(number))
  for attempt in attempts {
    if conversation.guess is some(guess) {
      var agreed = copy conversation
      agreed.accept()
      expect hint(conversation, guess.gap)
        == "Agreeing takes a sentence and opens her paths. "
          + what_happened(conversation.telling, agreed.telling)
    }

    play(edit conversation, attempt)
  }
}
