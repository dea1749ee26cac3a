// The line under the spoken sentence, which says what a choice would cost.
import ./conversation { Conversation }
import ./spots { Spot, all_spots, are_linked }
import ./telling { Telling }
import ./wording { list_of, sentence_text }

// `attention` is the spot that has the pointer or the focus.
pub fn hint(conversation: Conversation, attention: Spot?) -> Text {
  if conversation.is_over() { return "That’s as much as you can tell." }
  telling = conversation.telling
  spot = attention else return general_hint(conversation)
  if conversation.guess?.gap == spot {
    return "Her guess fits. Agreeing takes a sentence, and opens the paths that she’s suggesting."
  }

  match telling.traces[spot] {
    :fading(motif, _) => {
      after =
        telling.after(spot) else return "Nothing that you’ve told leads to the {motif.label()} yet."
      consequences(telling, after)
    }
    :gap(outline) => "It was {outline.description}. It won’t come back."
    :told(_) if spot != telling.latest().spot => {
      sentence = telling.sentences.first_where(it => it.spot == spot) else panic("it was told")
      "You said: “{sentence_text(telling, sentence)}”"
    }
    else => general_hint(conversation)
  }
}

fn general_hint(conversation: Conversation) -> Text {
  telling = conversation.telling
  if telling.sentences.size == 1 {
    return "Choose a lit fragment to say next. Save what you can, and try to reach the heart."
  }

  if conversation.choices().is_empty() { return "Nothing is in reach, unless you take her guess." }
  faintest = names(telling, all_spots.filter(spot => telling.traces[spot].vividness() == 1))
  if faintest.is_empty() { "What came next?" } else { "Almost gone: {faintest}." }
}

fn consequences(now: Telling, after: Telling) -> Text {
  fading = all_spots.filter(spot => now.traces[spot] is :fading(_, _))
  refreshed = names(now, fading.filter(spot => are_linked(now.links, after.latest().spot, spot)))
  lost = names(now, fading.filter(spot => after.traces[spot] is :gap(_)))
  gain = if refreshed.is_empty() {
    "This refreshes nothing."
  } else {
    "This refreshes {refreshed}."
  }

  if lost.is_empty() { gain } else { "{gain} You’d lose {lost}." }
}

fn names(telling: Telling, spots: [Spot]) -> Text {
  list_of(
    spots.filter_map(spot => telling.traces[spot].motif()).map(motif => "the {motif.label()}")
  )
}
