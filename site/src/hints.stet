// The line under the spoken sentence, which says what a choice would cost.
import ./conversation { Conversation }
import ./preview { Preview, preview_of }
import ./spots { Spot, all_spots }
import ./telling { Telling }
import ./wording { list_of, sentence_text }

// `attention` is the spot that has the pointer or the focus, or that a finger has tapped.
pub fn hint(conversation: Conversation, attention: Spot?, is_awaiting_tap: Bool = false) -> Text {
  if conversation.is_over() { return "That’s as much as you can tell." }
  telling = conversation.telling
  spot = attention else return general_hint(conversation)
  if preview_of(conversation, spot) is some(preview) {
    prompt = if is_awaiting_tap { "Tap again to say it. " } else { "" }
    is_hers = conversation.guess?.gap == spot
    terms = if is_hers { "Agreeing takes a sentence and opens her paths. " } else { "" }
    return "{prompt}{terms}{consequences(telling, preview)}"
  }

  match telling.traces[spot] {
    :fading(motif, _) => "Nothing that you’ve told leads to the {motif.label()} yet."
    :gap(outline) => "It was {outline.description}. It won’t come back."
    :told(_) if spot != telling.latest().spot => {
      sentence = telling.sentences.first_where(it => it.spot == spot) else panic("it was told")
      "You said: “{sentence_text(telling, sentence)}”"
    }
    else => general_hint(conversation)
  }
}

fn general_hint(conversation: Conversation) -> Text {
  telling = conversation.telling
  if telling.sentences.size == 1 {
    return "Choose a lit fragment to say next. Save what you can, and try to reach the heart."
  }

  if conversation.choices().is_empty() { return "Nothing is in reach, unless you take her guess." }
  faintest = names(telling, all_spots.filter(spot => telling.traces[spot].vividness() == 1))
  if faintest.is_empty() { "What came next?" } else { "Almost gone: {faintest}." }
}

fn consequences(now: Telling, preview: Preview) -> Text {
  (refreshed, lost) = (names(now, preview.refreshed), names(now, preview.lost))
  gain = if refreshed.is_empty() {
    "This refreshes nothing."
  } else {
    "This refreshes {refreshed}."
  }

  if lost.is_empty() { gain } else { "{gain} You’d lose {lost}." }
}

fn names(telling: Telling, spots: [Spot]) -> Text {
  list_of(
    spots.filter_map(spot => telling.traces[spot].motif()).map(motif => "the {motif.label()}")
  )
}
