// Puts a dream into words. The choices depend only on the dream's number, so a sentence reads the
// same when it's spoken as it does in the final comparison.
import random
import ./dream { Dream }
import ./motifs { Kind, Motif }
import ./spots { Spot, routes_from }
import ./telling { Guess, Sentence, Telling }
import ./twists { twist_of_notion, twists_of_image }

const revelations: List<Text> = [
  "I knew that I’d been forgiven",
  "I understood that nobody had ever really left",
  "for once I wasn’t late for anything",
  "I remembered that I’d always known how to fly",
  "I knew the way home",
  "I was seven again, and it was the first day of summer",
]

// Two ways to get from one kind of fragment to the next, where # stands for the first one's label.
table lead_ins(from: Kind, to: Kind) -> (Str, Str) {
  :place     | :place     => ("The # melted away and I was", "I left the # and at once I was")
  :place     | :character => ("Near the # I met", "The # belonged to")
  :place     | :thing     => ("Just past the # I found", "Hanging over the # was")
  :character | :place     => ("I followed the # until I was", "The # blinked, and I was")
  :character | :character => ("The # introduced me to", "The # turned into")
  :character | :thing     => ("The # showed me", "The # was guarding")
  :thing     | :place     => ("I touched the # and suddenly I was", "I looked up from the # and I was")
  :thing     | :character => ("Behind the # was", "Out of the # climbed")
  :thing     | :thing     => ("Inside the # there was", "I traded the # for")
}

pub fn sentence_text(telling: Telling, sentence: Sentence) -> Text {
  describe(telling.dream, sentence.spot, sentence.motif, from: telling.led_from(sentence))
}

// The whole dream as it went, outward from its opening.
pub fn dream_text(dream: Dream) -> List<(Spot, Text)> {
  routes_from(dream.links, dream.opening).map((spot, route) => {
    from = route.get(route.size - 2).map(before => motif_in(dream, before))
    (spot, describe(dream, spot, motif_in(dream, spot), from))
  })
}

fn motif_in(dream: Dream, spot: Spot) -> Motif {
  dream.motif_at(spot) else panic("a dream's links only join its fragments")
}

fn describe(dream: Dream, spot: Spot, motif: Motif, from: Motif?) -> Text {
  var rng = random.stream(dream.number, 100 + spot)
  twist = match motif {
    :dreamt(image) => either(twists_of_image(image), edit rng)
    :hers(notion) => twist_of_notion(notion)
  }

  plain = "{lead_in(from, motif.outline().kind, edit rng)} {motif.phrase()}, {twist}."
  if spot != dream.heart or motif is :hers(_) { return plain }
  "{plain} And {revelations[rng.below(revelations.size)]}."
}

fn lead_in(from: Motif?, to: Kind, edit rng: random.Rng) -> Text {
  earlier = from else return if to == :place { "I was" } else { "There was" }
  either(lead_ins(earlier.outline().kind, to), edit rng).replace("#", earlier.label())
}

fn either(pair: (Str, Str), edit rng: random.Rng) -> Str {
  if rng.chance(0.5) { pair.0 } else { pair.1 }
}

pub fn question(telling: Telling, guess: Guess) -> Text {
  way = telling.way_to(guess.gap) else panic("she only asks about a gap that something leads to")
  outline = guess.notion.outline
  gap = "And after the {telling.sentences[way].motif.label()}, {outline.description}?"
  verb = if outline.kind == :place { "Were you" } else { "Was it" }
  "{gap} {verb} {guess.notion.phrase}?"
}

pub fn list_of(items: [Text]) -> Text {
  if items.size <= 2 { return items.join(" and ") }
  "{items[..items.size - 1].join(", ")} and {items[items.size - 1]}"
}
