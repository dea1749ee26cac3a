// The rules of telling a dream. Only this file can change a Telling, so its claims always hold.
import ./dream { Dream }
import ./motifs { Motif }
import ./spots { Link, Spot, are_linked, spot_count }
import ./traces { Trace, on_waking }

// The coffee is cold after this many sentences.
pub const max_sentences = 12

// `after` is the earlier sentence that led to this one, which only the first is without.
pub data Sentence { spot: Spot, motif: Motif, after: Int? }

pub type Telling {
  pub readonly dream: Dream,
  pub readonly traces: List<Trace>,
  pub readonly links: List<Link>,
  pub readonly sentences: List<Sentence>,
} where traces.size == spot_count and 1 <= sentences.size <= max_sentences
  // A fragment is only ever reached through a link from something that was told before it.
  claim @sentences[0].spot == @dream.opening and @sentences[0].after is none
  claim every i in 1..@sentences.size { follows_a_link(@sentences, i, @links) }
  // What's been told stays as it was told, and nothing is told twice.
  claim every sentence in @sentences { @traces[sentence.spot] == :told(sentence.motif) }
  claim every later in 0..@sentences.size {
    every earlier in 0..later { @sentences[earlier].spot != @sentences[later].spot }
  }

spec fn follows_a_link(sentences: [Sentence], i: Int, links: [Link]) -> Bool {
  sentences[i].after is some(earlier)
    and 0 <= earlier < i < sentences.size
    and are_linked(links, sentences[earlier].spot, sentences[i].spot)
}

// A telling begins with the dream's opening already spoken.
pub fn Telling.new(dream: Dream) -> Telling {
  claim result.dream == dream and result.links == dream.links and result.sentences.size == 1

  motif = Motif.dreamt(dream.image_at(dream.opening) else panic("a dream has an opening"))
  first = Sentence { spot: dream.opening, motif, after: none }
  traces = spoken(dream.fragments.map(on_waking), dream.links, first)
  Telling { dream, traces, links: dream.links, sentences: [first] }
}

// A sentence saves one fragment, refreshes its associates and lets the rest fade.
fn spoken(traces: [Trace], links: [Link], sentence: Sentence) -> List<Trace> {
  require traces.size == spot_count

  List.filled_by(spot_count, spot => {
    if spot == sentence.spot { return Trace.told(sentence.motif) }
    traces[spot].after_sentence(are_linked(links, sentence.spot, spot))
  })
}

pub fn Telling.sentences_left(self) -> Int { max_sentences - @sentences.size }

// The latest sentence that has a link to this spot.
pub fn Telling.way_to(self, spot: Spot) -> Int? {
  @sentences.find_last_where(sentence => are_linked(@links, sentence.spot, spot))
}

pub fn Telling.can_tell(self, spot: Spot) -> Bool {
  claim result
    == (@sentences.size < 12
      and @traces[spot] is :fading(_, _)
      and (any sentence in @sentences { are_linked(@links, sentence.spot, spot) }))

  @sentences_left() > 0 and @traces[spot] is :fading(_, _) and @way_to(spot) is not none
}

// Returns false, and changes nothing, if the fragment is out of reach.
pub fn Telling.tell(edit self, spot: Spot) -> Bool {
  claim result == old @can_tell(spot)
  claim if not result { identical(self, old self) }
  claim @dream == old @dream and @links == old @links
  claim if result {
    @sentences.size == old @sentences.size + 1
      and @sentences.starts_with(old @sentences)
      and @traces[spot] is :told(motif)
      and (old @traces)[spot].motif() == motif
  }

  claim every other: Spot {
    if result and other != spot {
      @traces[other] == (old @traces)[other].after_sentence(are_linked(@links, spot, other))
    }
  }

  // A fully faded fragment never returns.
  claim every other: Spot {
    if (old @traces)[other] is :gap(_) { @traces[other] == (old @traces)[other] }
  }

  if not @can_tell(spot) { return false }
  :fading(motif, _) = @traces[spot] else return false
  sentence = Sentence { spot, motif, after: @way_to(spot) }
  @traces = spoken(@traces, @links, sentence)
  @sentences.push(sentence)
  true
}
