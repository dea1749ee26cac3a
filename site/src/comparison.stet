// The dream that was told, set against the dream that was had.
import ./conversation { Conversation }
import ./dream { Dream, Echo }
import ./motifs { Image, Motif, Worry }
import ./spots { Spot, all_spots, are_linked }
import ./telling { Sentence, Telling }

// Every detail is the dream's or hers. One of hers replaced an image, came from nowhere, or came
// back from an earlier morning.
pub type Credit =
  | dream
  | her_guess(worry: Worry, in_place_of: Image)
  | her_invention(worry: Worry)
  | her_echo(Echo)

pub fn credit_for(telling: Telling, sentence: Sentence) -> Credit {
  require telling.sentences.has(sentence)
  spec dreamt = telling.dream.image_at(sentence.spot)

  // The dream gets the credit exactly when it had that very image at that very spot.
  claim (result == :dream) == (dreamt is some(image) and sentence.motif == :dreamt(image))
  claim match result {
    :dream => true
    :her_guess(worry, lost) => {
      dreamt == lost
        and sentence.motif is :hers(notion)
        and notion.worry == worry
        and notion.outline == lost.outline
    }
    :her_invention(worry) => {
      telling.dream.motif_at(sentence.spot) is none
        and sentence.motif is :hers(notion)
        and notion.worry == worry
    }
    :her_echo(echo) => {
      telling.dream.echo_at(sentence.spot) == echo and sentence.motif == :hers(echo.notion)
    }
  }

  // Nothing of hers is ever passed off as the dream's, even if you woke up with it.
  claim if sentence.motif is :hers(_) { result != :dream }

  :hers(notion) = sentence.motif else return :dream
  if telling.dream.echo_at(sentence.spot) is some(echo) { return :her_echo(echo) }
  lost = telling.dream.image_at(sentence.spot) else return :her_invention(notion.worry)
  :her_guess(notion.worry, lost)
}

pub data Detail { sentence: Sentence, credit: Credit }

pub fn details(telling: Telling) -> List<Detail> {
  claim result.size == telling.sentences.size
  claim every i, sentence in telling.sentences {
    result[i] == Detail { sentence, credit: credit_for(telling, sentence) }
  }

  telling.sentences.map(sentence => Detail { sentence, credit: credit_for(telling, sentence) })
}

// A true detail can still have been reached by a path that only she had.
pub fn came_by_her_path(telling: Telling, sentence: Sentence) -> Bool {
  require telling.sentences.has(sentence)
  spec her_paths = telling.links[telling.dream.links.size..]

  claim result
    == (sentence.after is some(earlier)
      and are_linked(her_paths, telling.sentences[earlier].spot, sentence.spot))

  earlier = sentence.after else return false
  not are_linked(telling.dream.links, telling.sentences[earlier].spot, sentence.spot)
}

// What became of a fragment of the dream. One that came back is hers, whether or not it was told.
pub type Fate = saved | replaced(by: Motif) | lost | hers(Echo)

pub fn fate_of(telling: Telling, spot: Spot) -> Fate {
  require telling.dream.motif_at(spot) is not none

  // This goes by what was said aloud, while the code goes by what's left in the web.
  claim (result == :saved) == was_saved(telling, spot)
  claim (result == :lost)
    == (telling.dream.image_at(spot) is not none
      and (every sentence in telling.sentences { sentence.spot != spot }))
  claim telling.dream.echo_at(spot) == (if result is :hers(echo) { some(echo) } else { none })
  claim if result is :replaced(by) {
    by is :hers(_)
      and (any sentence in telling.sentences { sentence.spot == spot and sentence.motif == by })
  }

  if telling.dream.echo_at(spot) is some(echo) { return :hers(echo) }
  match telling.traces[spot] {
    :told(:dreamt(_)) => :saved
    :told(motif) => :replaced(motif)
    else => :lost
  }
}

// Some sentence told the very image that was dreamt at this spot.
spec fn was_saved(telling: Telling, spot: Spot) -> Bool {
  telling.dream.image_at(spot) is some(image)
    and (any sentence in telling.sentences {
      sentence.spot == spot and sentence.motif == :dreamt(image)
    })
}

// The two sides of the ending tell the same story about each sentence.
pub proof fn both_sides_agree(telling: Telling, sentence: Sentence) {
  require telling.sentences.has(sentence)

  claim match credit_for(telling, sentence) {
    :dream => fate_of(telling, sentence.spot) == :saved
    :her_guess(_, _) => fate_of(telling, sentence.spot) == :replaced(sentence.motif)
    :her_invention(_) => telling.dream.motif_at(sentence.spot) is none
    :her_echo(echo) => fate_of(telling, sentence.spot) == :hers(echo)
  }
}

// Whatever the ending says that one of this morning's details came from, it really was on her mind.
pub proof fn credits_name_her_worries(conversation: Conversation, sentence: Sentence) {
  require conversation.telling.sentences.has(sentence)

  claim match credit_for(conversation.telling, sentence) {
    :dream | :her_echo(_) => true
    :her_guess(worry, _) | :her_invention(worry) => conversation.listener.worries.has(worry)
  }
}

// `lost` counts every dreamt image that wasn't saved, including those that she replaced.
pub data Tally { saved: Int, hers: Int, lost: Int }

spec fn is_true_to(dream: Dream, sentence: Sentence) -> Bool {
  dream.image_at(sentence.spot) is some(image) and sentence.motif == :dreamt(image)
}

pub fn tally(telling: Telling) -> Tally {
  spec fragments = all_spots.count(spot => telling.dream.image_at(spot) is not none)

  claim result.saved == telling.sentences.count(sentence => is_true_to(telling.dream, sentence))
  claim result.saved + result.hers == telling.sentences.size
  claim result.saved + result.lost == fragments
  claim result.saved == all_spots.count(spot => was_saved(telling, spot))

  // A sentence is true just when its motif is an image. This spares the prover a long search.
  proof count_same(
    telling.sentences,
    sentence => is_true_to(telling.dream, sentence),
    sentence => sentence.motif is :dreamt(_),
  )

  // No spot is told twice, so counting true sentences is the same as counting saved fragments.
  proof one_fragment_per_sentence(telling, telling.sentences.size)
  proof count_same(
    all_spots,
    spot => was_saved(telling, spot),
    spot => was_saved_by(telling, telling.sentences.size, spot),
  )

  proof each_is_saved_or_lost(telling, all_spots)

  Tally {
    saved: telling.sentences.count(sentence => sentence.motif is :dreamt(_)),
    hers: telling.sentences.count(sentence => sentence.motif is :hers(_)),
    lost: all_spots.count(spot => is_lost(telling, spot)),
  }
}

fn is_lost(telling: Telling, spot: Spot) -> Bool {
  claim result == (telling.dream.image_at(spot) is not none and not was_saved(telling, spot))

  telling.dream.image_at(spot) is not none and fate_of(telling, spot) != :saved
}

proof fn each_is_saved_or_lost(telling: Telling, spots: [Spot]) {
  claim spots.count(spot => was_saved(telling, spot)) + spots.count(spot => is_lost(telling, spot))
    == spots.count(spot => telling.dream.image_at(spot) is not none)

  if spots.size > 0 { each_is_saved_or_lost(telling, spots[..spots.size - 1]) }
}

spec fn was_saved_by(telling: Telling, spoken: Int, spot: Spot) -> Bool {
  any i, sentence in telling.sentences {
    i < spoken and sentence.spot == spot and sentence.motif is :dreamt(_)
  }
}

proof fn one_fragment_per_sentence(telling: Telling, spoken: Int) {
  require 0 <= spoken <= telling.sentences.size

  claim all_spots.count(spot => was_saved_by(telling, spoken, spot))
    == telling.sentences[..spoken].count(sentence => sentence.motif is :dreamt(_))

  if spoken > 0 {
    one_fragment_per_sentence(telling, spoken - 1)
    count_differs_at(
      all_spots,
      telling.sentences[spoken - 1].spot,
      spot => was_saved_by(telling, spoken, spot),
      spot => was_saved_by(telling, spoken - 1, spot),
    )
  }
}
