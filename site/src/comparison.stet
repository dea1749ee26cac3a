// The dream that was told, set against the dream that was had.
import ./motifs { Image, Motif, Worry }
import ./spots { Spot, all_spots, are_linked }
import ./telling { Sentence, Telling }

// Every detail is the dream's or hers. One of hers either replaced an image or came from nowhere.
pub type Credit = dream | her_guess(worry: Worry, in_place_of: Image) | her_invention(worry: Worry)

pub fn credit_for(telling: Telling, sentence: Sentence) -> Credit {
  require telling.sentences.has(sentence)
  spec dreamt = telling.dream.image_at(sentence.spot)

  // The dream gets the credit exactly when it had that very image at that very spot.
  claim (result == :dream) == (dreamt is some(image) and sentence.motif == :dreamt(image))
  claim match result {
    :dream => true
    :her_guess(worry, lost) => {
      dreamt == lost
        and sentence.motif is :hers(notion)
        and notion.worry == worry
        and notion.outline == lost.outline
    }
    :her_invention(worry) => {
      dreamt is none and sentence.motif is :hers(notion) and notion.worry == worry
    }
  }

  :hers(notion) = sentence.motif else return :dream
  lost = telling.dream.image_at(sentence.spot) else return :her_invention(notion.worry)
  :her_guess(notion.worry, lost)
}

pub data Detail { sentence: Sentence, credit: Credit }

pub fn details(telling: Telling) -> List<Detail> {
  claim result.size == telling.sentences.size
  claim every i, sentence in telling.sentences {
    result[i] == Detail { sentence, credit: credit_for(telling, sentence) }
  }

  telling.sentences.map(sentence => Detail { sentence, credit: credit_for(telling, sentence) })
}

// A true detail can still have been reached by a path that only she had.
pub fn came_by_her_path(telling: Telling, sentence: Sentence) -> Bool {
  earlier = sentence.after else return false
  not are_linked(telling.dream.links, telling.sentences[earlier].spot, sentence.spot)
}

// What became of a fragment of the dream.
pub type Fate = saved | replaced(by: Motif) | lost

pub fn fate_of(telling: Telling, spot: Spot) -> Fate {
  match telling.traces[spot] {
    :told(:dreamt(_)) => :saved
    :told(motif) => :replaced(motif)
    else => :lost
  }
}

// `lost` counts every fragment of the dream that wasn't saved, including those that she replaced.
pub data Tally { saved: Int, hers: Int, lost: Int }

pub fn tally(telling: Telling) -> Tally {
  claim result.saved + result.hers == telling.sentences.size

  Tally {
    saved: telling.sentences.count(sentence => sentence.motif is :dreamt(_)),
    hers: telling.sentences.count(sentence => sentence.motif is :hers(_)),
    lost: all_spots.count(spot => {
      telling.dream.image_at(spot) is not none and fate_of(telling, spot) != :saved
    }),
  }
}
