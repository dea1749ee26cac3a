// Looks for a way to save as much of a dream as possible without any help. It tells nothing of
// hers, so it stops if all that's in reach is what came back in the night.
import ./dream { Dream }
import ./spots { Spot, all_spots }
import ./telling { Sentence, Telling }

// The search keeps only this many tellings at each length, so a longer one may exist.
const breadth = 120

pub fn best_telling(dream: Dream) -> Telling {
  // A player who tells the same fragments in the same order gets this very telling.
  claim retold(Telling(dream), result.sentences) == result
  claim result.dream == dream and result.used == dream.echoed() and not result.has_shut_eyes
  claim every sentence in result.sentences { sentence.motif is :dreamt(_) }
  claim every spot: Spot {
    not result.can_tell(spot) or result.traces[spot] is :fading(:hers(_), _)
  }

  claim every spot: Spot {
    result.traces[spot] is not :fading(:hers(_), _) or dream.echo_at(spot) is not none
  }

  var promising: List<Telling> = [Telling(dream)]
  loop {
    invariant every telling in promising { is_repeatable(telling, Telling(dream)) }

    var longer = promising.flat_map(next_tellings)
    prove every next in longer { is_repeatable(next, Telling(dream)) } by {
      if promising.first_where(telling => is_next(telling, next)) is some(telling) {
        stays_repeatable(telling, next, Telling(dream))
      }
    }

    if longer.is_empty() {
      prove is_repeatable(promising[0], Telling(dream))
      prove promising[0].dream == dream and promising[0].used == dream.echoed()
      proof only_echoes_are_hers(promising[0])
      return promising[0]
    }

    longer.sort_by(telling => -promise_of(telling))
    longer.truncate(breadth)
    promising = longer
  }
}

fn next_tellings(telling: Telling) -> List<Telling> {
  claim every next in result { is_next(telling, next) }
  claim every spot: Spot {
    if telling.can_tell(spot) and telling.traces[spot] is :fading(:dreamt(_), _) {
      not result.is_empty()
    }
  }

  all_spots.filter_map(spot => {
    if telling.traces[spot] is :fading(:dreamt(_), _) { telling.after(spot) } else { none }
  })
}

// Where these sentences lead from the opening, or none if one of them can't be told in its turn.
spec fn retold(opening: Telling, sentences: [Sentence]) -> Telling? {
  if sentences.size <= 1 { return opening }
  so_far = try retold(opening, sentences[..sentences.size - 1])
  so_far.after(sentences[sentences.size - 1].spot)
}

spec fn is_next(telling: Telling, next: Telling) -> Bool {
  telling.after(next.latest().spot) == next and next.latest().motif is :dreamt(_)
}

spec fn is_repeatable(telling: Telling, opening: Telling) -> Bool {
  retold(opening, telling.sentences) == telling
    and telling.dream == opening.dream
    and telling.used == opening.used
    and not telling.has_shut_eyes
    and (every sentence in telling.sentences { sentence.motif is :dreamt(_) })
}

proof fn stays_repeatable(telling: Telling, next: Telling, opening: Telling) {
  require is_repeatable(telling, opening), is_next(telling, next)

  claim is_repeatable(next, opening)
}

proof fn only_echoes_are_hers(telling: Telling) {
  require telling.used == telling.dream.echoed()

  claim every spot: Spot {
    telling.traces[spot] is not :fading(:hers(_), _) or telling.dream.echo_at(spot) is not none
  }
}

// What's in reach is worth more than what may fade before it can be reached.
fn promise_of(telling: Telling) -> Int {
  all_spots.sum(
    spot => telling.traces[spot].vividness() * (if telling.can_tell(spot) { 2 } else { 1 })
  )
}
