// The rules of telling a dream. Only this file can change a Telling, so its claims always hold.
import ./dream { Dream, max_vividness }
import ./motifs { Motif, Notion }
import ./spots { Link, Spot, are_linked, spot_count }
import ./traces { Trace, on_waking }

// The coffee is cold after this many sentences.
pub const max_sentences = 12

// `after` is the earlier sentence that led to this one, which only the first is without.
pub data Sentence { spot: Spot, motif: Motif, after: Int? }

// A fragment that the listener brings with her, at a spot where the dream had nothing.
pub data Invention { spot: Spot, notion: Notion }

// Accepting a guess fills the gap with the notion, and adds the paths and the invention to the web.
pub data Guess { gap: Spot, notion: Notion, paths: List<Link>, invention: Invention? }

const invention_vividness = 3

// `used` has each notion of hers that has ever been in the web, including any that have faded and
// any that came back in the night.
// The claims go over ranges, and not the type Spot, so that breakfast.stet can show one that meets
// them.
pub type Telling {
  pub readonly dream: Dream,
  pub readonly traces: List<Trace>,
  pub readonly links: List<Link>,
  pub readonly sentences: List<Sentence>,
  pub readonly used: List<Notion>,
  pub readonly has_shut_eyes: Bool = false,
} where traces.size == spot_count and 1 <= sentences.size <= max_sentences
  // A fragment is only ever reached through a link from something that was told before it.
  claim @sentences[0].spot == @dream.opening and @sentences[0].after is none
  claim every i in 1..@sentences.size { follows_a_link(@sentences, i, @links) }
  // What's been told stays as it was told, and nothing is told twice.
  claim every sentence in @sentences { @traces[sentence.spot] == :told(sentence.motif) }
  claim every spot in 0..spot_count {
    @traces[spot] is not :told(_) or (any sentence in @sentences { sentence.spot == spot })
  }
  claim every later in 0..@sentences.size {
    every earlier in 0..later { @sentences[earlier].spot != @sentences[later].spot }
  }
  // The dream's own links are never cut, and hers come after them.
  claim @links.starts_with(@dream.links)
  claim every link in @links[@dream.links.size..] {
    not are_linked(@dream.links, link.from, link.to)
  }
  claim every link in @links { @traces[link.from] != :empty and @traces[link.to] != :empty }
  claim every spot in 0..spot_count { is_accounted_for(@traces[spot], @dream.motif_at(spot)) }
  claim every spot in 0..spot_count {
    @dream.motif_at(spot) is not some(:hers(notion)) or @used.has(notion)
  }
  claim every trace in @traces {
    trace.motif() is not some(:hers(notion)) or @used.has(notion)
  }
  // What came back in the night is never at any spot but its own.
  claim every spot in 0..spot_count {
    @traces[spot].motif() is not some(:hers(notion))
      or @dream.motif_at(spot) == :hers(notion)
      or not @dream.echoed().has(notion)
  }
  // Nothing is in the web twice, whether it's the dream's or hers.
  claim every one in 0..spot_count {
    every other in 0..spot_count {
      one == other or @traces[one].motif() is none or @traces[one].motif() != @traces[other].motif()
    }
  }
  // A ring that the latest sentence didn't refresh has room for the dash that it lost.
  claim every spot in 0..spot_count {
    @has_shut_eyes
      or are_linked(@links, @sentences[@sentences.size - 1].spot, spot)
      or @traces[spot].vividness() < max_vividness
  }
  claim every method { is_one_move_on(old self, self) }

// Anything at a spot is what was there on waking, or else it's hers. If it's hers and an image was
// dreamt there, it has been told in that image's place, and has the same outline. Nothing takes the
// place of what came back in the night.
spec fn is_accounted_for(trace: Trace, at_first: Motif?) -> Bool {
  match trace {
    :empty => at_first is none
    :fading(motif, _) => at_first == motif or (at_first is none and motif is :hers(_))
    :gap(outline) => at_first is not some(motif) or motif.outline() == outline
    :told(:dreamt(image)) => at_first == :dreamt(image)
    :told(:hers(notion)) => match at_first {
      none => true
      some(:dreamt(image)) => image.outline == notion.outline
      some(:hers(echoed)) => echoed == notion
    }
  }
}

spec fn follows_a_link(sentences: [Sentence], i: Int, links: [Link]) -> Bool {
  sentences[i].after is some(earlier)
    and 0 <= earlier < i < sentences.size
    and are_linked(links, sentences[earlier].spot, sentences[i].spot)
}

// A fully faded fragment never returns. A gap can only be filled with something of hers, and
// anything of hers is either where it already was or has never been in the web before.
spec fn nothing_returns(before: Telling, after: Telling) -> Bool {
  after.used.starts_with(before.used)
    and (every spot: Spot {
      (was, now) = (before.traces[spot], after.traces[spot])
      (was is not :gap(_) or now is :gap(_) | :told(:hers(_)))
        and (now.motif() is not some(:hers(notion))
          or was.motif() == now.motif()
          or not before.used.has(notion))
    })
}

// It's the same telling of the same dream, and nothing has been unsaid, cut or brought back, not
// even the chance to shut your eyes.
pub spec fn carries_on(before: Telling, after: Telling) -> Bool {
  after.dream == before.dream
    and after.sentences.starts_with(before.sentences)
    and after.links.starts_with(before.links)
    and nothing_returns(before, after)
    and (after.has_shut_eyes or not before.has_shut_eyes)
}

// The telling is carried on by one sentence, or else left just as it was.
pub spec fn is_one_sentence_on(before: Telling, after: Telling) -> Bool {
  carries_on(before, after)
    and after.has_shut_eyes == before.has_shut_eyes
    and (after.sentences.size == before.sentences.size + 1 or after == before)
}

// The only other move is to shut your eyes, for the first time and without a word.
pub spec fn is_one_move_on(before: Telling, after: Telling) -> Bool {
  is_one_sentence_on(before, after)
    or (carries_on(before, after)
      and after.sentences == before.sentences
      and after.has_shut_eyes
      and not before.has_shut_eyes)
}

// So what holds across one move holds across any number of them.
pub proof fn moves_add_up(first: Telling, second: Telling, third: Telling) {
  require carries_on(first, second), carries_on(second, third)

  claim carries_on(first, third)
}

spec fn is_in_web(motif: Motif, telling: Telling) -> Bool {
  any spot: Spot { telling.traces[spot].motif() == motif }
}

// Whatever was in the web and has gone from it is never seen again, at any spot.
pub proof fn what_faded_stays_gone(motif: Motif, once: Telling, now: Telling, later: Telling) {
  require carries_on(once, now), carries_on(now, later)
  require is_in_web(motif, once), not is_in_web(motif, now)

  claim not is_in_web(motif, later)
}

// A telling begins with the dream's opening already spoken.
pub fn Telling.new(dream: Dream) -> Telling {
  claim result.dream == dream and result.links == dream.links and result.sentences.size == 1
  claim result.used == dream.echoed() and not result.has_shut_eyes
  claim every spot: Spot {
    is_associate = are_linked(dream.links, dream.opening, spot)
    spot == dream.opening
      or result.traces[spot] == on_waking(dream.fragments[spot]).after_sentence(is_associate)
  }

  motif = Motif.dreamt(dream.image_at(dream.opening) else panic("a dream has an opening"))
  first = Sentence { spot: dream.opening, motif, after: none }
  traces = spoken(dream.fragments.map(on_waking), dream.links, first)
  Telling { dream, traces, links: dream.links, sentences: [first], used: dream.echoed() }
}

// A sentence saves one fragment, refreshes its associates and lets the rest fade.
fn spoken(traces: [Trace], links: [Link], sentence: Sentence) -> List<Trace> {
  require traces.size == spot_count

  List.filled_by(spot_count, spot => {
    if spot == sentence.spot { return Trace.told(sentence.motif) }
    traces[spot].after_sentence(are_linked(links, sentence.spot, spot))
  })
}

pub fn Telling.sentences_left(self) -> Int { max_sentences - @sentences.size }

pub fn Telling.latest(self) -> Sentence {
  claim result == @sentences.last()

  @sentences[@sentences.size - 1]
}

// A guess of hers in the heart's place doesn't count.
pub fn Telling.has_saved_heart(self) -> Bool {
  claim result == (any sentence in @sentences {
    sentence.spot == @dream.heart and sentence.motif == @dream.motif_at(@dream.heart)
  })

  @traces[@dream.heart] is :told(:dreamt(_))
}

pub fn Telling.led_from(self, sentence: Sentence) -> Motif? { @sentences[try sentence.after].motif }

// The latest sentence that has a link to this spot.
pub fn Telling.way_to(self, spot: Spot) -> Int? {
  @sentences.find_last_where(sentence => are_linked(@links, sentence.spot, spot))
}

pub fn Telling.can_tell(self, spot: Spot) -> Bool {
  claim result
    == (@sentences.size < 12
      and @traces[spot] is :fading(_, _)
      and (any sentence in @sentences { are_linked(@links, sentence.spot, spot) }))

  @sentences_left() > 0 and @traces[spot] is :fading(_, _) and @way_to(spot) is not none
}

// Returns false, and changes nothing, if the fragment is out of reach.
pub fn Telling.tell(edit self, spot: Spot) -> Bool {
  claim result == old @can_tell(spot)
  claim if not result { identical(self, old self) }
  claim @dream == old @dream and @links == old @links and @used == old @used
  claim if result {
    @sentences.size == old @sentences.size + 1
      and @sentences.starts_with(old @sentences)
      and @latest().spot == spot
      and @traces[spot] is :told(motif)
      and (old @traces)[spot].motif() == motif
  }

  claim every other: Spot {
    if result and other != spot {
      @traces[other] == (old @traces)[other].after_sentence(are_linked(@links, spot, other))
    }
  }

  if not @can_tell(spot) { return false }
  :fading(motif, _) = @traces[spot] else panic("only a fading fragment can be told")
  sentence = Sentence { spot, motif, after: @way_to(spot) }
  @traces = spoken(@traces, @links, sentence)
  @sentences.push(sentence)
  true
}

// A claim can't call a method that edits, so these three name what each move leaves.
pub spec fn on_telling(before: Telling, spot: Spot) -> Telling {
  var after = before
  _ = after.tell(spot)
  after
}

pub spec fn on_accepting(before: Telling, guess: Guess) -> Telling {
  var after = before
  _ = after.accept(guess)
  after
}

pub spec fn on_shutting_eyes(before: Telling) -> Telling {
  var after = before
  _ = after.shut_eyes()
  after
}

// How things would stand after telling this fragment, if it can be told.
pub fn Telling.after(self, spot: Spot) -> Telling? {
  claim if @can_tell(spot) { result == on_telling(self, spot) } else { result is none }

  if not @can_tell(spot) { return none }
  var next = copy self
  _ = next.tell(spot)
  next
}

// The gap of a dreamt image that something told leads to, which the listener can make a guess
// about.
pub fn Telling.is_open_gap(self, spot: Spot) -> Bool {
  claim result
    == (@sentences.size < 12
      and @traces[spot] is :gap(_)
      and @dream.image_at(spot) is not none
      and (any sentence in @sentences { are_linked(@links, sentence.spot, spot) }))

  @sentences_left() > 0
    and @traces[spot] is :gap(_)
    and @dream.image_at(spot) is not none
    and @way_to(spot) is not none
}

// A guess has to be new, fit an open gap, and lead out of it by paths that were never there.
pub fn Telling.can_accept(self, guess: Guess) -> Bool {
  @is_open_gap(guess.gap)
    and @traces[guess.gap] == :gap(guess.notion.outline)
    and guess.paths.any(path => path.from == guess.gap)
    and guess.paths.all(path => @is_new_way_on(path, guess))
    and not @used.has(guess.notion)
    and (guess.invention is not some(invention) or @can_slip_in(invention, guess))
}

// A path starts at something that the guess brings, and ends at a fragment that's still to be told.
// Agreeing refreshes the end of a path from the gap, but the end of any other has to outlast it.
fn Telling.is_new_way_on(self, path: Link, guess: Guess) -> Bool {
  invented = guess.invention?.spot
  least_vividness = if path.from == guess.gap { 1 } else { 2 }
  (path.from == guess.gap or path.from == invented)
    and (@traces[path.to].vividness() >= least_vividness or path.to == invented)
    and path.from != path.to
    and not are_linked(@links, path.from, path.to)
}

fn Telling.can_slip_in(self, invention: Invention, guess: Guess) -> Bool {
  @traces[invention.spot] == :empty
    and not @used.has(invention.notion)
    and invention.notion != guess.notion
    and guess.paths.has(Link { from: guess.gap, to: invention.spot })
}

// Agreeing with her takes a sentence. This returns false, and changes nothing, for a bad guess.
pub fn Telling.accept(edit self, guess: Guess) -> Bool {
  claim result == old @can_accept(guess)
  claim if not result { identical(self, old self) }
  claim @dream == old @dream
  claim if result {
    @sentences.size == old @sentences.size + 1
      and @sentences.starts_with(old @sentences)
      and @latest().spot == guess.gap
      and @traces[guess.gap] == :told(:hers(guess.notion))
      and (@dream.image_at(guess.gap) is some(lost) and lost.outline == guess.notion.outline)
  }

  claim if result {
    @links == old @links + guess.paths
      and (any link in @links {
        link.from == guess.gap and not are_linked(@dream.links, link.from, link.to)
      })
  }

  // No path is a dead end. Each is new, and leads to a fragment that's still there afterward.
  claim every path in guess.paths {
    if result {
      not are_linked(old @links, path.from, path.to) and @traces[path.to] is :fading(_, _)
    }
  }

  // A path from the gap can be followed next, if there's coffee left.
  claim every path in guess.paths {
    if result and path.from == guess.gap { @sentences.size == 12 or @can_tell(path.to) }
  }

  claim if result {
    any path in guess.paths { path.from == guess.gap }
  }

  // Any other path leads on from her second fragment, to one that hadn't yet faded or been told.
  claim every path in guess.paths {
    if result and path.from != guess.gap {
      path.from == guess.invention?.spot and (old @traces)[path.to] is :fading(_, _)
    }
  }

  // Agreeing refreshes and fades the rest, just as any sentence does.
  claim every other: Spot {
    if result and other != guess.gap and (old @traces)[other] != :empty {
      @traces[other] == (old @traces)[other].after_sentence(are_linked(@links, guess.gap, other))
    }
  }

  // Her second fragment arrives where nothing was, with a path from the gap. Nothing else appears.
  claim if result and guess.invention is some(invention) {
    (old @traces)[invention.spot] == :empty
      and @traces[invention.spot] == :fading(:hers(invention.notion), 5)
      and guess.paths.has(Link { from: guess.gap, to: invention.spot })
  }

  claim every spot: Spot {
    if (old @traces)[spot] == :empty and spot != guess.invention?.spot { @traces[spot] == :empty }
  }

  claim every notion: Notion {
    is_brought = notion == guess.notion or notion == guess.invention?.notion
    @used.has(notion) == (old @used.has(notion) or (result and is_brought))
  }

  if not @can_accept(guess) { return false }
  sentence = Sentence { spot: guess.gap, motif: :hers(guess.notion), after: @way_to(guess.gap) }
  @links.extend(guess.paths)
  @used.push(guess.notion)
  if guess.invention is some(invention) {
    @used.push(invention.notion)
    @traces[invention.spot] = :fading(:hers(invention.notion), invention_vividness)
  }

  @traces = spoken(@traces, @links, sentence)
  @sentences.push(sentence)
  true
}

// Returns false, and changes nothing, if it has been done already or no sentence has been chosen.
pub fn Telling.shut_eyes(edit self) -> Bool {
  claim result == (not old @has_shut_eyes and old @sentences.size > 1)
  claim if result { @has_shut_eyes } else { identical(self, old self) }

  // Nothing changes but some rings: not what's been told, what has gone or what's in reach.
  claim @sentences == old @sentences and @links == old @links
  claim @dream == old @dream and @used == old @used
  claim every spot: Spot {
    if (old @traces)[spot] is :fading(motif, dashes) {
      gains = result and not are_linked(@links, @latest().spot, spot)
      @traces[spot] is :fading(held, now)
        and held == motif
        and now == dashes + (if gains { 1 } else { 0 })
    } else {
      @traces[spot] == (old @traces)[spot]
    }
  }

  if not @can_shut_eyes() { return false }
  latest = @latest().spot
  @traces = List.filled_by(spot_count, spot => {
    @traces[spot].with_dash_back(are_linked(@links, latest, spot))
  })

  @has_shut_eyes = true
  true
}

pub fn Telling.can_shut_eyes(self) -> Bool { not @has_shut_eyes and @sentences.size > 1 }
