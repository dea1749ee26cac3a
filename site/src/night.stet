// What a night does: her details get into the next dream, and a saved heart makes it more vivid.
import ./days { Day }
import ./dream { Dream, Echo, Fragment }
import ./motifs { Notion, Outline }
import ./spots { Spot, all_spots, routes_from }
import ./telling { Sentence, Telling }

// `woven` is what would have been dreamt but for the telling, which was on `day`.
pub fn after_night(woven: Dream, telling: Telling, day: Day) -> Dream {
  spec extra_dashes = if telling.has_saved_heart() { 1 } else { 0 }

  claim has_shape_of(result, woven, extra_dashes)
  claim only_told_came_back(result, woven, telling, day)
  claim every sentence in telling.sentences {
    if sentence.motif is :hers(notion) { came_back_if_it_could(notion, result) }
  }

  var dream = copy woven
  echoes = echoes_of(telling, day)
  for at, echo in echoes {
    invariant has_shape_of(dream, woven, 0) and only_told_came_back(dream, woven, telling, day)
    invariant every earlier in echoes[..at] { came_back_if_it_could(earlier.notion, dream) }

    spot = place_for(echo.notion.outline, dream) else continue
    dream = with_echo(dream, spot, echo)
  }

  if telling.has_saved_heart() { more_vivid(dream) } else { dream }
}

spec fn has_shape_of(dream: Dream, woven: Dream, extra_dashes: Int) -> Bool {
  dream.number == woven.number
    and dream.links == woven.links
    and dream.opening == woven.opening
    and dream.heart == woven.heart
    and (every spot: Spot {
      if woven.fragments[spot] is some(was) {
        dream.fragments[spot] is some(now)
          and now.vividness == was.vividness + extra_dashes
          and now.motif().outline() == was.motif().outline()
      } else {
        dream.fragments[spot] is none
      }
    })
}

spec fn only_told_came_back(dream: Dream, woven: Dream, telling: Telling, day: Day) -> Bool {
  every spot: Spot {
    dream.fragments[spot]?.content == woven.fragments[spot]?.content
      or (dream.echo_at(spot) is some(echo) and was_told(echo, telling, day))
  }
}

spec fn was_told(echo: Echo, telling: Telling, day: Day) -> Bool {
  any sentence in telling.sentences {
    sentence.motif == :hers(echo.notion)
      and if telling.dream.echo_at(sentence.spot) is some(earlier) {
        echo == earlier
      } else {
        echo.since == day
      }
  }
}

// It's in the dream, or else no image with its outline is left but the opening and the heart.
spec fn came_back_if_it_could(notion: Notion, dream: Dream) -> Bool {
  (any spot: Spot { dream.motif_at(spot) == :hers(notion) })
    or (every spot: Spot {
      dream.image_at(spot)?.outline != notion.outline
        or spot == dream.opening
        or spot == dream.heart
    })
}

// Each detail of hers, in the order that it was told.
fn echoes_of(telling: Telling, day: Day) -> List<Echo> {
  claim every echo in result { was_told(echo, telling, day) }
  claim every sentence in telling.sentences {
    if sentence.motif is :hers(notion) {
      any echo in result { echo.notion == notion }
    }
  }

  telling.sentences.filter_map(sentence => echo_of(sentence, telling.dream, day))
}

// One that had come back before keeps the day that it came in.
fn echo_of(sentence: Sentence, dream: Dream, day: Day) -> Echo? {
  :hers(notion) = sentence.motif else return none
  Echo { notion, since: dream.echo_at(sentence.spot)?.since else day }
}

fn place_for(outline: Outline, dream: Dream) -> Spot? {
  claim if result is some(spot) { can_displace(outline, spot, dream) }
  claim every spot: Spot {
    if can_displace(outline, spot, dream) { result is not none }
  }

  routes = routes_from(dream.links, dream.opening)
  places = all_spots.filter(spot => can_displace(outline, spot, dream))
  places.min_by(
    spot => (routes[spot].size, dream.image_at(spot)?.label else panic("it was dreamt"))
  )
}

fn can_displace(outline: Outline, spot: Spot, dream: Dream) -> Bool {
  dream.image_at(spot)?.outline == outline and spot != dream.opening and spot != dream.heart
}

fn with_echo(take dream: Dream, spot: Spot, echo: Echo) -> Dream {
  displaced = dream.fragments[spot] else panic("an echo takes the place of a fragment")
  var fragments = copy dream.fragments
  fragments[spot] = Fragment { ..displaced, content: :echo(echo) }
  Dream { ..dream, fragments }
}

// A dream is woven with a dash to spare in every ring.
fn more_vivid(dream: Dream) -> Dream {
  fragments = dream.fragments.map(fragment => {
    fragment.map(it => Fragment { ..it, vividness: it.vividness + 1 })
  })

  Dream { ..dream, fragments }
}
