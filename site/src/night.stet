// What a night does: her details get into the next dream, and a saved heart makes it more vivid.
import ./days { Day }
import ./dream { Dream, Echo, Fragment }
import ./motifs { Outline }
import ./spots { Spot, all_spots, routes_from }
import ./telling { Sentence, Telling }

// `woven` is what would have been dreamt but for the telling, which was on `day`.
pub fn after_night(woven: Dream, telling: Telling, day: Day) -> Dream {
  var dream = copy woven
  for echo in echoes_of(telling, day) {
    spot = place_for(echo.notion.outline, dream) else continue
    dream = with_echo(dream, spot, echo)
  }

  if telling.has_saved_heart() { more_vivid(dream) } else { dream }
}

// Each detail of hers, in the order that it was told.
fn echoes_of(telling: Telling, day: Day) -> List<Echo> {
  telling.sentences.filter_map(sentence => echo_of(sentence, telling.dream, day))
}

// One that had come back before keeps the day that it came in.
fn echo_of(sentence: Sentence, dream: Dream, day: Day) -> Echo? {
  :hers(notion) = sentence.motif else return none
  Echo { notion, since: dream.echo_at(sentence.spot)?.since else day }
}

fn place_for(outline: Outline, dream: Dream) -> Spot? {
  routes = routes_from(dream.links, dream.opening)
  places = all_spots.filter(spot => can_displace(outline, spot, dream))
  places.min_by(
    spot => (routes[spot].size, dream.image_at(spot)?.label else panic("it was dreamt"))
  )
}

fn can_displace(outline: Outline, spot: Spot, dream: Dream) -> Bool {
  dream.image_at(spot)?.outline == outline and spot != dream.opening and spot != dream.heart
}

fn with_echo(take dream: Dream, spot: Spot, echo: Echo) -> Dream {
  displaced = dream.fragments[spot] else panic("an echo takes the place of a fragment")
  var fragments = copy dream.fragments
  fragments[spot] = Fragment { ..displaced, content: :echo(echo) }
  Dream { ..dream, fragments }
}

// A dream is woven with a dash to spare in every ring.
fn more_vivid(dream: Dream) -> Dream {
  fragments = dream.fragments.map(fragment => {
    fragment.map(it => Fragment { ..it, vividness: it.vividness + 1 })
  })

  Dream { ..dream, fragments }
}
