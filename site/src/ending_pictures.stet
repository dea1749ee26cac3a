// The two pictures of the final comparison. They share a layout, so each spot can be compared.
import browser
import ./comparison { came_by_her_path, details, fate_of }
import ./layout { Layout }
import ./medallions { coral, gold, mist, paint_heart, paint_hers, paint_lost, paint_told }
import ./sky { paint_sky }
import ./spots { Link, all_spots }
import ./surface { Surface, ease }
import ./telling { Telling }
import ./web_picture { Thread, at_spot, paint_label, paint_link }

pub fn paint_dream_had(surface: Surface, telling: Telling) {
  (pen, dream) = (surface.pen, telling.dream)
  layout = Layout(dream.number, surface.width, surface.height)
  paint_sky(surface, dawn: 0.0)
  for link in dream.links {
    paint_link(pen, layout, link, Thread { color: "#8f96cf", width: 1.5 })
  }

  for spot in all_spots {
    motif = dream.motif_at(spot) else continue
    fate = fate_of(telling, spot)
    at_spot(pen, layout, spot, () => {
      match fate {
        :saved => paint_told(pen, motif)
        :hers(_) => paint_hers(pen, motif)
        :lost | :replaced(_) => paint_lost(pen, motif)
      }

      if spot == dream.heart { paint_heart(pen) }
    })

    color = match fate {
      :saved => gold
      :hers(_) => coral
      else => mist
    }

    paint_label(pen, layout, spot, motif.label(), color)
  }
}

// At first it all looks like the teller's own. As `age` passes a second, her share turns red.
pub fn paint_dream_told(surface: Surface, telling: Telling, age: F64) {
  layout = Layout(telling.dream.number, surface.width, surface.height)
  paint_sky(surface, dawn: 1.0)
  revealed = ease(age - 0.8)
  if revealed < 1.0 { paint_telling(surface, layout, telling, shows_credit: false) }
  surface.pen.global_alpha = revealed
  paint_telling(surface, layout, telling, shows_credit: true)
  surface.pen.global_alpha = 1
}

fn paint_telling(surface: Surface, layout: Layout, telling: Telling, shows_credit: Bool) {
  pen = surface.pen
  for sentence in telling.sentences {
    link = Link { from: telling.sentences[sentence.after else continue].spot, to: sentence.spot }
    color = if shows_credit and came_by_her_path(telling, sentence) { coral } else { gold }
    paint_link(pen, layout, link, Thread { color, width: 2.5 })
  }

  for detail in details(telling) {
    (spot, motif) = (detail.sentence.spot, detail.sentence.motif)
    is_hers = shows_credit and detail.credit != :dream
    at_spot(pen, layout, spot, () => {
      if is_hers { paint_hers(pen, motif) } else { paint_told(pen, motif) }
      if spot == telling.dream.heart { paint_heart(pen) }
    })

    paint_label(pen, layout, spot, motif.label(), if is_hers { coral } else { gold })
  }
}
