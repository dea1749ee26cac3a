// What a choice would do. The hint and the picture both show just this.
import ./conversation { Conversation }
import ./spots { Spot, all_spots, are_linked }

pub data Preview { chosen: Spot, refreshed: List<Spot>, lost: List<Spot> }

// This is none unless the spot has a lit fragment or her guess.
pub fn preview_of(conversation: Conversation, chosen: Spot) -> Preview? {
  claim (result is none) == (conversation.after(chosen) is none)
  claim if result is some(preview) { preview.chosen == chosen }
  claim every spot: Spot {
    if result is some(preview) and conversation.after(chosen) is some(next) {
      (was, would_be) = (conversation.telling.traces[spot], next.traces[spot])
      preview.lost.has(spot) == (was.motif() is not none and would_be.motif() is none)
        and preview.refreshed.has(spot) == (0 < was.vividness() <= would_be.vividness())
    }
  }

  // It never gives away her second fragment.
  claim if result is some(preview) and conversation.guess?.invention is some(second) {
    second.spot != chosen
      and not preview.refreshed.has(second.spot)
      and not preview.lost.has(second.spot)
  }

  after = try conversation.after(chosen)
  fading = all_spots.filter(spot => conversation.telling.traces[spot] is :fading(_, _))
  refreshed = fading.filter(spot => spot != chosen and are_linked(after.links, chosen, spot))
  lost = fading.filter(spot => after.traces[spot] is :gap(_))
  prove every spot: Spot {
    fading.has(spot) == (conversation.telling.traces[spot] is :fading(_, _))
  }

  prove every spot: Spot {
    lost.has(spot) == (fading.has(spot) and after.traces[spot] is :gap(_))
  }

  prove every spot: Spot {
    refreshed.has(spot)
      == (fading.has(spot) and spot != chosen and are_linked(after.links, chosen, spot))
  }

  Preview { chosen, refreshed, lost }
}
