// Looks for a way to save as much of a dream as possible without any help.
import ./dream { Dream }
import ./spots { all_spots }
import ./telling { Telling }

// The search keeps only this many tellings at each length, so a longer one may exist.
const breadth = 120

// Whatever this finds is a Telling, so it was reached by the rules and a player can repeat it.
pub fn best_telling(dream: Dream) -> Telling {
  var promising: List<Telling> = [Telling(dream)]
  loop {
    var longer = promising.flat_map(telling => all_spots.filter_map(spot => telling.after(spot)))
    if longer.is_empty() { return promising[0] }
    longer.sort_by(telling => -promise_of(telling))
    longer.truncate(breadth)
    promising = longer
  }
}

// What's in reach is worth more than what may fade before it can be reached.
fn promise_of(telling: Telling) -> Int {
  all_spots.sum(
    spot => telling.traces[spot].vividness() * (if telling.can_tell(spot) { 2 } else { 1 })
  )
}
