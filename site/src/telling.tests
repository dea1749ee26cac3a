import ./dream { weave }
import ./samples { small_dream }
import ./spots { all_spots, routes_from }

// In order, these are the fox, the moon, the piano, the owl, the candle and the boat.
fn vividness(telling: Telling) -> List<Int> {
  [1, 2, 5, 3, 7, 8].map(spot => telling.traces[spot].vividness())
}

test "a sentence saves one fragment, refreshes its associates and lets the rest fade" {
  var telling = Telling(small_dream())
  expect vividness(telling) == [5, 3, 6, 3, 1, 5]
  expect telling.tell(1)
  expect telling.traces[1] == :told(:dreamt(:fox))
  expect vividness(telling) == [0, 5, 5, 2, 0, 4]
}

test "only what's linked to something told can be told, and only once" {
  var telling = Telling(small_dream())
  expect all_spots.filter(spot => telling.can_tell(spot)) == [1, 3]
  expect not telling.tell(2) and not telling.tell(0) and not telling.tell(20)
  expect telling.tell(1) and not telling.tell(1)
  expect all_spots.filter(spot => telling.can_tell(spot)) == [2, 3]
}

test "a faded fragment isn't refreshed by its associate, and cuts off what's behind it" {
  var telling = Telling(small_dream())
  expect telling.tell(1) and telling.tell(3)
  expect telling.traces[7] == :gap(:glowing)
  expect not telling.tell(7) and not telling.tell(8)
}

test "someone who goes straight for the heart always gets there" (number: Int) {
  dream = weave(number)
  var telling = Telling(dream)
  for spot in routes_from(dream.links, dream.opening)[dream.heart][1..] {
    expect telling.tell(spot)
  }
}
