// The places on the page where a fragment can be, and the links between them. The spots form a
// honeycomb, whose seven columns hold three and four by turns.

pub const spot_count = 24

pub type Spot = Int where 0 <= it < spot_count

pub const all_spots: List<Spot> = List.filled_by(spot_count, spot => spot)

claim every spot: Spot { all_spots[spot] == spot and all_spots.has(spot) }

// Columns and rows both run from 0 to 6. A column has a spot in every other row.
pub fn cell_of(spot: Spot) -> (Int, Int) {
  square = 2 * spot + 1
  (square / 7, square % 7)
}

// The number of moves across the honeycomb from one spot to the other.
pub fn distance(from: Spot, to: Spot) -> Int {
  ((from_column, from_row), (to_column, to_row)) = (cell_of(from), cell_of(to))
  across = (from_column - to_column).abs()
  down = (from_row - to_row).abs()
  across + max(0, (down - across) / 2)
}

// A link can be followed either way.
pub data Link { from: Spot, to: Spot }

pub fn are_linked(links: [Link], one: Spot, other: Spot) -> Bool {
  claim result == (any link in links {
    (link.from == one and link.to == other) or (link.from == other and link.to == one)
  })

  links.has(Link { from: one, to: other }) or links.has(Link { from: other, to: one })
}

pub fn associates(links: [Link], spot: Spot) -> List<Spot> {
  all_spots.filter(other => are_linked(links, spot, other))
}

// A shortest route to each spot that the links lead to, nearest first. Each includes both its ends.
pub fn routes_from(links: [Link], start: Spot) -> Map<Spot, List<Spot>> {
  var routes = Map<Spot, List<Spot>>(), waiting = Deque<Spot>()
  routes[start] = [start]
  waiting.push_back(start)
  while waiting.pop_front() is some(spot) {
    for next in associates(links, spot) {
      if routes.has(next) { continue }
      routes[next] = routes[spot] + [next]
      waiting.push_back(next)
    }
  }

  routes
}

test "a spot in the middle has six neighbors, and one at the edge has fewer" {
  expect all_spots.filter(spot => distance(8, spot) == 1) == [4, 5, 7, 9, 11, 12]
  expect all_spots.filter(spot => distance(0, spot) == 1) == [1, 3, 4]
  expect distance(0, 23) == 6 and distance(3, 6) == 3
}

test "a route is the shortest, goes either way along a link, and never jumps" {
  links = [(0, 1), (1, 2), (2, 5), (5, 1), (7, 8)].map(((from, to)) => Link { from, to })
  routes = routes_from(links, 0)
  expect routes.keys() == [0, 1, 2, 5] and routes[5] == [0, 1, 5]
}
