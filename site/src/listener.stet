// The listener, who fills gaps in the dream from whatever is on her own mind.
import random
import ./motifs { Notion, Outline, Worry }
import ./spots { Link, Spot, all_spots, are_linked, distance }
import ./telling { Guess, Invention, Telling }

const worry_count = 2

// Her paths are kept short, so that they look as though they belong.
const longest_path = 2

// She draws on her first worry before her second, and never repeats a guess that was refused.
pub data Listener { worries: List<Worry>, refused: List<Notion> = [] }

pub fn Listener.new(dream_number: Int) -> Listener {
  var rng = random.stream(dream_number, 1)
  Listener { worries: rng.sample(Worry.all, worry_count) }
}

// She asks about the gap that's closest to what has just been said.
pub fn Listener.guess(self, telling: Telling) -> Guess? {
  claim if result is some(guess) { @could_offer(guess, telling) }

  gaps = all_spots.filter(spot => telling.is_open_gap(spot))
  for gap in reverse gaps.sorted_by(spot => telling.way_to(spot) else 0) {
    if @guess_at(gap, telling) is some(guess) { return guess }
  }

  none
}

// A guess fits its gap, comes from one of her worries, and hasn't been refused before.
spec fn Listener.could_offer(self, guess: Guess, telling: Telling) -> Bool {
  telling.traces[guess.gap] == :gap(guess.notion.outline)
    and @worries.has(guess.notion.worry)
    and not @refused.has(guess.notion)
}

fn Listener.could_suggest(self, notion: Notion) -> Bool {
  @worries.has(notion.worry) and not @refused.has(notion)
}

fn Listener.guess_at(self, gap: Spot, telling: Telling) -> Guess? {
  claim if result is some(guess) { @could_offer(guess, telling) }

  :gap(outline) = telling.traces[gap] else return none
  notion = try @notion_for(outline, telling)
  invention = @invention_beside(gap, notion, telling)

  var paths = shortcuts_from(gap, 2, telling)
  if invention is some(invented) {
    paths.push(Link { from: gap, to: invented.spot })
    paths.append(shortcuts_from(invented.spot, 1, telling))
  }

  if paths.is_empty() { return none }
  Guess { gap, notion, paths, invention }
}

fn Listener.notion_for(self, outline: Outline, telling: Telling) -> Notion? {
  claim if result is some(notion) { notion.outline == outline and @could_suggest(notion) }

  for worry in @worries {
    for notion in Notion.all {
      if notion.worry == worry and notion.outline == outline and @is_unused(notion, telling) {
        return notion
      }
    }
  }

  none
}

fn Listener.is_unused(self, notion: Notion, telling: Telling) -> Bool {
  @could_suggest(notion) and not telling.used.has(notion)
}

// One thought leads her to another about the same worry, if there's room for it nearby.
fn Listener.invention_beside(self, gap: Spot, guessed: Notion, telling: Telling) -> Invention? {
  room = nearby(gap).filter(spot => telling.traces[spot] == :empty)
  spot = try room.min_by(spot => distance(gap, spot))
  related = Notion.all.filter(notion => {
    notion.worry == guessed.worry
      and notion.outline.kind != guessed.outline.kind
      and @is_unused(notion, telling)
  })

  var rng = random.stream(telling.dream.number, gap)
  Invention { spot, notion: try rng.choice(related) }
}

// She's trying to help, so her paths go to true fragments that are out of reach, and toward the
// heart.
fn shortcuts_from(from: Spot, count: Size, telling: Telling) -> List<Link> {
  var ends = nearby(from).filter(spot => {
    telling.traces[spot] is :fading(:dreamt(_), _) and not are_linked(telling.links, from, spot)
  })

  ends.sort_by(spot => (telling.can_tell(spot), distance(spot, telling.dream.heart)))
  ends.truncate(count)
  ends.map(to => Link { from, to })
}

fn nearby(spot: Spot) -> List<Spot> {
  all_spots.filter(other => 1 <= distance(spot, other) <= longest_path)
}
