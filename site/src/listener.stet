// The listener, who fills gaps in the dream from whatever is on her own mind.
import random
import ./motifs { Notion, Outline, Worry }
import ./spots { Link, Spot, all_spots, are_linked, distance }
import ./telling { Guess, Invention, Telling }

const worry_count = 2

// Her paths are kept short, so that they look as though they belong.
const longest_path = 2

// She draws on her first worry before her second, and never repeats a guess that was refused.
pub data Listener { worries: List<Worry>, refused: List<Notion> = [] }

pub fn Listener.new(dream_number: Int) -> Listener {
  claim result.worries.size == 2 and result.refused == []

  var rng = random.stream(dream_number, 1)
  Listener { worries: rng.sample(Worry.all, worry_count) }
}

// She asks about the gap that's closest to what has just been said.
pub fn Listener.guess(self, telling: Telling) -> Guess? {
  claim if result is some(guess) { @could_offer(guess, telling) }
  claim every gap: Spot {
    if @has_idea_for(gap, telling) { result is not none }
  }

  gaps = all_spots.filter(spot => telling.is_open_gap(spot))
  ordered = gaps.sorted_by(spot => telling.way_to(spot) else 0)
  prove every gap: Spot {
    if telling.is_open_gap(gap) { ordered.has(gap) }
  }

  for at, gap in reverse ordered {
    invariant every tried in ordered[at..] { not @has_idea_for(tried, telling) }

    if @guess_at(gap, telling) is some(guess) { return guess }
  }

  none
}

// A guess fits its gap and can be accepted. Both it and the fragment that slips in with it come
// from one of her worries, and neither has been refused before.
pub spec fn Listener.could_offer(self, guess: Guess, telling: Telling) -> Bool {
  telling.traces[guess.gap] == :gap(guess.notion.outline)
    and telling.can_accept(guess)
    and @worries.has(guess.notion.worry)
    and not @refused.has(guess.notion)
    and (guess.invention is not some(invention)
      or (invention.notion.worry == guess.notion.worry and not @refused.has(invention.notion)))
}

// She's sure to speak up if she has a fresh notion that fits an open gap, and there's a fragment
// of the dream within two moves of it for a new path to lead to.
pub spec fn Listener.has_idea_for(self, gap: Spot, telling: Telling) -> Bool {
  telling.is_open_gap(gap)
    and (any notion: Notion {
      telling.traces[gap] == :gap(notion.outline)
        and @worries.has(notion.worry)
        and not @refused.has(notion)
        and not telling.used.has(notion)
    })
    and has_somewhere_to_lead(gap, telling)
}

spec fn has_somewhere_to_lead(from: Spot, telling: Telling) -> Bool {
  any spot: Spot {
    1 <= distance(from, spot) <= 2
      and telling.traces[spot] is :fading(_, _)
      and telling.dream.motif_at(spot) is not none
      and not are_linked(telling.links, from, spot)
  }
}

fn Listener.could_suggest(self, notion: Notion) -> Bool {
  @worries.has(notion.worry) and not @refused.has(notion)
}

fn Listener.guess_at(self, gap: Spot, telling: Telling) -> Guess? {
  proved require telling.is_open_gap(gap)
  claim if result is some(guess) { @could_offer(guess, telling) }
  claim if @has_idea_for(gap, telling) { result is not none }

  :gap(outline) = telling.traces[gap] else panic("an open gap is a gap")
  notion = try @notion_for(outline, telling)
  invention = @invention_beside(gap, notion, telling)

  var paths = shortcuts_from(gap, telling, count: 2, least_vividness: 1)
  if invention is some(invented) {
    paths.push(Link { from: gap, to: invented.spot })

    // Agreeing may take a dash from the end of this path, so it needs one to spare.
    paths.append(shortcuts_from(invented.spot, telling, count: 1, least_vividness: 2))
  }

  if paths.is_empty() { return none }
  prove paths[0].from == gap
  Guess { gap, notion, paths, invention }
}

fn Listener.notion_for(self, outline: Outline, telling: Telling) -> Notion? {
  claim if result is some(notion) { notion.outline == outline and @is_unused(notion, telling) }
  claim every notion: Notion {
    if notion.outline == outline and @is_unused(notion, telling) { result is not none }
  }

  for worry in @worries {
    for notion in Notion.all {
      if notion.worry == worry and notion.outline == outline and @is_unused(notion, telling) {
        return notion
      }
    }
  }

  none
}

fn Listener.is_unused(self, notion: Notion, telling: Telling) -> Bool {
  @could_suggest(notion) and not telling.used.has(notion)
}

// One thought leads her to another about the same worry, if there's room for it nearby.
fn Listener.invention_beside(self, gap: Spot, guessed: Notion, telling: Telling) -> Invention? {
  claim if result is some(invention) {
    telling.traces[invention.spot] == :empty
      and invention.notion != guessed
      and invention.notion.worry == guessed.worry
      and @is_unused(invention.notion, telling)
  }

  room = nearby(gap).filter(spot => telling.traces[spot] == :empty)
  spot = try room.min_by(spot => distance(gap, spot))
  related = Notion.all.filter(notion => {
    notion.worry == guessed.worry
      and notion.outline.kind != guessed.outline.kind
      and @is_unused(notion, telling)
  })

  var rng = random.stream(telling.dream.number, gap)
  Invention { spot, notion: try rng.choice(related) }
}

// She's trying to help, so her paths go to fragments of the dream that are out of reach, and toward
// the heart. She can't tell what came back in the night from the rest.
fn shortcuts_from(from: Spot, telling: Telling, count: Size, least_vividness: Int) -> List<Link> {
  claim every path in result {
    path.from == from
      and telling.dream.motif_at(path.to) is not none
      and telling.traces[path.to] is :fading(_, vividness)
      and vividness >= least_vividness
      and not are_linked(telling.links, from, path.to)
  }

  claim if count > 0 and least_vividness == 1 and has_somewhere_to_lead(from, telling) {
    not result.is_empty()
  }

  var ends = nearby(from).filter(spot => {
    telling.dream.motif_at(spot) is not none
      and telling.traces[spot] is :fading(_, vividness)
      and vividness >= least_vividness
      and not are_linked(telling.links, from, spot)
  })

  ends.sort_by(spot => (telling.can_tell(spot), distance(spot, telling.dream.heart)))
  ends.truncate(count)
  ends.map(to => Link { from, to })
}

fn nearby(spot: Spot) -> List<Spot> {
  claim every other: Spot { result.has(other) == (1 <= distance(spot, other) <= 2) }

  all_spots.filter(other => 1 <= distance(spot, other) <= longest_path)
}
