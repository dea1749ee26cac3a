// A dream as it was on waking, and how one is woven from a number.
import random { Rng }
import ./motifs { Image, Outline }
import ./spots { Link, Spot, all_spots, associates, distance, routes_from, spot_count }

pub const max_vividness = 7

// The number of sentences that a fragment can go without being refreshed before it's gone.
pub type Vividness = Int where 1 <= it <= max_vividness

pub data Fragment { image: Image, vividness: Vividness }

// The opening is what the dreamer woke up with, and the heart is the part that mattered. Links
// only join fragments, and no image is there twice.
pub data Dream {
  number: Int,
  fragments: List<Fragment?>,
  links: List<Link>,
  opening: Spot,
  heart: Spot,
}
  where fragments.size == spot_count
    and fragments[opening] is not none
    and fragments[heart] is not none
    and (every link in links {
      fragments[link.from] is not none and fragments[link.to] is not none
    })
    and (every later in 0..spot_count {
      every earlier in 0..later {
        fragments[later] is none or fragments[later]?.image != fragments[earlier]?.image
      }
    })

pub fn Dream.image_at(self, spot: Spot) -> Image? {
  claim if @fragments[spot] is some(fragment) { result == fragment.image } else { result is none }

  @fragments[spot]?.image
}

const images_per_outline = 2
const fragment_count = images_per_outline * Outline.all.size
const loop_count = 5
const steps_to_heart = 5

// The same number always gives the same dream.
pub fn weave(number: Int) -> Dream {
  claim result.number == number

  var rng = random.new(number)
  loop {
    if try_weaving(number, edit rng) is some(dream) { return dream }
  }
}

// This gives none if the web falls apart, or would be dull to tell.
fn try_weaving(number: Int, edit rng: Rng) -> Dream? {
  used = rng.sample(all_spots, fragment_count)
  links = spin_links(used, edit rng)
  opening = try used.first_where(spot => spot < 7 and associates(links, spot).size >= 3)
  routes = routes_from(links, opening)
  if routes.size < fragment_count { return none }
  way_to_heart = try routes.values().last_where(route => route.size == steps_to_heart + 1)

  var fragments = List<Fragment?>.filled(spot_count, none)
  for i, image in pick_images(edit rng) {
    // The way to the heart lasts long enough for someone who goes straight there.
    least = max(2, way_to_heart.find(used[i]) else 0)
    fragments[used[i]] = Fragment { image, vividness: rng.between(least, max_vividness - 1) }
  }

  Dream { number, fragments, links, opening, heart: way_to_heart[steps_to_heart] }
}

fn pick_images(edit rng: Rng) -> List<Image> {
  var images = List<Image>()
  for outline in Outline.all {
    images.append(rng.sample(Image.all.filter(it => it.outline == outline), images_per_outline))
  }

  images
}

// Joins neighbors into a tree, and then adds a few loops. Links between neighbors never cross.
fn spin_links(used: [Spot], edit rng: Rng) -> List<Link> {
  var possible = used.flat_map(from => {
    used.filter(to => from < to and distance(from, to) == 1).map(to => Link { from, to })
  })

  rng.shuffle(edit possible)

  var links = List<Link>(), spare = List<Link>()
  var tree_of = copy all_spots
  for link in possible {
    (kept, merged) = (tree_of[link.from], tree_of[link.to])
    if kept == merged { spare.push(link) } else { links.push(link) }
    tree_of = tree_of.map(tree => if tree == merged { kept } else { tree })
  }

  links + rng.sample(spare, min(loop_count, spare.size))
}
