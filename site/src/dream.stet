// A dream as it was on waking, and how one is woven from a number.
import random { Rng }
import ./days { Day }
import ./motifs { Image, Motif, Notion, Outline }
import ./spots { Link, Spot, all_spots, associates, distance, routes_from, spot_count }

pub const max_vividness = 7

// The number of sentences that a fragment can go without being refreshed before it's gone.
pub type Vividness = Int where 1 <= it <= max_vividness

// Something of hers that was told at breakfast and has come back in the night. `since` is the day
// that it came in.
pub data Echo { notion: Notion, since: Day }

pub type Content = image(Image) | echo(Echo)

pub data Fragment { content: Content, vividness: Vividness }

pub fn Fragment.motif(self) -> Motif {
  match @content {
    :image(image) => :dreamt(image)
    :echo(echo) => :hers(echo.notion)
  }
}

// The opening is what the dreamer woke up with, and the heart is the part that mattered. Neither
// is ever hers. Links only join fragments, and nothing is there twice.
pub data Dream {
  number: Int,
  fragments: List<Fragment?>,
  links: List<Link>,
  opening: Spot,
  heart: Spot,
}
  where fragments.size == spot_count
    and fragments[opening]?.content is some(:image(_))
    and fragments[heart]?.content is some(:image(_))
    and (every link in links {
      fragments[link.from] is not none and fragments[link.to] is not none
    })
    and (every later in 0..spot_count {
      every earlier in 0..later {
        fragments[later] is none or fragments[later]?.motif() != fragments[earlier]?.motif()
      }
    })

pub fn Dream.motif_at(self, spot: Spot) -> Motif? { @fragments[spot]?.motif() }

// This is none where something of hers has come back, since nothing was dreamt there.
pub fn Dream.image_at(self, spot: Spot) -> Image? {
  claim every image: Image { (result == image) == (@motif_at(spot) == :dreamt(image)) }

  if @fragments[spot]?.content is some(:image(image)) { image } else { none }
}

pub fn Dream.echo_at(self, spot: Spot) -> Echo? {
  claim every notion: Notion {
    (result?.notion == notion) == (@motif_at(spot) == :hers(notion))
  }

  if @fragments[spot]?.content is some(:echo(echo)) { echo } else { none }
}

// All of hers that has come back in this dream.
pub fn Dream.echoed(self) -> List<Notion> {
  claim every notion: Notion {
    result.has(notion) == (any spot: Spot { @motif_at(spot) == :hers(notion) })
  }

  all_spots.filter_map(spot => @echo_at(spot)?.notion)
}

const images_per_outline = 2
const fragment_count = images_per_outline * Outline.all.size
const loop_count = 5
const steps_to_heart = 5

// The same number always gives the same dream.
pub fn weave(number: Int) -> Dream {
  claim result.number == number
  claim every spot: Spot { result.echo_at(spot) is none }

  var rng = random.new(number)
  loop {
    if try_weaving(number, edit rng) is some(dream) { return dream }
  }
}

// This gives none if the web falls apart, or would be dull to tell.
fn try_weaving(number: Int, edit rng: Rng) -> Dream? {
  claim every spot: Spot { result?.echo_at(spot) is none }

  used = rng.sample(all_spots, fragment_count)
  links = spin_links(used, edit rng)
  opening = try used.first_where(spot => spot < 7 and associates(links, spot).size >= 3)
  routes = routes_from(links, opening)
  if routes.size < fragment_count { return none }
  way_to_heart = try routes.values().last_where(route => route.size == steps_to_heart + 1)

  var fragments = List<Fragment?>.filled(spot_count, none)
  for i, image in pick_images(edit rng) {
    invariant every fragment in fragments { fragment?.content is not some(:echo(_)) }

    // The way to the heart lasts long enough for someone who goes straight there.
    least = max(2, way_to_heart.find(used[i]) else 0)
    vividness = rng.between(least, max_vividness - 1)
    fragments[used[i]] = Fragment { content: :image(image), vividness }
  }

  Dream { number, fragments, links, opening, heart: way_to_heart[steps_to_heart] }
}

fn pick_images(edit rng: Rng) -> List<Image> {
  var images = List<Image>()
  for outline in Outline.all {
    images.append(rng.sample(Image.all.filter(it => it.outline == outline), images_per_outline))
  }

  images
}

// Joins neighbors into a tree, and then adds a few loops. Links between neighbors never cross.
fn spin_links(used: [Spot], edit rng: Rng) -> List<Link> {
  var possible = used.flat_map(from => {
    used.filter(to => from < to and distance(from, to) == 1).map(to => Link { from, to })
  })

  rng.shuffle(edit possible)

  var links = List<Link>(), spare = List<Link>()
  var tree_of = copy all_spots
  for link in possible {
    (kept, merged) = (tree_of[link.from], tree_of[link.to])
    if kept == merged { spare.push(link) } else { links.push(link) }
    tree_of = tree_of.map(tree => if tree == merged { kept } else { tree })
  }

  links + rng.sample(spare, min(loop_count, spare.size))
}
