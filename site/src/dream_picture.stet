// The dream as it's being told.
import browser
import ./conversation { Conversation }
import ./flourishes { paint_ripple, paint_scattering }
import ./layout { Layout }
import ./medallions {
  coral, gold, mint, mist, paint_chosen, paint_doomed, paint_fading, paint_gain, paint_gap,
  paint_guess, paint_heart, paint_told,
}
import ./preview { Preview }
import ./sky { paint_sky }
import ./spots { Link, Spot, all_spots, are_linked }
import ./surface { Pen, Surface, ease, mix }
import ./telling { Guess, Telling, max_sentences }
import ./traces { Trace }
import ./web_picture { Thread, at_spot, paint_outline, paint_label, paint_link }

const seconds_to_change = 0.9

// The picture moves from `before` to `now`, and `age` is the seconds since the telling changed.
// `preview` is what would follow from the spot that the teller is thinking of choosing.
pub data Scene {
  before: Telling,
  now: Telling,
  age: F64,
  guess: Guess? = none,
  preview: Preview? = none,
}

fn Scene.progress(self) -> F64 { ease(@age / seconds_to_change) }

// A ring that stays in the web changes smoothly. One that's coming or going keeps its dashes.
fn Scene.vividness_at(self, spot: Spot) -> F64 {
  (before, now) = (F64(@before.traces[spot].vividness()), F64(@now.traces[spot].vividness()))
  if before > 0.0 and now > 0.0 { mix(before, now, @progress()) } else { max(before, now) }
}

fn Scene.is_shutting_eyes(self) -> Bool {
  @now.has_shut_eyes and not @before.has_shut_eyes and @now.sentences == @before.sentences
}

// Her guess appears a moment after the sentence that prompted it.
fn Scene.guess_opacity(self) -> F64 {
  if @is_shutting_eyes() { 1.0 } else { ease((@age - 0.4) / seconds_to_change) }
}

pub fn paint_dream(surface: Surface, scene: Scene) {
  (pen, now) = (surface.pen, scene.now)
  layout = Layout(now.dream.number, surface.width, surface.height)
  spoken = mix(F64(scene.before.sentences.size), F64(now.sentences.size), scene.progress())
  paint_sky(surface, dawn: spoken / F64(max_sentences))
  for link in now.links { paint_link(pen, layout, link, thread_for(now, link)) }
  if scene.guess is some(guess) { paint_guessed_paths(surface, layout, scene, guess) }
  for spot in all_spots {
    vividness = scene.vividness_at(spot)
    dissolve(pen, scene, spot, telling => paint_trace(pen, layout, telling, spot, vividness))
  }

  if scene.preview is some(preview) { paint_preview(pen, layout, now, preview) }

  // The names come after every fragment, so that no neighbor's halo washes one out.
  for spot in all_spots {
    dissolve(pen, scene, spot, telling => paint_name(pen, layout, telling, spot))
  }

  if scene.guess is some(guess) { paint_guessed_fragment(pen, layout, scene, guess) }
  at_spot(pen, layout, now.dream.heart, () => paint_heart(pen))
  if not surface.is_calm { paint_flourishes(pen, layout, scene) }
}

fn paint_flourishes(pen: Pen, layout: Layout, scene: Scene) {
  told = scene.now.latest().spot
  for spot in all_spots {
    at_spot(pen, layout, spot, () => match (scene.before.traces[spot], scene.now.traces[spot]) {
      (was, now) if scene.is_shutting_eyes() => if now != was { paint_ripple(pen, mint, scene.age) }
      (:fading(_, _), :gap(_)) => paint_scattering(pen, seed: spot, age: scene.age)
      (_, :told(_)) if spot == told => paint_ripple(pen, gold, scene.age)
      (_, :fading(_, _)) if are_linked(scene.now.links, told, spot) => {
        paint_ripple(pen, mint, scene.age - 0.3)
      }
      else => {}
    })
  }
}

fn paint_preview(pen: Pen, layout: Layout, now: Telling, preview: Preview) {
  at_spot(pen, layout, preview.chosen, () => paint_chosen(pen))
  for spot in preview.lost { at_spot(pen, layout, spot, () => paint_doomed(pen)) }
  for spot in preview.refreshed {
    (was, refreshed) = (now.traces[spot], now.traces[spot].after_sentence(is_associate: true))
    at_spot(pen, layout, spot, () => paint_gain(pen, was.vividness(), refreshed.vividness()))
  }
}

// This shows where her guess would lead, but not the fragment that she'd slip in along with it.
fn paint_guessed_paths(surface: Surface, layout: Layout, scene: Scene, guess: Guess) {
  pen = surface.pen
  pen.save()
  pen.global_alpha = scene.guess_opacity()
  pen.line_dash_offset = -8.0 * surface.sway()
  for path in guess.paths {
    if path.from == guess.gap and scene.now.traces[path.to] != :empty {
      paint_link(pen, layout, path, Thread { color: coral, width: 2.0, dashes: [5.0, 7.0] })
    }
  }

  pen.restore()
}

fn paint_guessed_fragment(pen: Pen, layout: Layout, scene: Scene, guess: Guess) {
  pen.save()
  pen.global_alpha = scene.guess_opacity()
  at_spot(pen, layout, guess.gap, () => paint_guess(pen, guess.notion))
  paint_label(pen, layout, guess.gap, "{guess.notion.label}?", coral)
  pen.restore()
}

fn thread_for(telling: Telling, link: Link) -> Thread {
  match (telling.traces[link.from], telling.traces[link.to]) {
    (:told(_), :told(_)) => Thread { color: gold, width: 2.5 }
    (:gap(_), _) | (_, :gap(_)) => Thread { color: "#7078b8", width: 1.6, dashes: [0.1, 6.0] }
    (:told(_), _) | (_, :told(_)) => Thread { color: mist, width: 2.2 }
    else => Thread { color: "#6c74bd", width: 1.3 }
  }
}

// What stays at a spot is painted as it is now, and anything else dissolves into what follows.
fn dissolve(pen: Pen, scene: Scene, spot: Spot, paint: fn(Telling)) {
  (before, now) = (scene.before.traces[spot], scene.now.traces[spot])
  progress = scene.progress()
  if before == now or (before is :fading(_, _) and now is :fading(_, _)) { return paint(scene.now) }

  if progress < 1.0 {
    pen.global_alpha = 1.0 - progress
    paint(scene.before)
  }

  pen.global_alpha = progress
  paint(scene.now)
  pen.global_alpha = 1
}

fn paint_trace(pen: Pen, layout: Layout, telling: Telling, spot: Spot, vividness: F64) {
  match telling.traces[spot] {
    :empty => {}
    :fading(motif, _) => {
      at_spot(pen, layout, spot, () => paint_fading(pen, motif, vividness, telling.can_tell(spot)))
    }
    :gap(outline) => {
      at_spot(pen, layout, spot, () => paint_gap(pen))
      paint_outline(pen, layout, spot, outline.label)
    }
    :told(motif) => at_spot(pen, layout, spot, () => paint_told(pen, motif))
  }
}

fn paint_name(pen: Pen, layout: Layout, telling: Telling, spot: Spot) {
  motif = telling.traces[spot].motif() else return
  color = match telling.traces[spot] {
    :told(_) => gold
    else => if telling.can_tell(spot) { "#ffffff" } else { "#a3aae0" }
  }

  paint_label(pen, layout, spot, motif.label(), color)
}
