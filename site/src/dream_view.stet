// The dream on its canvas, with an invisible button over each fragment.
import browser
import widgets/list_keys
import ./breakfast
import ./conversation { Conversation }
import ./dream_picture { Scene, paint_dream }
import ./layout { share_of }
import ./pointer
import ./presses
import ./spots { Spot, all_spots, spot_count }
import ./surface { next_surface }

pub view DreamWeb() {
  <section class="web" aria-label="The dream">
    <canvas aria-hidden="true" on.mount={await animate(element)}></canvas>
    for spot in all_spots {
      if breakfast.telling.traces[spot] != :empty { <Fragment spot={spot}/> }
    }
  </section>
}

view Fragment(spot: Spot) {
  // Not every browser's click says that it came from a finger. A key's click has a count of 0.
  var was_touched = false

  live share = share_of(breakfast.telling.dream.number, spot)
  live can_choose = breakfast.telling.can_tell(spot) or breakfast.conversation.guess?.gap == spot

  <button
    id="spot-{spot}"
    class="fragment"
    class.in-reach={@can_choose}
    style.--along="{100.0 * @share.0}%"
    style.--across="{100.0 * @share.1}%"
    aria-label={name_of(breakfast.conversation, spot)}
    tabindex={if @can_choose { 0 } else { -1 }}
    on.pointerenter={pointer.attend_to(spot, is_finger: event.touch)}
    on.pointerleave={pointer.look_away_from(spot)}
    on.focus={pointer.attend_to(spot)}
    on.blur={pointer.look_away_from(spot)}
    on.keydown={look_around(spot, event)}
    on.pointerdown={@was_touched = event.touch}
    on.click={presses.press_spot(
      spot,
      is_finger: event.touch or (@was_touched and event.click_count > 0),
    )}
  ></button>
}

// Tab stops only at what can be chosen, so the arrows go through all that can be pointed at.
fn look_around(from: Spot, event: KeyEvent) {
  if event.alt or event.ctrl or event.meta { return }
  move =
    (list_keys.move_for(event.key, :column) else list_keys.move_for(event.key, :row)) else return
  traces = breakfast.telling.traces
  next = list_keys.item_after(move, from, spot_count, :wrap, spot => traces[spot] != :empty)
  if next is some(spot) { Window.focus("spot-{spot}") }
  event.prevent_default()
}

// All that the picture says about a spot, for someone who can't see it.
fn name_of(conversation: Conversation, spot: Spot) -> Text {
  telling = conversation.telling
  state = match telling.traces[spot] {
    :empty => ""
    :gap(_) if conversation.guess is some(guess) and guess.gap == spot => {
      "{guess.notion.label}, her guess"
    }
    :gap(outline) => "{outline.description}, faded"
    :told(motif) => "{motif.label()}, told"
    :fading(motif, vividness) => {
      reach = if telling.can_tell(spot) { "" } else { ", out of reach" }
      "{motif.label()}, vividness {vividness}{reach}"
    }
  }

  if spot == telling.dream.heart { "{state}, the heart" } else { state }
}

fn animate(canvas: HTMLCanvasElement) {
  var scene = Scene { before: breakfast.telling, now: breakfast.telling, age: 0.0 }
  var changed_at = 0.0
  loop {
    surface = await next_surface(canvas)
    if breakfast.telling != scene.now {
      scene.before = replace(edit scene.now, breakfast.telling)
      changed_at = surface.seconds
    }

    scene.guess = breakfast.conversation.guess
    scene.preview = pointer.preview
    scene.age = surface.seconds - changed_at
    paint_dream(surface, scene)
  }
}
