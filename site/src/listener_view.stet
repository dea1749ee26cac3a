// The listener's side of the table: her picture, what she's saying, and the ways to answer.
import browser
import ./breakfast
import ./listener_picture { paint_listener, tilt_for }
import ./pointer
import ./presses
import ./remarks { remark }
import ./spots { Spot }
import ./surface { mix, next_surface }

pub view ListenerSeat() {
  live conversation = breakfast.conversation

  <section class="listener" aria-label="Your listener">
    <div class="window" style.--sentences="{@conversation.telling.sentences.size}"></div>
    <div class="bubble" class.guessing={@conversation.guess is not none}>
      <p role="status">{remark(@conversation)}</p>
      if @conversation.guess is some(guess) { <Answers gap={guess.gap}/> }
      if @conversation.is_over() {
        <div class="answers">
          <button class="primary" autofocus on.click={presses.compare()}>
            "See what you really dreamt"
          </button>
        </div>
      }
      <span class="tail"></span>
    </div>
    <canvas aria-hidden="true" on.mount={await animate(element)}></canvas>
    <p class="worries">
      "On her mind: {@conversation.listener.worries.map(worry => worry.title).join(" and ")}"
    </p>
  </section>
}

view Answers(gap: Spot) {
  fn answer(agrees: Bool) {
    if agrees { presses.accept() } else { presses.refuse() }
    pointer.return_focus()
  }

  <div class="answers">
    <button
      class="agree"
      on.pointerenter={pointer.attend_to(gap, is_finger: event.touch)}
      on.pointerleave={pointer.look_away_from(gap)}
      on.focus={pointer.attend_to(gap)}
      on.blur={pointer.look_away_from(gap)}
      on.click={answer(true)}
    >
      "Yes, that’s it"
    </button>
    <button on.click={answer(false)}>"No"</button>
  </div>
}

fn animate(canvas: HTMLCanvasElement) {
  var tilt = 0.0, last_seconds = 0.0
  loop {
    surface = await next_surface(canvas)
    mood = breakfast.conversation.mood()
    tilt = mix(tilt, tilt_for(mood), min(1.0, 6.0 * (surface.seconds - last_seconds)))
    last_seconds = surface.seconds
    paint_listener(surface, mood, tilt)
  }
}
