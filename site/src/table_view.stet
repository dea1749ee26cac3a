// The teller's side of the table: the coffee, the latest sentence, a hint and a moment to stop.
import browser
import ./breakfast
import ./cup_picture { paint_cup }
import ./hints { hint }
import ./pointer
import ./presses
import ./surface { next_surface }
import ./telling { max_sentences }
import ./wording { sentence_text }

pub view TellerSeat() {
  live telling = breakfast.telling
  live left = @telling.sentences_left()

  <section class="teller" aria-label="Your side of the table">
    <figure class="coffee">
      <canvas aria-hidden="true" on.mount={await animate(element)}></canvas>
      <figcaption>
        if @left == 0 { "Stone cold" } else { "{@left.with_noun("sentence", "sentences")} left" }
      </figcaption>
    </figure>
    if breakfast.day is some(day) { <p class="day">{day.title}</p> }
    <div class="words">
      <div role="status">
        <p class="spoken" key={@left}>"“{sentence_text(@telling, @telling.latest())}”"</p>
      </div>
      <p class="hint" class.tapped={pointer.is_awaiting_tap and pointer.preview is not none}>
        {hint(breakfast.conversation, pointer.attention, pointer.is_awaiting_tap)}
      </p>
    </div>
    <button
      class="primary shut-eyes"
      disabled={not breakfast.conversation.can_shut_eyes()}
      on.click={
        presses.shut_eyes()
        pointer.return_focus()
      }
    >
      "Shut your eyes"
    </button>
  </section>
}

fn animate(canvas: HTMLCanvasElement) {
  loop {
    surface = await next_surface(canvas)
    paint_cup(surface, warmth: F64(breakfast.telling.sentences_left()) / F64(max_sentences - 1))
  }
}
