// The final comparison: the dream that was told, beside the dream that was had.
import browser
import ./comparison { details, fate_of, tally }
import ./ending_pictures { paint_dream_had, paint_dream_told }
import ./surface { next_surface }
import ./telling { Telling }
import ./verdict { credit_text, fate_text, headline, heart_text }
import ./wording { dream_text, sentence_text }

pub view Ending(telling: Telling) {
  live counted = tally(telling)

  <main class="ending">
    <header>
      <h2 tabindex="-1" autofocus>{headline(@counted)}</h2>
      <p class="heart">{heart_text(telling)}</p>
      <ul class="tally">
        <li class="saved">"{@counted.saved} saved"</li>
        <li class="lost">"{@counted.lost} lost"</li>
        <li class="hers">"{@counted.hers} hers"</li>
      </ul>
    </header>
    <DreamHad telling={telling}/>
    <DreamTold telling={telling}/>
  </main>
}

view DreamHad(telling: Telling) {
  <section class="had">
    <h3>"The dream you had"</h3>
    <canvas
      aria-hidden="true"
      on.mount={loop { paint_dream_had(await next_surface(element), telling) }}
    ></canvas>
    <ol>
      for i, line in dream_text(telling.dream) key i {
        fate = fate_of(telling, line.0)
        <li class={if fate == :saved { "saved" } else { "lost" }}>
          <p>{line.1}</p>
          <small>{fate_text(fate)}</small>
        </li>
      }
    </ol>
  </section>
}

view DreamTold(telling: Telling) {
  <section class="told">
    <h3>"The dream you told"</h3>
    <canvas aria-hidden="true" on.mount={await reveal_credit(element, telling)}></canvas>
    <ol>
      for i, detail in details(telling) key i {
        <li class={if detail.credit == :dream { "saved" } else { "hers" }}>
          <p>{sentence_text(telling, detail.sentence)}</p>
          <small>{credit_text(telling, detail)}</small>
        </li>
      }
    </ol>
  </section>
}

fn reveal_credit(canvas: HTMLCanvasElement, telling: Telling) {
  start = (await next_surface(canvas)).seconds
  loop {
    surface = await next_surface(canvas)
    paint_dream_told(surface, telling, age: surface.seconds - start)
  }
}
