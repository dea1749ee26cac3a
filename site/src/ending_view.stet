// The final comparison: the dream that was told, beside the dream that was had.
import browser
import widgets/toasts
import ./best_telling { best_telling }
import ./breakfast
import ./comparison { Tally, details, fate_of, tally }
import ./ending_pictures { paint_dream_had, paint_dream_told }
import ./presses
import ./surface { next_surface }
import ./telling { Telling }
import ./verdict { challenge, credit_text, fate_text, headline, heart_text }
import ./wording { dream_text, sentence_text }

pub view Ending(telling: Telling) {
  <main>
    <Comparison telling={telling} when={breakfast.day?.title}>
      <button on.click={presses.tell_again()}>"Tell it again"</button>
      <CopyLink/>
      <button class="primary" on.click={presses.go_back_to_sleep()}>"Go back to sleep"</button>
    </Comparison>
  </main>
}

// `children` are the buttons that lead on from it.
pub view Comparison(telling: Telling, when: Text?, children: view()) {
  live counted = tally(telling)
  live unaided = best_telling(telling.dream).sentences.size

  <div class="ending summary">
    <header>
      if when is some(day) { <p class="when">{day}</p> }
      <h2 tabindex="-1" autofocus>{headline(@counted)}</h2>
      <p class="heart">{heart_text(telling)}</p>
      <TallyList counted={@counted}/>
      <div class="again">
        <p>{challenge(telling, @unaided)}</p>
        children()
      </div>
    </header>
    <DreamHad telling={telling}/>
    <DreamTold telling={telling}/>
  </div>
}

pub view TallyList(counted: Tally) {
  <ul class="tally">
    <li class="saved">"{counted.saved} saved"</li>
    <li class="lost">"{counted.lost} lost"</li>
    <li class="hers">"{counted.hers} hers"</li>
  </ul>
}

pub view CopyLink() {
  <button on.click={copy_link()}>"Copy a link to it"</button>
}

action copy_link() {
  skip if running

  if await Clipboard.write(window.location.href) {
    what = if breakfast.title is :week(_) {
      "begins the same week"
    } else {
      "wakes from the same dream"
    }

    toasts.show("Copied. Whoever opens the link {what}.")
  } else {
    toasts.show("That couldn’t be copied, but the address bar has the same link.", kind: :warning)
  }
}

view DreamHad(telling: Telling) {
  <section class="had">
    <h3>"The dream you had"</h3>
    <canvas
      aria-hidden="true"
      on.mount={loop { paint_dream_had(await next_surface(element), telling) }}
    ></canvas>
    <ol>
      for i, line in dream_text(telling.dream) key i {
        fate = fate_of(telling, line.0)
        <li
          class={match fate {
            :saved => "saved"
            :hers(_) => "hers"
            else => "lost"
          }}
        >
          <p>{line.1}</p>
          <small>{fate_text(fate)}</small>
        </li>
      }
    </ol>
  </section>
}

view DreamTold(telling: Telling) {
  <section class="told">
    <h3>"The dream you told"</h3>
    <PictureOfTold telling={telling}/>
    <ol>
      for i, detail in details(telling) key i {
        <li class={if detail.credit == :dream { "saved" } else { "hers" }}>
          <p>{sentence_text(telling, detail.sentence)}</p>
          <small>{credit_text(telling, detail)}</small>
        </li>
      }
    </ol>
  </section>
}

pub view PictureOfTold(telling: Telling) {
  <canvas aria-hidden="true" on.mount={await reveal_credit(element, telling)}></canvas>
}

fn reveal_credit(canvas: HTMLCanvasElement, telling: Telling) {
  start = (await next_surface(canvas)).seconds
  loop {
    surface = await next_surface(canvas)
    paint_dream_told(surface, telling, age: surface.seconds - start)
  }
}
