// Before the Coffee Cools: tell a fading dream at breakfast.
import ./breakfast
import ./dream_view { DreamWeb }
import ./listener_view { ListenerSeat }
import ./wording { sentence_text }

view Page() {
  live latest = breakfast.telling.latest()

  <div class="page light">
    <header>
      <h1>"Before the Coffee Cools"</h1>
    </header>
    <main class="kitchen">
      <DreamWeb/>
      <section class="table" aria-label="Your side of the table">
        <p class="spoken" role="status">"“{sentence_text(breakfast.telling, @latest)}”"</p>
      </section>
      <ListenerSeat/>
    </main>
  </div>
}
