// Before the Coffee Cools: tell a fading dream at breakfast.
import ./dream_view { DreamWeb }
import ./listener_view { ListenerSeat }
import ./table_view { TellerSeat }

view Page() {
  <div class="page light">
    <header>
      <h1>"Before the Coffee Cools"</h1>
    </header>
    <main class="kitchen">
      <DreamWeb/>
      <TellerSeat/>
      <ListenerSeat/>
    </main>
  </div>
}
