// Before the Coffee Cools: tell a fading dream at breakfast.
import ./breakfast
import ./dream_view { DreamWeb }
import ./ending_view { Ending }
import ./listener_view { ListenerSeat }
import ./table_view { TellerSeat }

view Page() {
  <div class="page light">
    <header>
      <h1>"Before the Coffee Cools"</h1>
    </header>
    if breakfast.is_comparing { <Ending telling={breakfast.telling}/> } else { <Kitchen/> }
  </div>
}

view Kitchen() {
  <main class="kitchen">
    <DreamWeb/>
    <ListenerSeat/>
    <TellerSeat/>
  </main>
}
