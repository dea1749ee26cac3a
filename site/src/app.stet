// Before the Coffee Cools: tell a fading dream at breakfast.
import icons { Icon }
import widgets/toasts
import ./breakfast
import ./dream_view { DreamWeb }
import ./ending_view { Ending }
import ./listener_view { ListenerSeat }
import ./table_view { TellerSeat }

view Page() {
  <div class="page light">
    <header>
      <h1>"Before the Coffee Cools"</h1>
      <button class="ghost" on.click={breakfast.dream_again()}>
        <Icon name={icons.moon}/><span>"New dream"</span>
      </button>
    </header>
    if breakfast.is_comparing {
      <Ending telling={breakfast.telling}/>
    } else {
      <Kitchen key={breakfast.telling.dream.number}/>
    }
    <toasts.ToastList/>
  </div>
}

view Kitchen() {
  <main class="kitchen">
    <DreamWeb/>
    <ListenerSeat/>
    <TellerSeat/>
  </main>
}
