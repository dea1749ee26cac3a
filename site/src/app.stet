// Before the Coffee Cools: tell a fading dream at breakfast.
import icons { Icon }
import widgets/toasts
import ./breakfast
import ./dream_view { DreamWeb }
import ./ending_view { Ending }
import ./help_view { Help }
import ./listener_view { ListenerSeat }
import ./table_view { TellerSeat }

view Page() {
  <div class="page light">
    <TopBar/>
    if breakfast.is_comparing {
      <Ending telling={breakfast.telling}/>
    } else {
      <Kitchen key={breakfast.telling.dream.number}/>
    }
    <toasts.ToastList/>
  </div>
}

view TopBar() {
  var is_helping = false

  <header>
    <h1>"Before the Coffee Cools"</h1>
    <button class="ghost" aria-label="How to play" on.click={@is_helping = true}>
      <Icon name={icons.circle_question_mark}/><span class="wide-only">"How to play"</span>
    </button>
    <button class="ghost" aria-label="New dream" on.click={breakfast.dream_again()}>
      <Icon name={icons.moon}/><span class="wide-only">"New dream"</span>
    </button>
  </header>
  if @is_helping { <Help on.close={@is_helping = false}/> }
}

view Kitchen() {
  <main class="kitchen">
    <DreamWeb/>
    <ListenerSeat/>
    <TellerSeat/>
  </main>
}
