// Before the Coffee Cools: tell a fading dream at breakfast.
import icons { Icon }
import widgets/toasts
import ./breakfast
import ./conversation { Conversation }
import ./diary_view { Diary }
import ./dream_view { DreamWeb }
import ./ending_view { Ending }
import ./help_view { Help }
import ./listener_view { ListenerSeat }
import ./presses
import ./shelf
import ./sitting { Sitting, resume }
import ./table_view { TellerSeat }
import ./week { Week }
import ./week_view { WeekReview }

// Whichever handler it is, it makes a move through these, whose claims say just what the move does.
claim never uses Sitting.make except [
  presses.press_spot,
  presses.accept,
  presses.refuse,
  presses.shut_eyes,
]

claim never uses Conversation.tell except [Sitting.make, resume]
claim never uses Conversation.accept except [Sitting.make, resume]
claim never uses Conversation.refuse except [Sitting.make, resume]
claim never uses Conversation.shut_eyes except [Sitting.make, resume]

// Every move is kept, and a tab that's behind never saves over what another has told.
claim never uses Sitting.make except [breakfast.make]
claim before shelf.keep(_) { breakfast.catch_up returned false }
claim never uses Storage.set except [shelf.keep]

// A week only begins as it's taken up from what's kept, or by starting it over once it has ended.
claim never uses Week.new except [shelf.recall, breakfast.start_week_over]

view Page() {
  // These are all that choose the screen. Closing Friday changes the day to none.
  task open_at_top {
    restart on breakfast.title, breakfast.day, breakfast.is_comparing

    Window.scroll("html", 0, 0)
  }

  <div class="page light">
    <TopBar/>
    if breakfast.finished_week is some(week) {
      <WeekReview key={week} week={week}/>
    } else if breakfast.is_comparing {
      <Ending key={breakfast.telling} telling={breakfast.telling}/>
    } else {
      <Kitchen key={(breakfast.title, breakfast.day)}/>
    }
    <toasts.ToastList/>
  </div>
}

view TopBar() {
  var is_helping = false
  var is_diary_open = false

  <header class.troubled={breakfast.trouble is not none}>
    <h1>"Before the Coffee Cools"</h1>
    <p class="notice" role="alert">{breakfast.trouble?.message else ""}</p>
    <button class="ghost" aria-label="How to play" on.click={@is_helping = true}>
      <Icon name={icons.circle_question_mark}/><span class="wide-only">"How to play"</span>
    </button>
    <button class="ghost" aria-label="Diary" on.click={@is_diary_open = true}>
      <Icon name={icons.book_open}/><span class="wide-only">"Diary"</span>
    </button>
    <button class="ghost" aria-label="Start a week" on.click={presses.start_week()}>
      <Icon name={icons.calendar_days}/><span class="wide-only">"Start a week"</span>
    </button>
    <button class="ghost" aria-label="New dream" on.click={presses.new_dream()}>
      <Icon name={icons.moon}/><span class="wide-only">"New dream"</span>
    </button>
  </header>
  if @is_helping { <Help on.close={@is_helping = false}/> }
  if @is_diary_open { <Diary on.close={@is_diary_open = false}/> }
}

view Kitchen() {
  // Nothing at the table starts the telling over, which would bring back what had faded.
  claim never uses Conversation.new except [shelf.recall]

  // A click on nothing, such as the second of a double click, leaves the keyboard in here.
  <main class="kitchen" tabindex="-1">
    <DreamWeb/>
    <ListenerSeat/>
    <TellerSeat/>
  </main>
}
