// The whole week, once Friday is closed.
import ./comparison { tally }
import ./days { Day }
import ./ending_view { CopyLink, PictureOfTold, TallyList }
import ./motifs { Notion }
import ./presses
import ./review { days_told, hearts_saved, her_details, totals }
import ./telling { Telling }
import ./week { Week }
import ./wording { list_of }

pub view WeekReview(week: Week) {
  <main class="review summary">
    <header>
      <h2 tabindex="-1" autofocus>"That was week {week.number}."</h2>
      <p class="hearts">"You saved {hearts_saved(week).with_noun("heart", "hearts")}."</p>
      <TallyList counted={totals(week)}/>
    </header>
    <div class="mornings">
      for i, morning in week.closed key i {
        <Morning day={Day.all[i]} telling={morning.conversation.telling}/>
      }
      <HerDetails week={week}/>
    </div>
    <footer>
      <button on.click={presses.start_week_over()}>"Start the week over"</button>
      <CopyLink/>
    </footer>
  </main>
}

view Morning(day: Day, telling: Telling) {
  <section class="morning">
    <h3>{day.title}</h3>
    <PictureOfTold telling={telling}/>
    <TallyList counted={tally(telling)}/>
  </section>
}

view HerDetails(week: Week) {
  live details = her_details(week)

  <section class="details">
    <h3>"What you told of hers"</h3>
    if @details.is_empty() { <p>"Nothing. Every word of the week was yours."</p> }
    <ul>
      for notion in @details {
        <HerDetail notion={notion} days={days_told(week, notion)}/>
      }
    </ul>
  </section>
}

view HerDetail(notion: Notion, days: [Day]) {
  <li>
    <strong>"The {notion.label}"</strong>
    " on {list_of(days.map(day => Text(day.title)))}"
  </li>
}
