// The diary, in a dialog: all that's kept, and the closed mornings to reread.
import widgets/dialog
import ./days { Day }
import ./diary { listed, progress_text, title_text }
import ./ending_view { Comparison }
import ./entry { Entry }
import ./presses
import ./shelf
import ./telling { Telling }

data ClosedMorning { heading: Text, telling: Telling }

pub view Diary(on.close) {
  var entries = listed(shelf.recall_all())
  var rereading: ClosedMorning? = none

  live other_tabs = shelf.watch(on.change: @entries = listed(shelf.recall_all()))

  <dialog.Dialog class="diary on-paper" aria-label="Your diary" on.close={on.close()}>
    <h2>"Your diary"</h2>
    if @entries.is_empty() {
      <p>"Your diary is empty. Tell a dream or start a week, and it will be here."</p>
    }
    <ul>
      for entry in @entries key entry.title() {
        <Line
          entry={entry}
          on.open={
            presses.open(entry.title())
            on.close()
          }
          on.reread={@rereading = value}
        />
      }
    </ul>
    <button class="primary" on.click={on.close()}>"Close the diary"</button>
  </dialog.Dialog>
  if @rereading is some(morning) {
    <Rereading morning={morning} on.close={@rereading = none}/>
  }
}

view Line(entry: Entry, on.open, on.reread: ClosedMorning) {
  live name = title_text(entry.title())

  <li>
    <button class="title" on.click={on.open()}>{@name}</button>
    <span class="progress">{progress_text(entry)}</span>
    if entry.week is some(week) and not week.closed.is_empty() {
      <div class="closed">
        "Reread"
        for i, morning in week.closed key i {
          heading = "{@name}, {Day.all[i].title}"
          <button
            class="small"
            aria-label="Reread {heading}"
            on.click={on.reread(ClosedMorning { heading, telling: morning.conversation.telling })}
          >
            {Day.all[i].title}
          </button>
        }
      </div>
    }
  </li>
}

view Rereading(morning: ClosedMorning, on.close) {
  <dialog.Dialog class="rereading" aria-label={morning.heading} on.close={on.close()}>
    <Comparison telling={morning.telling} when={morning.heading}>
      <button class="primary" on.click={on.close()}>"Back to the diary"</button>
    </Comparison>
  </dialog.Dialog>
}
