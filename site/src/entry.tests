import ./entry_text { Reading, from_text, to_text }
import ./samples { Step, take_step, week_7_after }

test "whatever is done, it comes back as it was left, and no closed morning changes" (
  title: Title,
  steps: [Step; 12],
) {
  var entry = Entry(title)
  for step in steps {
    before = entry
    take_step(edit entry, step)
    expect entry.title() == title
      and from_text(title, to_text(entry)) == Reading { entry, is_morning_lost: false }
    expect entry.is_begun() == (entry != Entry(title))
    expect (entry.week?.closed else []).starts_with(before.week?.closed else [])
    if step != :close_morning {
      expect entry.sitting.conversation.telling.dream == before.sitting.conversation.telling.dream
    }
  }
}

test "telling it again restarts that morning alone" {
  var entry = week_7_after(2)
  take_step(edit entry, :finish([0, 0, 0]))
  entry.tell_again()
  expect entry == week_7_after(2) and entry.day() == :wednesday
}

test "nothing changes a week that's over" (steps: [Step; 4]) {
  over = week_7_after(5)
  var entry = copy over
  for step in steps { take_step(edit entry, step) }
  expect entry == over and entry.day() is none and from_text(:week(7), to_text(entry)).entry == over
}
