import ./samples { told_to_the_end }

// `finish` tells the rest of a morning that hasn't been begun, and opens its comparison.
type Step = move(Move) | finish([u8; 3]) | compare | tell_again | close_morning

fn take_step(edit entry: Entry, step: Step) {
  match step {
    :move(move) => entry.make(move)
    :finish(choices) => {
      entry.tell_again()
      for move in told_to_the_end(
        entry.sitting.conversation.telling.dream, choices,
      ).progress.moves {
        entry.make(move)
      }

      entry.compare()
    }
    :compare => entry.compare()
    :tell_again => entry.tell_again()
    :close_morning => entry.close_morning()
  }
}

fn week_7_after(mornings: Int) -> Entry {
  var entry = Entry(:week(7))
  for _ in 0..mornings {
    take_step(edit entry, :finish([1, 2, 3]))
    entry.close_morning()
  }

  entry
}

test "whatever is done, it comes back as it was left, and no closed morning changes" (
  title: Title,
  steps: [Step; 12],
) {
  var entry = Entry(title)
  for step in steps {
    before = entry
    take_step(edit entry, step)
    expect entry.title() == title and from_text(title, entry.to_text()) == entry
    expect (entry.week?.closed else []).starts_with(before.week?.closed else [])
    if step != :close_morning {
      expect entry.sitting.conversation.telling.dream == before.sitting.conversation.telling.dream
    }
  }
}

test "telling it again restarts that morning alone" {
  var entry = week_7_after(2)
  take_step(edit entry, :finish([0, 0, 0]))
  entry.tell_again()
  expect entry == week_7_after(2) and entry.day() == :wednesday
}

test "nothing changes a week that's over" (steps: [Step; 4]) {
  over = week_7_after(5)
  var entry = copy over
  for step in steps { take_step(edit entry, step) }
  expect entry == over and entry.day() is none and from_text(:week(7), entry.to_text()) == over
}

test "a week starts afresh if any of it is nonsense, or isn't allowed" {
  (two, five) = (week_7_after(2).week?.moves() else [], week_7_after(5).week?.moves() else [])
  wrong = [
    WeekProgress { closed: two, today: Progress { moves: [:accept], is_comparing: false } },
    WeekProgress { closed: two, today: Progress { moves: [], is_comparing: true } },
    WeekProgress { closed: two.reversed(), today: no_progress },
    WeekProgress { closed: five, today: Progress { moves: five[4], is_comparing: true } },
  ]

  for text in wrong.map(it => json.encode(it)) + ["nonsense", json.encode(no_progress)] {
    expect from_text(:week(7), text) == Entry(:week(7))
  }
}
