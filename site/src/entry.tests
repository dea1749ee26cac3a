import ./samples { lived_week, told_to_the_end }

// `finish` tells the rest of a morning that hasn't been begun, and opens its comparison.
type Step = move(Move) | finish([u8; 3]) | compare | tell_again | close_morning

fn take_step(edit entry: Entry, step: Step) {
  match step {
    :move(move) => entry.make(move)
    :finish(choices) => {
      entry.tell_again()
      for move in told_to_the_end(
        entry.sitting.conversation.telling.dream, choices,
      ).progress.moves {
        entry.make(move)
      }

      entry.compare()
    }
    :compare => entry.compare()
    :tell_again => entry.tell_again()
    :close_morning => entry.close_morning()
  }
}

fn week_7_after(mornings: Int) -> Entry {
  var entry = Entry(:week(7))
  for _ in 0..mornings {
    take_step(edit entry, :finish([1, 2, 3]))
    entry.close_morning()
  }

  entry
}

test "whatever is done, it comes back as it was left, and no closed morning changes" (
  title: Title,
  steps: [Step; 12],
) {
  var entry = Entry(title)
  for step in steps {
    before = entry
    take_step(edit entry, step)
    expect entry.title() == title and from_text(title, entry.to_text()) == entry
    expect entry.to_text() is not some(text) or not entry.has_dropped_some_of(text)
    expect (entry.week?.closed else []).starts_with(before.week?.closed else [])
    if step != :close_morning {
      expect entry.sitting.conversation.telling.dream == before.sitting.conversation.telling.dream
    }
  }
}

test "telling it again restarts that morning alone" {
  var entry = week_7_after(2)
  take_step(edit entry, :finish([0, 0, 0]))
  entry.tell_again()
  expect entry == week_7_after(2) and entry.day() == :wednesday
}

test "nothing changes a week that's over" (steps: [Step; 4]) {
  over = week_7_after(5)
  var entry = copy over
  for step in steps { take_step(edit entry, step) }
  expect entry == over and entry.day() is none and from_text(:week(7), entry.to_text()) == over
}

test "a week starts afresh from the first morning that's nonsense, or isn't allowed" {
  (two, five) = (week_7_after(2).week?.moves() else [], week_7_after(5).week?.moves() else [])
  third_begun = Progress { moves: five[2][..1], is_comparing: false }
  wrong = [
    (WeekProgress { closed: two, today: Progress { moves: [:accept], is_comparing: false } }, 2),
    (WeekProgress { closed: two, today: Progress { moves: [], is_comparing: true } }, 2),
    (WeekProgress { closed: two.reversed(), today: no_progress }, 0),
    (WeekProgress { closed: two + [[]], today: third_begun }, 2),
    (WeekProgress { closed: five, today: Progress { moves: five[4], is_comparing: true } }, 5),
  ]

  // A newer version might lay its text out in another way, too.
  newer = json.pretty(json.encode(wrong[0].0)).replace("false", "0")
  texts = wrong.map(((progress, count)) => (json.encode(progress), count))
  for (text, count) in texts + [("nonsense", 0), (json.encode(no_progress), 0), (newer, 2)] {
    opened = from_text(:week(7), text)
    expect opened == week_7_after(count) and opened.has_dropped_some_of(text) == (count < 5)
  }
}

type Damage = cut_short | drop(length: u8) | insert(Text) | insert_piece(choice: u8)

const pieces: List<Text> = [
  `"hum",`,
  `{"hum":[1]},`,
  `"shut_eyes",`,
  "[",
  "]",
  "[],",
  "]]",
  "}",
  `"`,
]

fn damaged(text: Str, at: Int, damage: Damage) -> Text {
  rest = match damage {
    :cut_short => ""
    :drop(length) => Text(text[min(at + length, text.size)..])
    :insert(junk) => junk + text[at..]
    :insert_piece(choice) => pieces[Int(choice) % pieces.size] + text[at..]
  }

  text[..at] + rest
}

test "no damage to a week's text costs a morning that was written before it" (
  number: WeekNumber,
  choices: [[u8; 7]; 5],
  place: u16,
  damage: Damage,
) {
  week = lived_week(number, choices[..1 + Int(place) % day_count])
  text = json.encode(WeekProgress { closed: week.moves(), today: no_progress })
  for count in 1..=week.closed.size {
    so_far = json.encode(WeekProgress { closed: week.moves()[..count], today: no_progress })
    end = so_far.cut_text(`],"today"`).0.size
    for at in [end, end + 1, end + 2, end + Int(place) % (text.size - end)] {
      opened = from_text(:week(number), damaged(text, at, damage))
      expect (opened.week?.closed else []).starts_with(week.closed[..count])
    }
  }
}
