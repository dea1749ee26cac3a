import ./samples { lived_week, week_7_after }
import ./week { day_count }

test "a week starts afresh from the first morning that's nonsense, or isn't allowed" {
  (two, five) = (week_7_after(2).week?.moves() else [], week_7_after(5).week?.moves() else [])
  third_begun = Progress { moves: five[2][..1], is_comparing: false }
  wrong = [
    (WeekProgress { closed: two, today: Progress { moves: [:accept], is_comparing: false } }, 2),
    (WeekProgress { closed: two, today: Progress { moves: [], is_comparing: true } }, 2),
    (WeekProgress { closed: two.reversed(), today: no_progress }, 0),
    (WeekProgress { closed: two + [[]], today: third_begun }, 2),
    (WeekProgress { closed: five, today: Progress { moves: five[4], is_comparing: true } }, 5),
  ]

  // A newer version might lay its text out in another way, too.
  newer = json.pretty(json.encode(wrong[0].0)).replace("false", "0")
  texts = wrong.map(((progress, count)) => (json.encode(progress), count))
  for (text, count) in texts + [("nonsense", 0), (json.encode(no_progress), 0), (newer, 2)] {
    opened = from_text(:week(7), text)
    expect opened == Reading { entry: week_7_after(count), is_morning_lost: count < 5 }
  }
}

type Damage = cut_short | drop(length: u8) | insert(Text) | insert_piece(choice: u8)

const pieces: List<Text> = [
  `"hum",`,
  `{"hum":[1]},`,
  `"shut_eyes",`,
  "[",
  "]",
  "[],",
  "]]",
  "}",
  `"`,
]

fn damaged(text: Str, at: Int, damage: Damage) -> Text {
  rest = match damage {
    :cut_short => ""
    :drop(length) => Text(text[min(at + length, text.size)..])
    :insert(junk) => junk + text[at..]
    :insert_piece(choice) => pieces[Int(choice) % pieces.size] + text[at..]
  }

  text[..at] + rest
}

test "no damage to a week's text costs a morning that was written before it" (
  number: WeekNumber,
  choices: [[u8; 7]; 5],
  place: u16,
  damage: Damage,
) {
  week = lived_week(number, choices[..1 + Int(place) % day_count])
  text = json.encode(WeekProgress { closed: week.moves(), today: no_progress })
  for count in 1..=week.closed.size {
    so_far = json.encode(WeekProgress { closed: week.moves()[..count], today: no_progress })
    end = so_far.cut_text(`],"today"`).0.size
    for at in [end, end + 1, end + 2, end + Int(place) % (text.size - end)] {
      opened = from_text(:week(number), damaged(text, at, damage)).entry
      expect (opened.week?.closed else []).starts_with(week.closed[..count])
    }
  }
}
