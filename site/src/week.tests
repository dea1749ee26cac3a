import ./samples { lived_week, told_to_the_end }
import ./spots { all_spots }

test "only today's dream can be closed, and only at its comparison" {
  var week = Week(7), monday = Sitting(weave(7))
  expect week.todays_dream() == weave(7) and not week.close(monday)
  expect not week.close(told_to_the_end(weave(8), [1])) and week == Week(7)

  monday = told_to_the_end(weave(7), [1])
  expect week.close(monday) and not week.close(monday)
  expect week.closed == [monday] and week.today() == :tuesday
}

test "a week's moves give back the week, and each morning has its own dream's number" (
  number: WeekNumber,
  choices: [[u8; 7]; 5],
) {
  week = lived_week(number, choices)
  expect week.is_over() and relive(number, week.moves()) == week
  for i, morning in week.closed {
    expect morning.conversation.telling.dream.number == number + i
  }
}

test "the last week that there is has a Friday" {
  expect lived_week(Int.max_value() - 4, [[1; 7]; 5]).is_over()
  expect WeekNumber.of(Int.max_value() - 3) is none
}

test "a week is relived up to a morning that's unfinished, illegal or a sixth" {
  moves = lived_week(7, [[1; 7]; 5]).moves()
  expect relive(7, moves[..2]).moves() == moves[..2]
  expect relive(7, [moves[0], moves[1][..2].list(), moves[1]]).moves() == moves[..1]
  expect relive(7, [moves[0], moves[0]]).moves() == moves[..1] and relive(7, [[]]) == Week(7)
  expect relive(7, moves + [moves[4]]).moves() == moves
}

test "a saved heart's dash doesn't accumulate" (number: WeekNumber, choices: [[u8; 7]; 5]) {
  tellings = lived_week(number, choices).closed.map(morning => morning.conversation.telling)
  for i in 1..5 {
    (dream, woven) = (tellings[i].dream, weave(number + i))
    extra = if tellings[i - 1].has_saved_heart() { 1 } else { 0 }
    for spot in all_spots {
      expect dream.fragments[spot]?.vividness
        == woven.fragments[spot].map(it => it.vividness + extra)
    }
  }
}
