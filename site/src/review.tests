import ./samples { lived_week }
import ./week { WeekNumber }

test "the days that her details were told add up to her share of the week" (
  number: WeekNumber,
  choices: [[u8; 7]; 5],
) {
  week = lived_week(number, choices)
  expect her_details(week).sum(notion => days_told(week, notion).size) == totals(week).hers
  firsts = her_details(week).map(notion => Int(days_told(week, notion)[0]))
  expect firsts == firsts.sorted()
}

test "a week of refusing her has nothing of hers" {
  week = lived_week(7, [[0; 7]; 5])
  expect her_details(week).is_empty() and totals(week).saved + totals(week).lost == 90
}
