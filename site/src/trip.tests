import ./samples { round_plan }

test "the backlog grows by what the generator can't get through" {
  days = run(round_plan, none)
  expect days[..3].map(Day.backlog) == [1350, 2700, 4050]
  expect days[..3].map(Day.seconds_worked) == [3600, 3600, 3600]
  expect days[..3].map(Day.megabytes_filmed) == [306_000, 306_000, 306_000]
}

// On the fourth morning all three of the hide's cards from day 3 are held, which leaves it two.
test "a camera that has run out misses footage, and the other films on" {
  days = run(round_plan, none)
  expect days[..3].all(day => day.misses.is_empty())
  expect days[3].misses == [Miss { camera: 0, megabytes: 30_000 }]
  expect days[3].megabytes_filmed() == 276_000
}

// The hide films 630 GB that day, and has four cards of 120 GB that are ready.
test "only the chosen day is extraordinary" {
  days = run(round_plan, 2)
  expect days.filter(day => day.kind is :big).map(day => day.number) == [2]
  expect days[1].misses == [Miss { camera: 0, megabytes: 150_000 }]
}
