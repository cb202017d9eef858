import ./model { CameraDay, ModelDay }
import ./samples { SmallPlan, round_plan }

test "the backlog grows by what the generator can't get through" {
  days = run(round_plan, none)
  expect days[..3].map(Day.backlog) == [1350, 2700, 4050]
  expect days[..3].map(Day.seconds_worked) == [3600, 3600, 3600]
  expect days[..3].map(Day.megabytes_filmed) == [306_000, 306_000, 306_000]
}

// On the fourth morning all three of the hide's cards from day 3 are held, which leaves it two.
test "a camera that has run out misses footage, and the other films on" {
  days = run(round_plan, none)
  expect days[..3].all(day => day.misses.is_empty())
  expect days[3].misses == [Miss { camera: 0, megabytes: 30_000 }]
  expect days[3].megabytes_filmed() == 276_000
}

// The hide films 630 GB that day, and has four cards of 120 GB that are ready.
test "only the chosen day is extraordinary" {
  days = run(round_plan, 2)
  expect days.filter(day => day.kind is :big).map(day => day.number) == [2]
  expect days[1].misses == [Miss { camera: 0, megabytes: 150_000 }]
}

fn figures(plan: Plan, day: Day) -> ModelDay {
  cameras = List.filled_by(plan.cameras.size, camera => {
    Tally { held, filled, spare, short } = day.tally(plan, camera)
    missed = day.misses.filter(miss => miss.camera == camera).sum(miss => miss.megabytes)
    CameraDay { held, filled, spare, short, missed }
  })

  ModelDay {
    cameras,
    filmed: day.megabytes_filmed(),
    worked: day.seconds_worked(),
    backlog: day.backlog(),
    held_overnight: day.after.queue.size,
  }
}

test "each day's figures are the plain model's, even after the cards have run out" (
  small: SmallPlan,
  has_big_day: Bool,
) {
  plan = small.plan()
  days = run(plan, if has_big_day { plan.big_day_number() } else { none })
  expect days.map(day => figures(plan, day)) == model.play(plan, has_big_day)
}
