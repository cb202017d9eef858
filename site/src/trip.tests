import ./model { CameraDay, ModelDay }
import ./examples { okavango }
import ./samples {
  SmallPlan, at_hours, resting, round_plan, steady_crew, with_camp, with_stretches,
}

fn figures(plan: Plan, day: Day) -> ModelDay {
  cameras = List.filled_by(plan.cameras.size, camera => {
    Tally { held, filled, spare, short } = day.tally(plan, camera)
    missed = day.misses.filter(miss => miss.camera == camera).sum(miss => miss.megabytes)
    CameraDay { held, filled, spare, short, missed }
  })

  ModelDay {
    cameras,
    filmed: day.megabytes_filmed(),
    worked: day.seconds_worked(),
    backlog: day.backlog(),
    held_overnight: day.after.queue.size,
    has_stopped: day.card_without_room() is not none,
  }
}

test "the backlog grows by what the generator can't get through" {
  days = run(round_plan, none)
  expect days[..3].map(Day.backlog) == [1350, 2700, 4050]
  expect days[..3].map(Day.seconds_worked) == [3600, 3600, 3600]
  expect days[..3].map(Day.megabytes_filmed) == [306_000, 306_000, 306_000]
}

// On the fourth morning all three of the hide's cards from day 3 are held, which leaves it two.
test "a camera that has run out misses footage, and the other films on" {
  days = run(round_plan, none)
  expect days[..3].all(day => day.misses.is_empty())
  expect days[3].misses == [Miss { camera: 0, megabytes: 30_000 }]
  expect days[3].megabytes_filmed() == 276_000
}

// The hide films 630 GB that day, and has four cards of 120 GB that are ready.
test "only the chosen day is extraordinary" {
  days = run(round_plan, 2)
  expect days.filter(day => day.kind is :big).map(day => day.number) == [2]
  expect days[1].misses == [Miss { camera: 0, megabytes: 150_000 }]
}

// A day is 13,240 seconds of work, and six nights of 11,700 leave 9,240.
test "a day with no filming uses no card, and its night works on the backlog" {
  days = run(with_stretches(okavango, [resting(7, 7), resting(14, 14)]), none)
  for day in [days[6], days[13]] {
    expect day.dusk.ready == day.morning.ready and day.megabytes_filmed() == 0
    expect (day.seconds_worked(), day.backlog()) == (9240, 0)
  }
}

test "each night has its own hours" {
  days = run(with_stretches(okavango, [at_hours(8, 14, 6), at_hours(10, 10, 0)]), none)
  expect days[7..12].map(Day.backlog) == [2420, 0, 13_240, 4880, 0]
}

// Two drives a copy hold 14,400 GB. Ten days fill 13,200 of that, and day 11's long lens 1,080. The
// gimbal's first card is 160 GB, and the drone's 45 GB waits behind it although it would fit.
test "the backing up stops at the first card that the drives can't hold" {
  days = run(Plan { ..steady_crew, drives: each(4, 5) }, none)
  expect days[9..13].map(Day.seconds_worked) == [13_240, 9720, 0, 0]
  expect days[9..13].map(day => day.after.queue.size) == [0, 3, 9, 15]
  expect days.first_where(day => not day.misses.is_empty())?.number == 14
}

test "fewer drives than copies back nothing up" {
  days = run(Plan { ..steady_crew, drives: each(0, 1) }, none)
  expect days.all(day => day.passes.is_empty())
  expect days.first_where(day => not day.misses.is_empty())?.number == 3
}

// Five days are 1,530 GB, and the last card is the drone's.
test "a card that just fills the drives is backed up" {
  plan = with_camp(Plan { ..round_plan, days: 5, drives: 2 }, generator_hours: 2, drive_size: 1.53)
  expect run(plan, none)[4].after.queue.is_empty()
  expect run(with_camp(plan, drive_size: 1.52), none)[4].after.queue.size == 1
}

test "each day's figures are the plain model's, even after the cards have run out" (
  small: SmallPlan,
  has_big_day: Bool,
) {
  plan = small.plan()
  days = run(plan, if has_big_day { plan.big_day_number() } else { none })
  expect days.map(day => figures(plan, day)) == model.play(plan, has_big_day)
}
