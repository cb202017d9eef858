import ./samples { drone, hide_camera, round_plan, with_camp }

test "a day's footage is split over cards, and the last is partly filled" {
  [hide, flown] = hauls(round_plan, :ordinary) else panic("Both cameras film.")
  expect (hide.cards(), hide.full.megabytes, hide.last.megabytes) == (3, 120_000, 30_000)
  expect (flown.cards(), flown.last.megabytes) == (1, 36_000)
  expect megabytes_in_a_day(round_plan, :ordinary) == 306_000
}

test "footage that fills its cards exactly takes no extra card" {
  camera = Camera { ..hide_camera, card_size: 135 }
  expect haul(0, camera, ordinary_shooting(camera), round_plan.camp)?.cards() == 2
}

test "a copy goes at the speed of the reader or the drive, whichever is slower" {
  expect Job(120_000, hide_camera, round_plan.camp).copy_seconds == 600
  expect Job(36_000, drone, round_plan.camp).copy_seconds == 360
  expect seconds_of_work(round_plan, :ordinary) == 4950
}

test "copies that are written at once take the time of one" {
  plan = with_camp(round_plan, copies_at_once: true)
  expect seconds_of_work(plan, :ordinary) == 2475
}

test "a camera that stays in its case brings nothing back" {
  plan = Plan { ..round_plan, cameras: [Camera { ..drone, ordinary_minutes: 0 }] }
  expect hauls(plan, :big).is_empty()
}

test "the extraordinary day multiplies each kind of shooting, up to 24 hours" {
  expect big_shooting(hide_camera, round_plan.big_day) == Shooting { ordinary: 120, slow: 30 }
  busy = Camera { ..hide_camera, ordinary_minutes: 800 }
  expect big_shooting(busy, round_plan.big_day) == Shooting { ordinary: 1410, slow: 30 }
}

test "an ordinary day that's already over 24 hours gets no extra minutes" {
  busy = Camera { ..hide_camera, ordinary_minutes: 1435 }
  expect big_shooting(busy, round_plan.big_day) == Shooting { ordinary: 1435, slow: 10 }
}
