import ./plan { Camera, Camp, Hours }
import ./samples { SmallPlan, drone, hide_camera, round_plan }

fn outlook_for(plan: Plan) -> Outlook { of(plan, trip.run(plan, none)) }

fn with_hours(hours: Hours) -> Plan {
  Plan { ..round_plan, camp: Camp { ..round_plan.camp, generator_hours: hours } }
}

test "the day that the cards run out is named, with the camera" {
  expect outlook_for(round_plan) == :runs_out(Shortage { day: 4, cameras: [0] })
}

test "it's still named when the trip ends first" {
  expect outlook_for(Plan { ..round_plan, days: 3 })
    == :falls_behind(Shortage { day: 4, cameras: [0] })
}

// The hide can start a day with 3,150 seconds to do, and the backlog grows by 18 a night.
test "a backlog that barely grows still has its day" {
  expect outlook_for(with_hours(1.37)) == :falls_behind(Shortage { day: 177, cameras: [0] })
  expect outlook_for(with_hours(1.38)) == :keeps_up
}

test "with no generator, each card is used once" {
  expect outlook_for(with_hours(0)) == :runs_out(Shortage { day: 2, cameras: [0] })
}

test "too few cards for one day run out on the first, however long the generator runs" {
  cameras: List<Camera> = [Camera { ..hide_camera, cards: 2 }, Camera { ..drone, cards: 0 }]
  expect outlook_for(Plan { ..with_hours(24), cameras })
    == :runs_out(Shortage { day: 1, cameras: [0, 1] })
}

test "the calculated day is the one that a long trip really meets" (small: SmallPlan) {
  plan = Plan { ..small.plan(), days: 60, stretches: [] }
  expected = eventual_shortage(plan) else return
  found = first_shortage(trip.run(plan, none))
  expect found == if expected.day <= plan.days { some(expected) } else { none }
}

// The page says how many days sooner they run out, and has no words for later.
test "an extraordinary day never makes the cards last longer" (small: SmallPlan) {
  plan = small.plan()
  usual = first_shortage(trip.run(plan, none)) else return
  expect first_shortage(trip.run(plan, plan.big_day_number())) is some(big) and big.day <= usual.day
}
