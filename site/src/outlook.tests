import ./examples { okavango }
import ./model
import ./packing
import ./plan { Camera, Stretch }
import ./samples {
  Few, SmallPlan, at_hours, drone, hide_camera, resting, round_plan, steady_crew, with_camp,
  with_stretches,
}

fn outlook_for(plan: Plan) -> Outlook { of(plan, trip.run(plan, none)) }

// The crew's own cards are then all spare.
fn add_cards_needed(edit plan: Plan) {
  for camera, count in packing.cards_needed(plan, none) { plan.cameras[camera].cards += count }
}

fn followed_by_usual_days(plan: Plan) -> Plan {
  stretches = plan.stretches
    .filter(it => it.first <= plan.days)
    .map(it => Stretch { ..it, last: min(it.last, plan.days) })
  Plan { ..plan, days: 60, stretches }
}

test "the day that the cards run out is named, with the camera" {
  expect outlook_for(round_plan) == :runs_out(Shortage { day: 4, cameras: [0] })
}

test "it's still named when the trip ends first" {
  expect outlook_for(Plan { ..round_plan, days: 3 })
    == :falls_behind(Shortage { day: 4, cameras: [0] })
}

// The hide can start a day with 3,150 seconds to do, and the backlog grows by 18 a night.
test "a backlog that barely grows still has its day" {
  expect outlook_for(with_camp(round_plan, generator_hours: 1.37))
    == :falls_behind(Shortage { day: 177, cameras: [0] })
  expect outlook_for(with_camp(round_plan, generator_hours: 1.38)) == :keeps_up
}

test "with no generator, each card is used once" {
  expect outlook_for(with_camp(round_plan, generator_hours: 0))
    == :runs_out(Shortage { day: 2, cameras: [0] })
}

test "too few cards for one day run out on the first, however long the generator runs" {
  cameras: List<Camera> = [Camera { ..hide_camera, cards: 2 }, Camera { ..drone, cards: 0 }]
  expect outlook_for(with_camp(Plan { ..round_plan, cameras }, generator_hours: 24))
    == :runs_out(Shortage { day: 1, cameras: [0, 1] })
}

// Night 14 leaves nothing, and each of the next 15 adds 1,540 seconds, as from the example's start.
test "the day after the trip's end starts from the backlog that the trip leaves" {
  rests = [resting(7, 7), resting(14, 14)]
  expect outlook_for(with_stretches(okavango, rests))
    == :falls_behind(Shortage { day: 30, cameras: [0] })
  expect outlook_for(with_stretches(okavango, rests + [at_hours(22, 120, 12)]))
    == :falls_behind(Shortage { day: 30, cameras: [0] })
  expect outlook_for(with_stretches(okavango, rests + [at_hours(21, 120, 0)]))
    == :falls_behind(Shortage { day: 22, cameras: [0] })
}

test "a camera with too few cards is short on the first usual day after a trip with no filming" {
  plan = Plan { ..round_plan, cameras: [Camera { ..hide_camera, cards: 2 }] }
  expect outlook_for(with_stretches(plan, [resting(1, 6)]))
    == :falls_behind(Shortage { day: 7, cameras: [0] })
}

// Four drives are full on night 11, which leaves the long lens 6 cards held after night 13.
test "the day after the trip's end starts from the cards that full drives leave held" {
  plan = with_camp(Plan { ..okavango, days: 13, drives: 4 }, generator_hours: 3.67)
  expect outlook_for(plan) == :drives_fill(11, Shortage { day: 14, cameras: [0] })
  expect outlook_for(Plan { ..plan, drives: 6 }) == outlook_for(Plan { ..plan, drives: none })
}

// Most generated crews would run out during the trip, so each is also tried with enough cards.
test "the calculated day is the one that a long trip really meets" (
  small: SmallPlan,
  is_topped_up: Bool,
) {
  // A longer trip would need more drives too, which the calculated day takes for granted.
  var plan = Plan { ..small.plan(), drives: none }
  if is_topped_up { add_cards_needed(edit plan) }
  (:falls_behind(expected) | :runs_out(expected)) = outlook_for(plan) else return
  found = first_shortage(trip.run(followed_by_usual_days(plan), none))
  expect found == if expected.day <= 60 { some(expected) } else { none }
}

// The crew has enough cards for the trip, and a few to spare.
test "once the drives are full, the night and the day are those that a long trip really meets" (
  small: SmallPlan,
  drives: Few,
) {
  var plan = Plan { ..small.plan(), drives }
  add_cards_needed(edit plan)
  days = model.play(followed_by_usual_days(plan), false)
  stop = days[..plan.days].find_where(day => day.has_stopped) else {
    expect outlook_for(plan) is not :drives_fill(_, _)
    return
  }

  first = days.find_where(day => day.cameras.any(it => it.missed > 0)) else return
  cameras = List<Size>
    .filled_by(plan.cameras.size, camera => camera)
    .filter(camera => days[first].cameras[camera].missed > 0)
  expect outlook_for(plan) == :drives_fill(stop + 1, Shortage { day: first + 1, cameras })
}

test "the worst night is the first of those that leave the most" {
  expect worst_night(trip.run(steady_crew, none)) is none
  days = trip.run(
    with_stretches(steady_crew, [
      at_hours(3, 3, 3), at_hours(4, 4, 9), at_hours(8, 8, 0), at_hours(9, 9, 9),
      at_hours(12, 12, 0),
    ]),
    none,
  )
  expect [2, 7, 11].map(at => days[at].backlog()) == [2440, 13_240, 13_240]
  expect worst_night(days) == 7
}

// The page says how many days sooner they run out, and has no words for later.
test "an extraordinary day never makes the cards last longer" (small: SmallPlan) {
  plan = small.plan()
  usual = first_shortage(trip.run(plan, none)) else return
  expect first_shortage(trip.run(plan, plan.big_day_number())) is some(big) and big.day <= usual.day
}
