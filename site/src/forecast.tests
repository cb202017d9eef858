import ./model
import ./samples { SmallPlan, steady_crew }

test "the counts to pack are the same whatever drives the crew has" (small: SmallPlan) {
  entered = Forecast(small.plan())
  empty = Forecast(Plan { ..small.plan(), drives: none })
  expect entered.ordinary_packing == empty.ordinary_packing
  expect entered.big_packing == empty.big_packing and empty.drives_short is none
}

test "a crew with the drives to pack has the same trips as one that hasn't said" (
  small: SmallPlan,
  has_big_day: Bool,
) {
  plan = Plan { ..small.plan(), drives: none }
  counts = if has_big_day { Forecast(plan).big_packing } else { Forecast(plan).ordinary_packing }
  expect model.play(Plan { ..plan, drives: counts.drives }, has_big_day)
    == model.play(plan, has_big_day)
}

// With two drives a copy, the cards that are counted for an extraordinary day aren't enough.
test "the offer for an extraordinary day allows for the crew's drives" {
  plan = Plan { ..steady_crew, drives: 4 }
  remedy = Forecast(plan).big_day_remedy else panic("Some are offered.")
  for day in 1..=plan.days {
    days = trip.run(remedy.applied_to(plan), day)
    expect trip.megabytes_missed(days) == 0 and trip.night_drives_fill(days) is none
  }
}
