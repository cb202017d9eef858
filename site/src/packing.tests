import ./samples {
  SmallPlan, at_hours, resting, round_plan, steady_crew, with_camp, with_cards, with_stretches,
}
import ./trip

// Plays the trip out card by card, which is a different calculation from the one being tested.
fn misses_footage(plan: Plan, cards: [Int], big_day: Int?) -> Bool {
  trip.run(with_cards(plan, cards), big_day).any(day => not day.misses.is_empty())
}

fn expect_just_enough(cards: [Int], misses: fn([Int]) -> Bool) {
  expect not misses(cards)
  for camera, count in cards {
    if count == 0 { continue }
    var fewer: List<Int> = cards
    fewer[camera] -= 1
    expect misses(fewer)
  }
}

// The sixth day's filming ends with 195 minutes to do: days 6 and 5, and the last 30 minutes of
// day 4, which are the drone's card and two of the hide's.
test "the count is the most cards that are out of use at once" {
  expect for_ordinary_trip(round_plan).cards == [8, 3]
}

test "a crew that keeps up needs one day's cards" {
  plan = with_camp(round_plan, generator_hours: 1.38)
  expect for_ordinary_trip(plan).cards == [3, 1]
}

test "each copy has its own drives, filled only as far as the plan allows" {
  packing = for_ordinary_trip(round_plan)
  expect (packing.megabytes, packing.drives_per_copy, packing.drives) == (1_836_000, 2, 4)
  roomy = with_camp(round_plan, copies: 3, drive_fill: 90)
  expect for_ordinary_trip(roomy).drives == 9
  expect for_any_big_day(round_plan).megabytes == 5 * 306_000 + 702_000
}

test "three nights with no generator hold four days' cards" {
  expect for_ordinary_trip(steady_crew).cards == [3, 2, 1]
  expect for_ordinary_trip(with_stretches(steady_crew, [at_hours(8, 10, 0)])).cards == [12, 8, 4]
}

test "the drives hold only what's filmed" {
  plan = with_stretches(round_plan, [resting(2, 3), resting(3, 3), resting(6, 9)])
  expect for_ordinary_trip(plan).megabytes == 3 * 306_000
  expect for_any_big_day(plan).megabytes == 2 * 306_000 + 702_000
}

test "a trip with no filming needs nothing, even for an extraordinary day" {
  plan = with_stretches(round_plan, [resting(1, 6)])
  nothing = Packing { cards: [0, 0], megabytes: 0, drives_per_copy: 0, drives: 0 }
  expect for_ordinary_trip(plan) == nothing and for_any_big_day(plan) == nothing
}

test "an ordinary trip's count is enough, and one card fewer isn't" (small: SmallPlan) {
  plan = small.plan()
  expect_just_enough(for_ordinary_trip(plan).cards, cards => misses_footage(plan, cards, none))
}

test "the count for an extraordinary day is just enough, whenever it falls" (small: SmallPlan) {
  plan = small.plan()
  expect_just_enough(for_any_big_day(plan).cards, cards => {
    for day in 1..=plan.days {
      if misses_footage(plan, cards, day) { return true }
    }

    false
  })
}

test "the cards for an extraordinary day are enough if it never comes" (small: SmallPlan) {
  plan = small.plan()
  expect not misses_footage(plan, for_any_big_day(plan).cards, none)
}
