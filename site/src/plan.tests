import ./samples { at_hours, resting, round_plan, with_camp, with_stretches }

fn hours_each_night(plan: Plan) -> List<Int> {
  List.filled_by(plan.days + 1, i => plan.night_seconds(i + 1) / 3600)
}

test "any camp from before the hours in camp keeps its figures, and all its generator" (
  camp: Camp,
) {
  text = json.encode(Plan { ..round_plan, camp })
    .replace(`"stet_version":2,`, "")
    .replace(`"hours_in_camp":` + json.encode(camp.hours_in_camp) + ",", "")
  expect not text.contains("hours_in_camp")

  hours_in_camp: Hours = if camp.generator_hours > 12 { camp.generator_hours } else { 12 }
  expect json.decode<Plan>(text) == Plan { ..round_plan, camp: Camp { ..camp, hours_in_camp } }
}

test "where stretches overlap, no filming wins and so do the fewest hours, in either order" {
  stretches = [at_hours(2, 5, 6), at_hours(3, 3, 0), resting(4, 4), at_hours(4, 6, 8)]
  plan =
    with_stretches(round_plan, if each(true, false) { stretches } else { stretches.reversed() })
  expect hours_each_night(plan) == [1, 6, 0, 6, 6, 8, 1]
  expect [3, 4, 5].map(day => plan.films_on(day)) == [true, false, true]
}

test "only a stretch's own hours, on a day with no filming, go past the hours in camp" {
  plan = with_camp(round_plan, generator_hours: 15)
  expect hours_each_night(with_stretches(plan, [at_hours(2, 3, 20), resting(3, 4)]))
    == [12, 12, 20, 12, 12, 12, 12]
}

test "a stretch's days after the trip's end are usual days" {
  plan = with_stretches(round_plan, [Stretch { ..resting(6, 9), own_hours: 3 }])
  expect hours_each_night(plan)[5..] == [3, 1]
  expect not plan.films_on(6) and plan.films_on(7)
}

test "a plan is refused if a stretch ends before it starts, or is there twice, or is a 31st" {
  full = with_stretches(round_plan, List.filled(30, resting(2, 3)))
  text = json.encode(full)
  expect json.try_decode<Plan>(text) == full
  damaged = each(
    text.replace(`"last":3`, `"last":1`),
    text.replace(`"id":30`, `"id":29`),
    text.replace(`"stretches":[`, `"stretches":[{"id":31,"first":1,"last":1},`),
  )
  expect json.try_decode<Plan>(damaged) is none
}

test "a plan is refused if its drives aren't a whole number from 0 to 999" {
  plan = Plan { ..round_plan, drives: 999 }
  text = json.encode(plan)
  expect json.try_decode<Plan>(text) == plan
  expect json.try_decode<Plan>(text.replace("999", each("1000", "2.5", "-1"))) is none
}
