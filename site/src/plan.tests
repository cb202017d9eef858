import ./samples { round_plan }

test "any camp from before the hours in camp keeps its figures, and all its generator" (
  camp: Camp,
) {
  text = json.encode(Plan { ..round_plan, camp })
    .replace(`"stet_version":2,`, "")
    .replace(`"hours_in_camp":` + json.encode(camp.hours_in_camp) + ",", "")
  expect not text.contains("hours_in_camp")

  hours_in_camp: Hours = if camp.generator_hours > 12 { camp.generator_hours } else { 12 }
  expect json.decode<Plan>(text) == Plan { ..round_plan, camp: Camp { ..camp, hours_in_camp } }
}
