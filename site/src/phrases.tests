import ./samples { at_hours, round_plan, with_camp, with_stretches }

test "a generator that runs while the cards are away isn't said to be missing" {
  plan = with_camp(round_plan, hours_in_camp: 0)
  stretched = with_stretches(plan, [at_hours(1, 1, 5), at_hours(2, 2, 0)])
  expect [1, 2].map(day => difference(stretched, day)) == ["0 min of generator", "no generator"]
}
