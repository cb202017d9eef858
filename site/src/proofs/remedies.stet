part of remedies

proof fn enough_cards(plan: Plan, counts: List<CardCount>, big_day: Int?) {
  require counts.size == plan.cameras.size
  require every camera, count in counts {
    count >= demand.most_in_use(plan, big_day, plan.days, camera)
  }

  claim Remedy.pack_more(counts).is_enough(plan, big_day)

  if Remedy.pack_more(counts).applied_to(plan) returns fixed {
    demand.lasts_with(plan, fixed, big_day)
  }
}
