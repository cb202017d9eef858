part of promises

proof fn some_day_is_too_much(plan: Plan, packed: Plan, counts: [Int]) {
  require is_same_shoot(plan, packed), not has_at_least(packed, counts)
  require packing.is_just_enough_for_any_day(counts, plan, plan.days)
  claim any big_day in 1..=plan.days {
    plan.films_on(big_day) and not demand.lasts(packed, big_day, plan.days)
  }

  prove every big_day in 1..=plan.days {
    demand.lasts(packed, big_day, plan.days) == every camera, it in packed.cameras {
      it.cards >= demand.most_in_use(plan, big_day, plan.days, camera)
    }
  } by {
    demand.lasts_with(plan, packed, big_day)
  }
}
