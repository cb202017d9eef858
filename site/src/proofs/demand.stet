part of demand

pub proof fn same_queue(plan: Plan, other: Plan, big_day: Int?, day: Int) {
  require is_same_shoot(plan, other)
  claim queue_at_dusk(other, big_day, day) == queue_at_dusk(plan, big_day, day)

  if day > 0 {
    same_queue(plan, other, big_day, day - 1)
    footage.same_hauls(plan, other, kind_on(big_day, day), plan.cameras.size)
  }
}

pub proof fn lasts_with(plan: Plan, packed: Plan, big_day: Int?) {
  require is_same_shoot(plan, packed)
  claim lasts(packed, big_day, plan.days) == every index, camera in packed.cameras {
    camera.cards >= most_in_use(plan, big_day, plan.days, index)
  }

  prove every day in 1..=plan.days {
    queue_at_dusk(packed, big_day, day) == queue_at_dusk(plan, big_day, day)
  } by {
    same_queue(plan, packed, big_day, day)
  }
}
