part of demand

pub proof fn same_queue(plan: Plan, other: Plan, big_day: Int?, day: Int) {
  require has_same_usual_day(plan, other), every it in 1..=day { is_same_on(plan, other, it) }
  claim queue_at_dusk(other, big_day, day) == queue_at_dusk(plan, big_day, day)

  if day > 0 {
    same_queue(plan, other, big_day, day - 1)
    footage.same_hauls(plan, other, kind_on(plan, big_day, day), plan.cameras.size)
  }
}

pub proof fn lasts_with(plan: Plan, packed: Plan, big_day: Int?) {
  require is_same_shoot(plan, packed)
  claim lasts(packed, big_day, plan.days) == every index, camera in packed.cameras {
    camera.cards >= most_in_use(plan, big_day, plan.days, index)
  }

  prove every day in 1..=plan.days {
    queue_at_dusk(packed, big_day, day) == queue_at_dusk(plan, big_day, day)
  } by {
    same_queue(plan, packed, big_day, day)
  }
}

// Whether `faster` has the same work to do, and either as many hours or all that it can use.
spec fn has_more_hours(slower: Plan, faster: Plan) -> Bool {
  work = queue.total(loads_of(hauls_on(slower, :ordinary)))
  hauls_on(faster, :ordinary) == hauls_on(slower, :ordinary)
    and faster.camp.night_seconds() >= min(slower.camp.night_seconds(), work)
}

// The faster crew has the same queue, and is further through it.
proof fn more_hours_are_ahead(slower: Plan, faster: Plan, day: Int) {
  require has_more_hours(slower, faster), day >= 0

  spec behind = worked(queue_at_dusk(slower, none, day), slower.camp.night_seconds())
  spec ahead = worked(queue_at_dusk(faster, none, day), faster.camp.night_seconds())
  claim ahead == queue.tail(behind, queue.total(ahead))
  claim if faster.camp.night_seconds() < slower.camp.night_seconds() { ahead.is_empty() }

  if day > 0 {
    more_hours_are_ahead(slower, faster, day - 1)
    (slow, fast) = (slower.camp.night_seconds(), faster.camp.night_seconds())
    today = loads_of(hauls_on(slower, :ordinary))
    was_behind = worked(queue_at_dusk(slower, none, day - 1), slow)
    was_ahead = worked(queue_at_dusk(faster, none, day - 1), fast)
    lead = queue.total(was_behind) - queue.total(was_ahead)
    if fast >= slow {
      queue.tail_join(was_behind, today, queue.total(was_ahead) + queue.total(today))
      prove was_ahead + today == worked(was_behind + today, lead)
      queue.worked_twice(was_behind + today, lead, fast)
      queue.worked_twice(was_behind + today, slow, lead + fast - slow)
    }
  }
}

pub proof fn more_hours_hold_fewer(slower: Plan, faster: Plan, day: Int, camera: Int) {
  require has_more_hours(slower, faster), day >= 1
  claim cards_in_use(faster, none, day, camera) <= cards_in_use(slower, none, day, camera)

  more_hours_are_ahead(slower, faster, day - 1)
  behind = worked(queue_at_dusk(slower, none, day - 1), slower.camp.night_seconds())
  ahead = worked(queue_at_dusk(faster, none, day - 1), faster.camp.night_seconds())
  queue.held_bounds(behind, queue.total(ahead), camera)
}
