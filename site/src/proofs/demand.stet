part of demand

pub proof fn same_queue(plan: Plan, other: Plan, big_day: Int?, day: Int) {
  require has_same_usual_day(plan, other), every it in 1..=day { is_same_on(plan, other, it) }
  claim queue_at_dusk(other, big_day, day) == queue_at_dusk(plan, big_day, day)
  claim filmed_by(other, big_day, day) == filmed_by(plan, big_day, day)

  if day > 0 {
    same_queue(plan, other, big_day, day - 1)
    footage.same_hauls(plan, other, kind_on(plan, big_day, day), plan.cameras.size)
  }
}

pub proof fn lasts_with(plan: Plan, packed: Plan, big_day: Int?) {
  require is_same_shoot(plan, packed)
  claim lasts(packed, big_day, plan.days) == every index, camera in packed.cameras {
    camera.cards >= most_in_use(plan, big_day, plan.days, index)
  }

  prove every day in 1..=plan.days {
    queue_at_dusk(packed, big_day, day) == queue_at_dusk(plan, big_day, day)
  } by {
    same_queue(plan, packed, big_day, day)
  }
}

// The work that the drives can't hold only grows, and it's all still there at the end of each
// night.
pub proof fn stranded_is_left_over(plan: Plan, big_day: Int?, night: Size) {
  require night <= plan.days

  spec today = total(loads_of(hauls_on(plan, kind_on(plan, big_day, night))))
  claim stranded(plan, big_day, night) <= total(left_over(plan, big_day, night))
  claim if night > 0 {
    0 <= stranded(plan, big_day, night) - stranded(plan, big_day, night - 1) <= today
  }

  if night > 0 {
    stranded_is_left_over(plan, big_day, night - 1)
    if plan.drive_room() is some(room) {
      loads = loads_of(hauls_on(plan, kind_on(plan, big_day, night)))
      queue.beyond_join(filmed_by(plan, big_day, night - 1), loads, room)
    }
  }
}

// Whether `faster` has the same work to do each day and the same drives, and either at least as
// many hours each night, or always enough for a day's work.
pub spec fn has_more_hours(slower: Plan, faster: Plan) -> Bool {
  hauls_on(faster, :ordinary) == hauls_on(slower, :ordinary)
    and faster.days == slower.days
    and faster.drive_room() == slower.drive_room()
    and (every day: Int { faster.films_on(day) == slower.films_on(day) })
    and (always_keeps_up(faster)
      or every day: Int { faster.night_seconds(day) >= slower.night_seconds(day) })
}

pub spec fn always_keeps_up(plan: Plan) -> Bool {
  every day: Int {
    plan.night_seconds(day) >= total(loads_of(hauls_on(plan, :ordinary)))
  }
}

// The faster crew has the same queue, and is further through it.
proof fn more_hours_are_ahead(slower: Plan, faster: Plan, day: Size) {
  require has_more_hours(slower, faster), day <= slower.days

  spec behind = left_over(slower, none, day)
  spec ahead = left_over(faster, none, day)
  claim queue.total(ahead) <= queue.total(behind)
    and ahead == queue.tail(behind, queue.total(ahead))
  claim filmed_by(faster, none, day) == filmed_by(slower, none, day)
  claim if always_keeps_up(faster) { total(ahead) == stranded(faster, none, day) }

  if day > 0 {
    more_hours_are_ahead(slower, faster, day - 1)
    stranded_is_left_over(slower, none, day)
    stranded_is_left_over(faster, none, day)
    slow = seconds_used(slower, none, day, total(queue_at_dusk(slower, none, day)))
    fast = seconds_used(faster, none, day, total(queue_at_dusk(faster, none, day)))
    today = loads_of(hauls_on(slower, kind_on(slower, none, day)))
    prove today == loads_of(hauls_on(faster, kind_on(faster, none, day)))
    (was_behind, was_ahead) = (left_over(slower, none, day - 1), left_over(faster, none, day - 1))
    lead = queue.total(was_behind) - queue.total(was_ahead)
    queue.tail_join(was_behind, today, queue.total(was_ahead) + queue.total(today))
    prove was_ahead + today == worked(was_behind + today, lead)
    queue.worked_twice(was_behind + today, lead, fast)
    queue.worked_twice(was_behind + today, slow, lead + fast - slow)
  }
}

pub proof fn more_hours_hold_fewer(slower: Plan, faster: Plan, day: Size, camera: Int) {
  require has_more_hours(slower, faster), 1 <= day <= slower.days
  claim cards_in_use(faster, none, day, camera) <= cards_in_use(slower, none, day, camera)

  more_hours_are_ahead(slower, faster, day - 1)
  queue.held_bounds(
    left_over(slower, none, day - 1),
    queue.total(left_over(faster, none, day - 1)),
    camera,
  )
}

// The card that stopped the backing up is still first in the queue, so the next night does nothing.
proof fn stays_stopped(plan: Plan, big_day: Int?, night: Size) {
  require night < plan.days, has_stopped(plan, big_day, night)
  claim has_stopped(plan, big_day, night + 1)
  claim left_over(plan, big_day, night + 1) == queue_at_dusk(plan, big_day, night + 1)

  if plan.drive_room() is some(room) {
    today = loads_of(hauls_on(plan, kind_on(plan, big_day, night + 1)))
    queue.beyond_join(filmed_by(plan, big_day, night), today, room)
  }
}

pub proof fn is_still_stopped(plan: Plan, big_day: Int?, night: Size, later: Size) {
  require night <= later <= plan.days, has_stopped(plan, big_day, night)
  claim has_stopped(plan, big_day, later)

  if later > night {
    is_still_stopped(plan, big_day, night, later - 1)
    stays_stopped(plan, big_day, later - 1)
  }
}

// From then on, each usual day ties up its cards for good.
pub proof fn cards_pile_up(plan: Plan, night: Size, day: Size, camera: Int) {
  require night < day <= plan.days, has_stopped(plan, none, night)
  require every it in night + 1..=day { plan.films_on(it) }

  spec a_day = cards_of(loads_of(hauls_on(plan, :ordinary)), camera)
  claim cards_in_use(plan, none, day, camera)
    == cards_of(left_over(plan, none, night), camera) + (day - night) * a_day

  if day > night + 1 {
    cards_pile_up(plan, night, day - 1, camera)
    is_still_stopped(plan, none, night, day - 2)
    stays_stopped(plan, none, day - 2)
  }
}

pub proof fn idle_crew_fills_nothing(plan: Plan, day: Int) {
  require hauls_on(plan, :ordinary).is_empty()
  claim filmed_by(plan, none, day).is_empty()

  if day > 0 { idle_crew_fills_nothing(plan, day - 1) }
}
