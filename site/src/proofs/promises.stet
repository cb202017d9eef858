part of promises

proof fn some_day_is_too_much(plan: Plan, packed: Plan, counts: [Int]) {
  require is_same_shoot(plan, packed), not has_at_least(packed, counts)
  require packing.is_just_enough_for_any_day(counts, plan, plan.days)
  claim any big_day in 1..=plan.days {
    plan.films_on(big_day) and not demand.lasts(packed, big_day, plan.days)
  }

  prove every big_day in 1..=plan.days {
    demand.lasts(packed, big_day, plan.days) == every camera, it in packed.cameras {
      it.cards >= demand.most_in_use(plan, big_day, plan.days, camera)
    }
  } by {
    demand.lasts_with(plan, packed, big_day)
  }
}

// What the first so many days film.
spec fn footage_by(plan: Plan, big_day: Int?, day: Int) -> Int {
  days = plan.filming_days_to(day)
  if big_day is some(chosen) and 1 <= chosen <= day and plan.films_on(chosen) {
    (days - 1) * footage_on(plan, :ordinary) + footage_on(plan, :big)
  } else {
    days * footage_on(plan, :ordinary)
  }
}

proof fn footage_adds_up(plan: Plan, big_day: Int?, day: Size) {
  spec filmed = queue.footage_in(demand.filmed_by(plan, big_day, day))
  claim filmed == footage_by(plan, big_day, day)
  claim every earlier: Int {
    if earlier <= day {
      queue.footage_in(demand.filmed_by(plan, big_day, earlier)) <= filmed
    }
  }

  claim plan.filming_days_to(day) == plan.without_drive_limit().filming_days_to(day)
  claim if big_day is some(chosen) and 1 <= chosen <= day and plan.films_on(chosen) {
    plan.filming_days_to(day) > 0
  }

  if day > 0 {
    footage_adds_up(plan, big_day, day - 1)
    footage.hauls_hold_the_footage(plan, demand.kind_on(plan, big_day, day), plan.cameras.size)
  }
}

proof fn room_is_for_the_footage(plan: Plan, big_day: Int?, counts: packing.Packing) {
  require counts.has_drives_for(footage_by(plan, big_day, plan.days), plan.camp)
  claim (packing.shortfall(counts.drives, plan.drives) is none) == demand.has_room(plan, big_day)

  footage_adds_up(plan, big_day, plan.days)
}

// What's filmed doesn't depend on the crew's cards, its drives or its camp.
proof fn same_footage(plan: Plan, other: Plan, big_day: Int?, day: Size) {
  require other.days == plan.days, other.stretches == plan.stretches
  require has_same_usual_day(plan, Plan { ..other, camp: plan.camp })
  claim other.filming_days_to(day) == plan.filming_days_to(day)
  claim plan.filming_days_to(day) == plan.without_drive_limit().filming_days_to(day)
  claim footage_by(other, big_day, day) == footage_by(plan, big_day, day)

  if day > 0 { same_footage(plan, other, big_day, day - 1) }
}

proof fn topped_up_is_ready(plan: Plan, ready: Plan, big_day: Int) {
  spec unlimited = plan.without_drive_limit()
  spec needed = packing.for_any_big_day(unlimited)

  require 1 <= big_day <= plan.days, plan.films_on(big_day)
  require remedies.is_topped_up(plan, needed, ready)

  claim demand.lasts(ready, big_day, plan.days) and demand.has_room(ready, big_day)

  same_footage(plan, ready, big_day, plan.days)
  footage_adds_up(plan, big_day, plan.days)
  room_is_for_the_footage(ready, big_day, needed)
  enough_drives_change_nothing(ready, big_day, plan.days)
  demand.lasts_with(unlimited, ready.without_drive_limit(), big_day)
}

proof fn ready_is_the_list(plan: Plan, needed: packing.Packing) {
  spec unlimited = plan.without_drive_limit()

  require needed == packing.for_any_big_day(unlimited)

  spec has_drives = packing.shortfall(needed.drives, plan.drives) is none
  claim is_ready_on_any_day(plan) == (has_drives and has_at_least(plan, needed.cards))

  if has_drives and has_at_least(plan, needed.cards) {
    prove every big_day in 1..=plan.days {
      if plan.films_on(big_day) {
        demand.lasts(plan, big_day, plan.days) and demand.has_room(plan, big_day)
      }
    } by {
      if plan.films_on(big_day) { topped_up_is_ready(plan, plan, big_day) }
    }
  } else if has_drives {
    some_day_is_too_much(unlimited, unlimited, needed.cards)
    prove every big_day in 1..=plan.days {
      if demand.has_room(plan, big_day) {
        demand.lasts(plan, big_day, plan.days) == demand.lasts(unlimited, big_day, plan.days)
      }
    } by {
      if demand.has_room(plan, big_day) { enough_drives_change_nothing(plan, big_day, plan.days) }
    }
  } else {
    prove every big_day in 1..=plan.days {
      if plan.films_on(big_day) { not demand.has_room(plan, big_day) }
    } by {
      if plan.films_on(big_day) { big_day_mark_is_right(plan, big_day) }
    }
  }
}
