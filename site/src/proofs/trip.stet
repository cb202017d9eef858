part of trip

proof fn who_misses(cards: Kit, hauls: [Haul], camera: Size) {
  claim (any miss in misses_with(cards, hauls) { miss.camera == camera }) == any haul in hauls {
    haul.camera == camera and cards.ready_for(camera) < haul.cards()
  }
}

proof fn misses_are_the_overflow(plan: Plan, day: Day) {
  require day.misses == misses_with(day.morning, hauls_on(plan, day.kind))
  claim day.misses_just_the_overflow(plan)

  prove every index, camera in plan.cameras {
    room = day.morning.ready_for(index) * camera.card_size * 1000
    day.is_short_for(index) == (footage.megabytes_on(plan, day.kind, camera) > room)
  } by {
    miss_is_the_overflow(plan, day, index)
  }
}

proof fn miss_is_the_overflow(plan: Plan, day: Day, index: Size) {
  require index < plan.cameras.size
  require day.misses == misses_with(day.morning, hauls_on(plan, day.kind))

  spec camera = plan.cameras[index]
  spec ready = day.morning.ready_for(index)
  claim day.is_short_for(index)
    == (footage.megabytes_on(plan, day.kind, camera) > ready * camera.card_size * 1000)

  hauls = hauls_on(plan, day.kind)
  who_misses(day.morning, hauls, index)
  prove day.is_short_for(index)
    == (footage.haul_on(plan, day.kind, index) is some(haul) and ready < haul.cards())
}

// The cards that wait are the plain queue's, and all the others have taken their room on the
// drives.
spec fn is_in_step(plan: Plan, big_day: Int?, night: Int, waiting: [Load], room: Size?) -> Bool {
  waiting == left_over(plan, big_day, night) and match plan.drive_room() {
    none => room is none
    some(whole) => room is some(left)
      and has_same_excess(waiting, left, demand.filmed_by(plan, big_day, night), whole)
  }
}

// Whether the same cards are too much for the room that's left as for the empty drives.
spec fn has_same_excess(waiting: [Load], left: Int, filmed: [Load], whole: Int) -> Bool {
  left - footage_in(waiting) == whole - footage_in(filmed)
    and beyond(waiting, left) == beyond(filmed, whole)
}

proof fn stays_in_step(plan: Plan, big_day: Int?, day: Day) {
  require 1 <= day.number <= plan.days, day.kind == demand.kind_on(plan, big_day, day.number)
  require day.misses.is_empty(), day.takes_turns(plan), day.fills_the_drives()
  require is_in_step(plan, big_day, day.number - 1, day.morning.loads(), day.room_at_dusk)
  claim is_in_step(plan, big_day, day.number, day.after.loads(), day.room_after)

  today = loads_of(hauls_on(plan, day.kind))
  if plan.drive_room() is some(whole) and day.room_at_dusk is some(left) {
    queue.beyond_join(day.morning.loads(), today, left)
    queue.beyond_join(demand.filmed_by(plan, big_day, day.number - 1), today, whole)
    queue.beyond_worked(day.dusk.loads(), left, day.working_time(plan))
  } else {
    queue.worked_to_the_end(day.dusk.loads(), plan.night_seconds(day.number))
  }
}

proof fn stops_in_step(plan: Plan, big_day: Int?, day: Day) {
  require day.number <= plan.days, day.after.in_cameras.is_empty()
  require is_in_step(plan, big_day, day.number, day.after.loads(), day.room_after)
  claim day.ends_as_planned(plan, big_day)

  if day.room_after is some(left) { queue.beyond_from_the_first(day.after.loads(), left) }
}

proof fn day_meets_demand(plan: Plan, big_day: Int?, day: Day) {
  require 1 <= day.number <= plan.days, day.kind == demand.kind_on(plan, big_day, day.number)
  require fits(day.morning, plan), day.takes_turns(plan), day.fills_the_drives()
  require day.after.in_cameras.is_empty()
  require day.misses == misses_with(day.morning, hauls_on(plan, day.kind))
  require if lasts(plan, big_day, day.number - 1) {
    is_in_step(plan, big_day, day.number - 1, day.morning.loads(), day.room_at_dusk)
  }

  claim day.meets_demand(plan, big_day)
  claim lasts(plan, big_day, day.number)
    == (lasts(plan, big_day, day.number - 1) and day.misses.is_empty())
  claim if lasts(plan, big_day, day.number) {
    is_in_step(plan, big_day, day.number, day.after.loads(), day.room_after)
  }

  if lasts(plan, big_day, day.number - 1) {
    if day.misses.is_empty() {
      stays_in_step(plan, big_day, day)
      stops_in_step(plan, big_day, day)
    }

    prove every camera in 0..plan.cameras.size {
      day.is_short_for(camera) == is_short(plan, big_day, day.number, camera)
    } by {
      camera_meets_demand(plan, big_day, day, camera)
    }

    prove every miss in day.misses {
      miss.camera < plan.cameras.size and day.is_short_for(miss.camera)
    }

    prove if lasts(plan, big_day, day.number) { day.misses.is_empty() } by {
      if day.misses.first() is some(miss) { prove is_short(plan, big_day, day.number, miss.camera) }
    }
  }
}

proof fn camera_meets_demand(plan: Plan, big_day: Int?, day: Day, camera: Size) {
  require camera < plan.cameras.size, fits(day.morning, plan)

  spec hauls = hauls_on(plan, day.kind)

  require day.misses == misses_with(day.morning, hauls)
  require queue_at_dusk(plan, big_day, day.number) == day.morning.loads() + loads_of(hauls)

  claim day.is_short_for(camera) == is_short(plan, big_day, day.number, camera)

  kit.ready_is_the_rest(day.morning, camera)
  queue.cards_of_day(hauls, camera)
  who_misses(day.morning, hauls, camera)
}

pub proof fn lasts_until_a_miss(plan: Plan, big_day: Int?, days: [Day], count: Int) {
  require meets_demand(plan, big_day, days), 0 <= count <= days.size
  require every i in 0..count { days[i].misses.is_empty() }
  claim lasts(plan, big_day, count)

  if count > 0 {
    lasts_until_a_miss(plan, big_day, days, count - 1)
    prove days[count - 1].meets_demand(plan, big_day)
  }
}

pub proof fn fills_when_stopped(plan: Plan, big_day: Int?, days: [Day]) {
  require meets_demand(plan, big_day, days), misses_nothing(days)
  require lasts(plan, big_day, days.size)
  claim every day in days { day.after.loads() == left_over(plan, big_day, day.number) }
  claim match night_drives_fill(days) {
    none => every night in 1..=days.size { not demand.has_stopped(plan, big_day, night) }
    some(night) => 1 <= night <= days.size
      and demand.has_stopped(plan, big_day, night)
      and every earlier in 1..night { not demand.has_stopped(plan, big_day, earlier) }
  }

  prove every night in 1..=days.size { days[night - 1].ends_as_planned(plan, big_day) } by {
    prove days[night - 1].meets_demand(plan, big_day)
  }
}
