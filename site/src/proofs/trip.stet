part of trip

proof fn who_misses(cards: Kit, hauls: [Haul], camera: Size) {
  claim (any miss in misses_with(cards, hauls) { miss.camera == camera }) == any haul in hauls {
    haul.camera == camera and cards.ready_for(camera) < haul.cards()
  }
}

proof fn misses_are_the_overflow(plan: Plan, day: Day) {
  require day.misses == misses_with(day.morning, hauls_on(plan, day.kind))
  claim day.misses_just_the_overflow(plan)

  prove every index, camera in plan.cameras {
    room = day.morning.ready_for(index) * camera.card_size * 1000
    day.is_short_for(index) == (footage.megabytes_on(plan, day.kind, camera) > room)
  } by {
    miss_is_the_overflow(plan, day, index)
  }
}

proof fn miss_is_the_overflow(plan: Plan, day: Day, index: Size) {
  require index < plan.cameras.size
  require day.misses == misses_with(day.morning, hauls_on(plan, day.kind))

  spec camera = plan.cameras[index]
  spec ready = day.morning.ready_for(index)
  claim day.is_short_for(index)
    == (footage.megabytes_on(plan, day.kind, camera) > ready * camera.card_size * 1000)

  hauls = hauls_on(plan, day.kind)
  who_misses(day.morning, hauls, index)
  prove day.is_short_for(index)
    == (footage.haul_on(plan, day.kind, index) is some(haul) and ready < haul.cards())
}

proof fn day_meets_demand(plan: Plan, big_day: Int?, day: Day) {
  require day.number >= 1, day.kind == demand.kind_on(plan, big_day, day.number)
  require fits(day.morning, plan), day.takes_turns(plan)
  require day.misses == misses_with(day.morning, hauls_on(plan, day.kind))
  require if lasts(plan, big_day, day.number - 1) {
    day.morning.loads() == left_over(plan, big_day, day.number - 1)
  }

  claim day.meets_demand(plan, big_day)
  claim lasts(plan, big_day, day.number)
    == (lasts(plan, big_day, day.number - 1) and day.misses.is_empty())
  claim if lasts(plan, big_day, day.number) {
    day.after.loads() == left_over(plan, big_day, day.number)
  }

  if lasts(plan, big_day, day.number - 1) {
    prove every camera in 0..plan.cameras.size {
      day.is_short_for(camera) == is_short(plan, big_day, day.number, camera)
    } by {
      camera_meets_demand(plan, big_day, day, camera)
    }

    prove every miss in day.misses {
      miss.camera < plan.cameras.size and day.is_short_for(miss.camera)
    }

    prove if lasts(plan, big_day, day.number) { day.misses.is_empty() } by {
      if day.misses.first() is some(miss) { prove is_short(plan, big_day, day.number, miss.camera) }
    }
  }
}

proof fn camera_meets_demand(plan: Plan, big_day: Int?, day: Day, camera: Size) {
  require camera < plan.cameras.size, fits(day.morning, plan)

  spec hauls = hauls_on(plan, day.kind)

  require day.misses == misses_with(day.morning, hauls)
  require queue_at_dusk(plan, big_day, day.number) == day.morning.loads() + loads_of(hauls)

  claim day.is_short_for(camera) == is_short(plan, big_day, day.number, camera)

  kit.ready_is_the_rest(day.morning, camera)
  queue.cards_of_day(hauls, camera)
  who_misses(day.morning, hauls, camera)
}

pub proof fn lasts_until_a_miss(plan: Plan, big_day: Int?, days: [Day], count: Int) {
  require meets_demand(plan, big_day, days), 0 <= count <= days.size
  require every i in 0..count { days[i].misses.is_empty() }
  claim lasts(plan, big_day, count)

  if count > 0 {
    lasts_until_a_miss(plan, big_day, days, count - 1)
    prove days[count - 1].meets_demand(plan, big_day)
  }
}
