part of trip

proof fn misses_are_the_overflow(plan: Plan, day: Day) {
  require day.misses == misses_with(day.morning, hauls_on(plan, day.kind))
  claim day.misses_just_the_overflow(plan)

  prove every index, camera in plan.cameras {
    room = day.morning.ready_for(index) * camera.card_size * 1000
    day.is_short_for(index) == (footage.megabytes_on(plan, day.kind, camera) > room)
  } by {
    miss_is_the_overflow(plan, day, index)
  }
}

proof fn miss_is_the_overflow(plan: Plan, day: Day, index: Size) {
  require index < plan.cameras.size
  require day.misses == misses_with(day.morning, hauls_on(plan, day.kind))

  spec camera = plan.cameras[index]
  spec ready = day.morning.ready_for(index)
  claim day.is_short_for(index)
    == (footage.megabytes_on(plan, day.kind, camera) > ready * camera.card_size * 1000)

  hauls = hauls_on(plan, day.kind)
  prove day.is_short_for(index)
    == any haul in hauls { haul.camera == index and ready < haul.cards() }
  prove day.is_short_for(index)
    == (footage.haul_on(plan, day.kind, index) is some(haul) and ready < haul.cards())
}
