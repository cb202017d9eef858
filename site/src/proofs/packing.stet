part of packing

// After so many days, the cards that still wait are the last `backlog` seconds of all that's
// filmed.
spec fn is_left_over(plan: Plan, big_day: Int?, days: Int, filmed: [Haul], backlog: Int) -> Bool {
  0 <= backlog <= total(loads_of(filmed))
    and tail(loads_of(filmed), backlog) == demand.left_over(plan, big_day, days)
}

proof fn next_day(
  plan: Plan,
  big_day: Int?,
  day: Int,
  filmed: [Haul],
  backlog: Int,
  today: [Haul],
) {
  require 1 <= day <= plan.days, is_left_over(plan, big_day, day - 1, filmed, backlog)
  require today == footage.hauls_on(plan, demand.kind_on(plan, big_day, day))

  spec at_dusk = backlog + today.sum(Haul.seconds)
  spec left = max(demand.stranded(plan, big_day, day), at_dusk - plan.night_seconds(day))
  claim queue_at_dusk(plan, big_day, day) == tail(loads_of(filmed + today), at_dusk)
  claim is_left_over(plan, big_day, day, filmed + today, left)

  loads = loads_of(filmed + today)
  queue.loads_of_join(filmed, today)
  queue.tail_join(loads_of(filmed), loads_of(today), at_dusk)
  demand.stranded_is_left_over(plan, big_day, day)
  queue.worked_twice(loads, total(loads) - at_dusk, at_dusk - left)
}

proof fn last_haul(earlier: [Haul], haul: Haul, seconds_left: Size, camera: Int) {
  claim queue.held(loads_of(earlier + [haul]), seconds_left, camera)
    == queue.held(loads_of(earlier), seconds_left - haul.seconds(), camera)
      + if camera == haul.camera { haul.cards_held(seconds_left) } else { 0 }

  count = haul.cards_held(seconds_left)
  queue.held_join(loads_of(earlier), haul_loads(haul), seconds_left, camera)
  queue.held_bounds(haul_loads(haul), seconds_left, camera)
  queue.cards_of_haul(haul, camera)
  if count > 0 { queue.held_of_haul(haul, seconds_left, count - 1) }
  if count < haul.cards() { queue.held_of_haul(haul, seconds_left, count) }
}

// `seconds` is the work on what doesn't fit in `room`, and `room_left` is negative if there's any.
spec fn is_stranded(loads: [Load], room: Int, seconds: Int, room_left: Int) -> Bool {
  seconds == queue.beyond(loads, room) and room_left == room - queue.footage_in(loads)
}
