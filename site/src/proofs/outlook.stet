part of outlook

// The same day's cards, day after day.
spec fn repeated(day: [Load], times: Int) -> [Load] {
  claim total(result) == max(times, 0) * total(day)

  if times <= 0 { [] } else { repeated(day, times - 1) + day }
}

// The work from the end of a day's queue back to the card that's one more than `spare`.
spec fn work_behind(hauls: [Haul], position: Int, spare: Size) -> Int {
  require 0 <= position < hauls.size, spare < hauls[position].cards()

  hauls[position + 1..].sum(Haul.seconds) + hauls[position].seconds_for_last(spare)
}

proof fn held_of_day(hauls: [Haul], position: Int, seconds_left: Int, spare: Size) {
  require are_in_camera_order(hauls), 0 <= position < hauls.size

  spec haul = hauls[position]

  require spare < haul.cards()

  claim (held(loads_of(hauls), seconds_left, haul.camera) > spare)
    == (seconds_left > work_behind(hauls, position, spare))

  (earlier, later) = (hauls[..position], hauls[position + 1..])
  own = queue.haul_loads(haul)
  rest = seconds_left - total(loads_of(later))
  queue.loads_of_join(hauls[..position + 1], later)
  queue.held_join(loads_of(earlier) + own, loads_of(later), seconds_left, haul.camera)
  queue.held_join(loads_of(earlier), own, rest, haul.camera)
  queue.held_of_others(later, seconds_left, haul.camera)

  // The earlier cameras' cards don't count, any more than the later ones' do.
  queue.held_of_others(earlier, rest - total(own), haul.camera)
  queue.held_of_haul(haul, rest, spare)
}

proof fn held_of_days(
  hauls: [Haul],
  position: Int,
  days: Int,
  seconds_left: Int,
  whole_days: Int,
  spare: Size,
) {
  require are_in_camera_order(hauls), 0 <= position < hauls.size

  spec haul = hauls[position]
  spec day = loads_of(hauls)

  require spare < haul.cards(), whole_days >= 0, days >= 0, seconds_left <= days * total(day)

  claim (held(repeated(day, days), seconds_left, haul.camera) > whole_days * haul.cards() + spare)
    == (seconds_left > whole_days * total(day) + work_behind(hauls, position, spare))

  held_of_day(hauls, position, seconds_left, spare)
  queue.held_bounds(day, seconds_left, haul.camera)
  queue.cards_of_day(hauls, haul.camera)
  if days > 0 {
    earlier = repeated(day, days - 1)
    queue.held_join(earlier, day, seconds_left, haul.camera)
    if whole_days > 0 {
      held_of_days(hauls, position, days - 1, seconds_left - total(day), whole_days - 1, spare)
    }
  }
}

// Every filming day brings the same cards, so whatever the stretches do, those that wait are the
// last of so many days'.
proof fn backlog_is_a_tail(plan: Plan, nights: Int) {
  require nights >= 0

  spec day = loads_of(hauls_on(plan, :ordinary))
  spec filmed = repeated(day, plan.filming_days_to(nights))
  spec left = left_over(plan, none, nights)
  claim total(left) <= total(filmed) and left == tail(filmed, total(left))

  if nights > 0 {
    backlog_is_a_tail(plan, nights - 1)
    earlier = repeated(day, plan.filming_days_to(nights - 1))
    at_dusk = total(queue_at_dusk(plan, none, nights))
    if plan.films_on(nights) { queue.tail_join(earlier, day, at_dusk) }
    prove queue_at_dusk(plan, none, nights) == tail(filmed, at_dusk)
    queue.tail_worked(filmed, at_dusk, demand.seconds_used(plan, none, nights, at_dusk))
  }
}

proof fn backlog_grows(plan: Plan, nights: Int) {
  spec growth = hauls_on(plan, :ordinary).sum(Haul.seconds) - plan.camp.night_seconds()

  require nights >= plan.days, growth > 0

  claim total(left_over(plan, none, nights))
    == total(left_over(plan, none, plan.days)) + (nights - plan.days) * growth

  if nights > plan.days { backlog_grows(plan, nights - 1) }
}

// After the trip, a camera is short on just those days that start with more backlog than it's
// allowed.
proof fn short_when_over(plan: Plan, position: Int, day: Int) {
  spec hauls = hauls_on(plan, :ordinary)
  spec work = hauls.sum(Haul.seconds)
  spec growth = work - plan.camp.night_seconds()

  require day > plan.days, growth > 0, 0 <= position < hauls.size

  spec haul = hauls[position]
  spec spares = plan.cameras[haul.camera].cards - haul.cards()
  spec backlog = total(left_over(plan, none, plan.days)) + (day - 1 - plan.days) * growth
  claim is_short(plan, none, day, haul.camera)
    == (spares < 0
      or backlog
        > spares / haul.cards() * work + work_behind(hauls, position, spares % haul.cards()))

  (loads, days) = (loads_of(hauls), plan.filming_days_to(day - 1))
  backlog_is_a_tail(plan, day - 1)
  backlog_grows(plan, day - 1)
  queue.cards_of_day(hauls, haul.camera)
  prove demand.cards_in_use(plan, none, day, haul.camera)
    == held(repeated(loads, days), backlog, haul.camera) + haul.cards()
  if spares >= 0 {
    held_of_days(hauls, position, days, backlog, spares / haul.cards(), spares % haul.cards())
  }
}

spec fn is_short_from(plan: Plan, first: Int, camera: Int) -> Bool {
  first >= 1 and every day in 1..=first { is_short(plan, none, day, camera) == (day == first) }
}

spec fn is_most_allowed(hauls: [Haul], position: Size, cards: Size, allowed: Size?) -> Bool {
  require position < hauls.size

  a_day = hauls[position].cards()
  spares = cards - a_day
  match allowed {
    none => spares < 0
    some(limit) => spares >= 0
      and limit
        == spares / a_day * hauls.sum(Haul.seconds) + work_behind(hauls, position, spares % a_day)
  }
}

spec fn is_first_over(allowed: Size?, backlog: Int, growth: Int, morning: Int) -> Bool {
  morning >= 1 and match allowed {
    none => morning == 1
    some(limit) => limit < backlog + (morning - 1) * growth
      and (morning == 1 or backlog + (morning - 2) * growth <= limit)
  }
}

proof fn short_from_then_on(plan: Plan, position: Size, allowed: Size?, first: Int) {
  spec hauls = hauls_on(plan, :ordinary)
  spec growth = hauls.sum(Haul.seconds) - plan.camp.night_seconds()

  require growth > 0, position < hauls.size

  spec camera = hauls[position].camera

  require is_most_allowed(hauls, position, plan.cameras[camera].cards, allowed)
  require lasts(plan, none, plan.days)
  require is_first_over(allowed, total(left_over(plan, none, plan.days)), growth, first - plan.days)

  claim is_short_from(plan, first, camera)

  prove every day in 1..=first { is_short(plan, none, day, camera) == (day == first) } by {
    if day > plan.days { short_when_over(plan, position, day) }
  }
}

pub proof fn first_miss_is_first(plan: Plan, big_day: Int?, days: [Day]) {
  require trip.meets_demand(plan, big_day, days)
  claim if first_shortage(days) returns some(shortage) { shortage.is_first(plan, big_day) }

  if days.find_where(day => not day.misses.is_empty()) is some(at) {
    trip.lasts_until_a_miss(plan, big_day, days, at)
    prove days[at].meets_demand(plan, big_day)
  }
}

proof fn idle_is_never_short(plan: Plan, day: Int, camera: Int) {
  spec hauls = hauls_on(plan, :ordinary)

  require every haul in hauls { haul.camera != camera }

  claim demand.cards_in_use(plan, none, day, camera) == 0

  if day > 0 {
    idle_is_never_short(plan, day - 1, camera)
    yesterday = queue_at_dusk(plan, none, day - 1)
    used = demand.seconds_used(plan, none, day - 1, total(yesterday))
    queue.held_bounds(yesterday, total(yesterday) - used, camera)
    queue.cards_of_day(hauls, camera)
  }
}

// While the backlog grows, the cards run out on the earliest of the days that each camera would be
// short. A camera that films nothing has no such day, and is never short.
proof fn growing_backlog_runs_out_at_earliest(plan: Plan, ends: [(Int, Size)], shortage: Shortage) {
  spec hauls = hauls_on(plan, :ordinary)

  require ends.size == hauls.size
  require every i, end in ends {
    end.1 == hauls[i].camera and is_short_from(plan, end.0, end.1)
  }

  require every end in ends { shortage.day <= end.0 }
  require any end in ends { end.0 == shortage.day }
  require shortage.cameras == ends.filter(end => end.0 == shortage.day).map(end => end.1)

  claim shortage.is_first(plan, none)

  prove every camera in 0..plan.cameras.size {
    every day in 1..=shortage.day {
      is_short(plan, none, day, camera) == any end in ends { end.0 == day and end.1 == camera }
    }
  } by {
    if hauls.find_where(haul => haul.camera == camera) is some(position) {
      prove is_short_from(plan, ends[position].0, camera)
    } else {
      idle_is_never_short(plan, day, camera)
    }
  }
}

proof fn keeps_up_every_day(plan: Plan, day: Int) {
  spec loads = loads_of(hauls_on(plan, :ordinary))

  require plan.stretches.is_empty(), total(loads) <= plan.camp.night_seconds(), day >= 1
  require has_room(plan, none)

  claim queue_at_dusk(plan, none, day) == loads

  if day > 1 { keeps_up_every_day(plan, day - 1) }
}

spec fn is_stopped_short_from(plan: Plan, first: Int, camera: Int) -> Bool {
  first > plan.days and every day in plan.days + 1..=first {
    is_short_once_stopped(plan, day, camera) == (day == first)
  }
}

// The same as `growing_backlog_runs_out_at_earliest`, for a crew whose full drives have stopped the
// backing up, so that no card comes back.
proof fn full_drives_run_out_at_earliest(plan: Plan, ends: [(Int, Size)], shortage: Shortage) {
  spec hauls = hauls_on(plan, :ordinary)

  require lasts(plan, none, plan.days), ends.size == hauls.size
  require every i, end in ends {
    end.1 == hauls[i].camera and is_stopped_short_from(plan, end.0, end.1)
  }

  require every end in ends { shortage.day <= end.0 }
  require any end in ends { end.0 == shortage.day }
  require shortage.cameras == ends.filter(end => end.0 == shortage.day).map(end => end.1)

  claim shortage.is_first_once_stopped(plan)

  prove every camera in 0..plan.cameras.size {
    every day in plan.days + 1..=shortage.day {
      is_short_once_stopped(plan, day, camera)
        == any end in ends { end.0 == day and end.1 == camera }
    }
  } by {
    if hauls.find_where(haul => haul.camera == camera) is some(position) {
      prove is_stopped_short_from(plan, ends[position].0, camera)
    } else {
      idle_is_never_short(plan, plan.days + 1, camera)
      queue.cards_of_day(hauls, camera)
    }
  }
}
