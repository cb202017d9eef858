// Whether the cards last, and the day that they run out if they don't.
import ./demand {
  has_room, has_stopped, is_short, is_short_once_stopped, lasts, left_over, queue_at_dusk,
}
import ./footage { Haul, are_in_camera_order, hauls_on }
import ./kit { Kit }
import ./packing
import ./plan { Plan, max_cameras }
import ./queue { Load, cards_of, held, loads_of, tail, total, worked }
import ./trip { Day }

part proofs/outlook

// The first day on which a camera has footage and no card for it. `cameras` are their positions.
pub data Shortage { day: Int, cameras: List<Size> }

// No camera is short any sooner, and the cameras are just those that are short that day.
pub spec fn Shortage.is_first(self, plan: Plan, big_day: Int?) -> Bool {
  @day >= 1
    and lasts(plan, big_day, @day - 1)
    and not @cameras.is_empty()
    and (every camera in @cameras { is_short(plan, big_day, @day, camera) })
    and every camera in 0..plan.cameras.size {
      if is_short(plan, big_day, @day, camera) { @cameras.has(camera) }
    }
}

// The same for a day after the trip's end, if nothing more were backed up.
pub spec fn Shortage.is_first_once_stopped(self, plan: Plan) -> Bool {
  @day > plan.days
    and lasts(plan, none, plan.days)
    and not @cameras.is_empty()
    and (every camera in @cameras { is_short_once_stopped(plan, @day, camera) })
    and every camera in 0..plan.cameras.size {
      every day in plan.days + 1..=@day {
        if is_short_once_stopped(plan, day, camera) { day == @day and @cameras.has(camera) }
      }
    }
}

pub type Outlook =
  // The cards last the trip, and a usual night gets through a usual day's work.
  | keeps_up
  // The cards last the trip, but would run out if usual days and nights followed it.
  | falls_behind(Shortage)
  // The cards last the trip, but the backing up stops during it, so they'd run out if usual days
  // followed.
  | drives_fill(night: Int, shortage: Shortage)
  | runs_out(Shortage)

pub spec fn Outlook.named_day(self) -> Int? {
  match self {
    :keeps_up => none
    :falls_behind(shortage) | :drives_fill(_, shortage) | :runs_out(shortage) => shortage.day
  }
}

// The day that's named is the right one. If none is named the cards last, and with no stretches and
// enough drives no trip is too long.
pub spec fn Outlook.is_right_for(self, plan: Plan) -> Bool {
  match self {
    :runs_out(shortage) => shortage.is_first(plan, none) and shortage.day <= plan.days
    :falls_behind(shortage) => shortage.is_first(plan, none) and shortage.day > plan.days
    :drives_fill(night, shortage) => shortage.is_first_once_stopped(plan)
      and 1 <= night <= plan.days
      and has_stopped(plan, none, night)
      and every earlier in 1..night { not has_stopped(plan, none, earlier) }
    :keeps_up => every length: Int {
      if length <= plan.days or (plan.stretches.is_empty() and has_room(plan, none)) {
        lasts(plan, none, length)
      }
    }
  }
}

// The work that a usual day leaves undone, which is negative if a usual night has time over.
pub fn nightly_growth(plan: Plan) -> Int {
  claim result == hauls_on(plan, :ordinary).sum(Haul.seconds) - plan.camp.night_seconds()

  footage.seconds_of_work(plan, :ordinary) - plan.camp.night_seconds()
}

// `days` is the plan's ordinary trip.
pub fn of(plan: Plan, days: [Day]) -> Outlook {
  proved require days.size == plan.days, trip.meets_demand(plan, none, days)
  proved require trip.misses_nothing(days) == lasts(plan, none, plan.days)
  proved require every day in days { trip.fits(day.after, plan) }

  claim result.is_right_for(plan)

  // With no stretches and enough drives, a crew that keeps up has every card back by morning.
  claim if result is :keeps_up and plan.stretches.is_empty() and has_room(plan, none) {
    every day in days { day.after.queue.is_empty() }
  }

  // If a usual night doesn't keep up, a day is named, however far off it is.
  claim if nightly_growth(plan) > 0 { result is not :keeps_up }
  claim if result is :falls_behind(_) { nightly_growth(plan) > 0 }

  // Cards that last are never said just to keep up or fall behind once the backing up has stopped.
  claim if result is :keeps_up | :falls_behind(_) { trip.night_drives_fill(days) is none }

  // The crew is never told that the cards last when they don't.
  claim (result is :runs_out(_)) == days.any(day => not day.misses.is_empty())

  proof first_miss_is_first(plan, none, days)
  if first_shortage(days) is some(shortage) { return :runs_out(shortage) }
  proof trip.fills_when_stopped(plan, none, days)
  if trip.night_drives_fill(days) is some(night) {
    proof if hauls_on(plan, :ordinary).is_empty() { demand.idle_crew_fills_nothing(plan, night) }
    return :drives_fill(night, shortage_once_stopped(plan, days[plan.days - 1].after))
  }

  if eventual_shortage(plan) is some(shortage) { return :falls_behind(shortage) }
  prove every day: Int {
    if day >= 1 and plan.stretches.is_empty() and has_room(plan, none) {
      queue_at_dusk(plan, none, day) == queue_at_dusk(plan, none, 1)
    }
  } by {
    keeps_up_every_day(plan, day)
  }

  :keeps_up
}

pub fn first_shortage(days: [Day]) -> Shortage? {
  claim match result {
    none => every day in days { day.misses.is_empty() }
    some(shortage) => any i, day in days {
      day.number == shortage.day
        and not day.misses.is_empty()
        and shortage.cameras == day.misses.map(miss => miss.camera)
        and every earlier in days[..i] { earlier.misses.is_empty() }
    }
  }

  day = days[try days.find_where(it => not it.misses.is_empty())]
  Shortage { day: day.number, cameras: day.misses.map(miss => miss.camera) }
}

// The first night that leaves the largest backlog, or none if every night ends with every card
// ready.
pub fn worst_night(days: [Day]) -> Size? {
  claim match result {
    none => every day in days { day.after.queue.is_empty() }
    some(at) => at < days.size
      and days[at].backlog() > 0
      and (every day in days { day.backlog() <= days[at].backlog() })
      and every earlier in days[..at] { earlier.backlog() < days[at].backlog() }
  }

  backlogs = days.map(Day.backlog)
  largest = try backlogs.max()
  if largest == 0 { none } else { backlogs.find(largest) }
}

// When a growing backlog would use up the cards, if usual days and nights followed the trip for
// ever. That can be years away, so it's calculated and not played out.
fn eventual_shortage(plan: Plan) -> Shortage? {
  proved require lasts(plan, none, plan.days)
  claim (result is not none) == (nightly_growth(plan) > 0)
  claim if result is some(shortage) { shortage.is_first(plan, none) }

  growth = nightly_growth(plan)
  if growth <= 0 { return none }
  (hauls, backlog) = (footage.hauls(plan, :ordinary), backlog_at_end(plan))
  var ends = List<(Int, Size)>()
  for position, haul in hauls {
    invariant ends.size == position

    // Each end is the first day that its camera is short.
    invariant every i, end in ends {
      end.1 == hauls[i].camera and is_short_from(plan, end.0, end.1)
    }

    slack = backlog_allowed(hauls, position, plan.cameras[haul.camera].cards)
    first = plan.days + first_morning_over(slack, backlog, growth)
    proof short_from_then_on(plan, position, slack, first)
    ends.push((first, haul.camera))
  }

  shortage = earliest(ends)
  proof growing_backlog_runs_out_at_earliest(plan, ends, shortage)
  shortage
}

// When usual days would use up the cards that are ready at the trip's end, with none coming back.
fn shortage_once_stopped(plan: Plan, at_end: Kit) -> Shortage {
  proved require lasts(plan, none, plan.days), not hauls_on(plan, :ordinary).is_empty()
  proved require trip.fits(at_end, plan), at_end.loads() == left_over(plan, none, plan.days)
  claim result.is_first_once_stopped(plan)

  var ends = List<(Int, Size)>()
  hauls = footage.hauls(plan, :ordinary)
  for position, haul in hauls {
    invariant ends.size == position
    invariant every i, end in ends {
      end.1 == hauls[i].camera and is_stopped_short_from(plan, end.0, end.1)
    }

    first = plan.days + at_end.ready_for(haul.camera) / haul.cards() + 1
    proof kit.ready_is_the_rest(at_end, haul.camera)
    proof queue.cards_of_day(hauls, haul.camera)
    ends.push((first, haul.camera))
  }

  shortage = earliest(ends)
  proof full_drives_run_out_at_earliest(plan, ends, shortage)
  shortage
}

// `ends` has each camera that films, after the first day that it's short.
fn earliest(ends: [(Int, Size)]) -> Shortage {
  day = ends.map(end => end.0).min() else panic("Cards can't run out unless something is filmed.")
  Shortage { day, cameras: ends.filter(end => end.0 == day).map(end => end.1) }
}

// The work that's left after the trip's last night, if no footage is missed.
fn backlog_at_end(plan: Plan) -> Size {
  claim result == total(left_over(plan, none, plan.days))

  work = footage.seconds_of_work(plan, :ordinary)
  stranded = packing.seconds_stranded(plan, none)
  var backlog = 0
  for day in 1..=plan.days {
    invariant backlog == total(left_over(plan, none, day - 1))
    invariant backlog <= (day - 1) * max_cameras * footage.max_haul_seconds

    proof demand.stranded_is_left_over(plan, none, day)
    if plan.films_on(day) { backlog += work }
    backlog = max(stranded[day - 1], backlog - plan.night_seconds(day))
  }

  backlog
}

// The largest backlog that a camera can start a day with. Cards are copied oldest first, so it's
// the work from the end of the queue back to the oldest card that the camera can do without.
// Returns none if the camera hasn't enough cards for even one day.
fn backlog_allowed(hauls: [Haul], position: Size, cards: Size) -> Size? {
  proved require position < hauls.size, cards <= plan.max_cards, footage.are_within_limits(hauls)
  claim never panics
  claim is_most_allowed(hauls, position, cards, result)

  haul = hauls[position]
  spares = cards - haul.cards()
  if spares < 0 { return none }
  whole_days = spares / haul.cards() * footage.total_seconds(hauls)
  later_cameras = footage.total_seconds(hauls[position + 1..])
  whole_days + later_cameras + haul.seconds_for_last(spares % haul.cards())
}

// The first morning has `backlog`, and each night adds `growth`.
fn first_morning_over(allowed: Size?, backlog: Size, growth: Int) -> Int {
  require growth > 0
  claim is_first_over(allowed, backlog, growth, result)

  limit = allowed else return 1
  if backlog > limit { 1 } else { (limit - backlog) / growth + 2 }
}
