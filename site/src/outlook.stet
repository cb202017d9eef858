// Whether the cards last, and the day that they run out if they don't.
import ./demand { is_short, lasts, queue_at_dusk }
import ./footage { Haul, are_in_camera_order, hauls_on }
import ./plan { Plan }
import ./queue { Load, cards_of, held, loads_of, tail, total, worked }
import ./trip { Day }

part proofs/outlook

// The first day on which a camera has footage and no card for it. `cameras` are their positions.
pub data Shortage { day: Int, cameras: List<Size> }

// No camera is short any sooner, and the cameras are just those that are short that day.
pub spec fn Shortage.is_first(self, plan: Plan, big_day: Int?) -> Bool {
  @day >= 1
    and lasts(plan, big_day, @day - 1)
    and not @cameras.is_empty()
    and (every camera in @cameras { is_short(plan, big_day, @day, camera) })
    and every camera in 0..plan.cameras.size {
      if is_short(plan, big_day, @day, camera) { @cameras.has(camera) }
    }
}

pub type Outlook =
  | keeps_up
  // The cards last the trip, but the backlog grows, and would stop a longer one.
  | falls_behind(Shortage)
  | runs_out(Shortage)

// The day that's named is the right one, and if none is named then no trip is too long.
pub spec fn Outlook.is_right_for(self, plan: Plan) -> Bool {
  match self {
    :runs_out(shortage) => shortage.is_first(plan, none) and shortage.day <= plan.days
    :falls_behind(shortage) => shortage.is_first(plan, none) and shortage.day > plan.days
    :keeps_up => every length: Int { lasts(plan, none, length) }
  }
}

// The work that an ordinary day leaves undone, which is negative if the night has time over.
pub fn nightly_growth(plan: Plan) -> Int {
  claim result == hauls_on(plan, :ordinary).sum(Haul.seconds) - plan.camp.night_seconds()

  footage.seconds_of_work(plan, :ordinary) - plan.camp.night_seconds()
}

// `days` is the plan's ordinary trip.
pub fn of(plan: Plan, days: [Day]) -> Outlook {
  proved require days.size == plan.days, trip.meets_demand(plan, none, days)
  proved require trip.misses_nothing(days) == lasts(plan, none, plan.days)

  claim result.is_right_for(plan)

  // A crew that's told that it keeps up has every card back by the time that the generator stops.
  claim if result is :keeps_up {
    every day in days { day.after.queue.is_empty() }
  }

  // If the backlog grows nightly, a day is named, however far off it is.
  claim if nightly_growth(plan) > 0 { result is not :keeps_up }

  // The crew is never told that the cards last when they don't.
  claim (result is :runs_out(_)) == days.any(day => not day.misses.is_empty())

  proof first_miss_is_first(plan, none, days)
  if first_shortage(days) is some(shortage) { return :runs_out(shortage) }
  if eventual_shortage(plan) is some(shortage) { return :falls_behind(shortage) }
  prove every day: Int {
    if day >= 1 {
      queue_at_dusk(plan, none, day) == queue_at_dusk(plan, none, 1)
    }
  } by {
    keeps_up_every_day(plan, day)
  }

  :keeps_up
}

pub fn first_shortage(days: [Day]) -> Shortage? {
  claim match result {
    none => every day in days { day.misses.is_empty() }
    some(shortage) => any i, day in days {
      day.number == shortage.day
        and not day.misses.is_empty()
        and shortage.cameras == day.misses.map(miss => miss.camera)
        and every earlier in days[..i] { earlier.misses.is_empty() }
    }
  }

  day = days[try days.find_where(it => not it.misses.is_empty())]
  Shortage { day: day.number, cameras: day.misses.map(miss => miss.camera) }
}

// When a growing backlog would use up the cards, if ordinary days went on for ever. That can be
// years away, so it's calculated and not played out.
fn eventual_shortage(plan: Plan) -> Shortage? {
  claim (result is not none) == (nightly_growth(plan) > 0)
  claim if result is some(shortage) { shortage.is_first(plan, none) }

  growth = nightly_growth(plan)
  if growth <= 0 { return none }
  hauls = footage.hauls(plan, :ordinary)
  var ends = List<(Int, Size)>()
  for position, haul in hauls {
    invariant ends.size == position

    // Each end is the first day that its camera is short.
    invariant every i, end in ends {
      end.1 == hauls[i].camera and is_short_from(plan, end.0, end.1)
    }

    slack = backlog_allowed(hauls, position, plan.cameras[haul.camera].cards)
    first = first_morning_over(slack, growth)
    proof short_from_then_on(plan, position, slack, first)
    ends.push((first, haul.camera))
  }

  day = ends.map(end => end.0).min() else panic("A backlog can't grow unless something is filmed.")
  shortage = Shortage { day, cameras: ends.filter(end => end.0 == day).map(end => end.1) }
  proof earliest_end_is_first(plan, ends, shortage)
  shortage
}

// The largest backlog that a camera can start a day with. Cards are copied oldest first, so it's
// the work from the end of the queue back to the oldest card that the camera can do without.
// Returns none if the camera hasn't enough cards for even one day.
fn backlog_allowed(hauls: [Haul], position: Size, cards: Size) -> Size? {
  proved require position < hauls.size, cards <= plan.max_cards, footage.are_within_limits(hauls)
  claim never panics
  claim is_most_allowed(hauls, position, cards, result)

  haul = hauls[position]
  spares = cards - haul.cards()
  if spares < 0 { return none }
  whole_days = spares / haul.cards() * footage.total_seconds(hauls)
  later_cameras = footage.total_seconds(hauls[position + 1..])
  whole_days + later_cameras + haul.seconds_for_last(spares % haul.cards())
}

// The first morning has no backlog, and each night adds `growth`.
fn first_morning_over(allowed: Size?, growth: Int) -> Int {
  require growth > 0
  claim if allowed is some(limit) { (result - 2) * growth <= limit < (result - 1) * growth }

  limit = allowed else return 1
  limit / growth + 2
}
