// Whether the cards last, and the day that they run out if they don't.
import ./footage { Haul }
import ./plan { Plan }
import ./trip { Day }

// The first day on which a camera has footage and no card for it. `cameras` are their positions.
pub data Shortage { day: Int, cameras: List<Size> }

pub type Outlook =
  | keeps_up
  // The cards last the trip, but the backlog grows, and would stop a longer one.
  | falls_behind(Shortage)
  | runs_out(Shortage)

// The work that an ordinary day leaves undone, which is negative if the generator has time over.
pub fn nightly_growth(plan: Plan) -> Int {
  footage.seconds_of_work(plan, :ordinary) - plan.camp.generator_seconds()
}

// `days` is the plan's ordinary trip.
pub fn of(plan: Plan, days: [Day]) -> Outlook {
  // If the backlog grows nightly, a day is named, however far off it is.
  claim if nightly_growth(plan) > 0 { result is not :keeps_up }

  // The crew is never told that the cards last when they don't.
  claim (result is :runs_out(_)) == days.any(day => not day.misses.is_empty())

  if first_shortage(days) is some(shortage) { return :runs_out(shortage) }
  if eventual_shortage(plan) is some(shortage) { return :falls_behind(shortage) }
  :keeps_up
}

pub fn first_shortage(days: [Day]) -> Shortage? {
  claim match result {
    none => every day in days { day.misses.is_empty() }
    some(shortage) => any i, day in days {
      day.number == shortage.day
        and not day.misses.is_empty()
        and every earlier in days[..i] { earlier.misses.is_empty() }
    }
  }

  day = days[try days.find_where(it => not it.misses.is_empty())]
  Shortage { day: day.number, cameras: day.misses.map(miss => miss.camera) }
}

// When a growing backlog would use up the cards, if ordinary days went on for ever. That can be
// years away, so it's calculated and not played out.
fn eventual_shortage(plan: Plan) -> Shortage? {
  claim (result is not none) == (nightly_growth(plan) > 0)

  growth = nightly_growth(plan)
  if growth <= 0 { return none }
  hauls = footage.hauls(plan, :ordinary)
  var ends = List<(Int, Size)>()
  for position, haul in hauls {
    slack = backlog_allowed(hauls, position, plan.cameras[haul.camera].cards)
    ends.push((first_morning_over(slack, growth), haul.camera))
  }

  day = ends.map(end => end.0).min() else panic("A backlog can't grow unless something is filmed.")
  Shortage { day, cameras: ends.filter(end => end.0 == day).map(end => end.1) }
}

// The largest backlog that a camera can start a day with. Cards are copied oldest first, so it's
// the work from the end of the queue back to the oldest card that the camera can do without.
// Returns none if the camera hasn't enough cards for even one day.
fn backlog_allowed(hauls: [Haul], position: Size, cards: Size) -> Size? {
  haul = hauls[position]
  spares = cards - haul.cards()
  if spares < 0 { return none }
  whole_days = spares / haul.cards() * hauls.sum(Haul.seconds)
  later_cameras = hauls[position + 1..].sum(Haul.seconds)
  whole_days + later_cameras + haul.seconds_for_last(spares % haul.cards())
}

// The first morning has no backlog, and each night adds `growth`.
fn first_morning_over(allowed: Size?, growth: Int) -> Int {
  require growth > 0
  claim if allowed is some(limit) { (result - 2) * growth <= limit < (result - 1) * growth }

  limit = allowed else return 1
  limit / growth + 2
}
