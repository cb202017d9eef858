// How many cards the filming would tie up, for a crew that had all that it wanted. This is what the
// page's answers are proved against: the trip, the packing count and a day after the trip's end.
// It takes no notice of the cards that the crew has, but does of its drives. It goes on past the
// trip's end with usual days and nights and enough drives, and never runs.
import ./footage { haul_on, hauls_on, DayKind }
import ./plan { Plan, has_same_usual_day, is_same_on, is_same_shoot }
import ./queue { Load, beyond, cards_of, loads_of, total, worked }

part proofs/demand

// The cards that aren't ready at the end of a day's filming, oldest first.
pub spec fn queue_at_dusk(plan: Plan, big_day: Int?, day: Int) -> [Load] {
  if day <= 0 { return [] }
  yesterday = queue_at_dusk(plan, big_day, day - 1)
  waiting = worked(yesterday, seconds_used(plan, big_day, day - 1, total(yesterday)))
  waiting + loads_of(hauls_on(plan, kind_on(plan, big_day, day)))
}

// Those that still aren't when that night's work is over.
pub spec fn left_over(plan: Plan, big_day: Int?, night: Int) -> [Load] {
  at_dusk = queue_at_dusk(plan, big_day, night)
  worked(at_dusk, seconds_used(plan, big_day, night, total(at_dusk)))
}

// A night works until its time is up, or until all that's left is what the drives can't hold.
pub spec fn seconds_used(plan: Plan, big_day: Int?, night: Int, backlog: Int) -> Int {
  max(0, min(plan.night_seconds(night), backlog - stranded(plan, big_day, night)))
}

// The work on the cards so far that the crew's drives have no room for.
pub spec fn stranded(plan: Plan, big_day: Int?, night: Int) -> Int {
  claim result >= 0

  room = plan.drive_room_on(night) else return 0
  beyond(filmed_by(plan, big_day, night), room)
}

// Whether the crew's drives never hold the work up, as they can't if it hasn't entered any.
pub spec fn has_room(plan: Plan, big_day: Int?) -> Bool {
  every night: Int { stranded(plan, big_day, night) == 0 }
}

// Whether a night ends at a card that the drives can't hold, after which nothing is backed up.
pub spec fn has_stopped(plan: Plan, big_day: Int?, night: Int) -> Bool {
  0 < stranded(plan, big_day, night) == total(left_over(plan, big_day, night))
}

// Every card that the first so many days fill.
pub spec fn filmed_by(plan: Plan, big_day: Int?, day: Int) -> [Load] {
  if day <= 0 { return [] }
  filmed_by(plan, big_day, day - 1) + loads_of(hauls_on(plan, kind_on(plan, big_day, day)))
}

pub spec fn kind_on(plan: Plan, big_day: Int?, day: Int) -> DayKind {
  if not plan.films_on(day) { return :rest }
  if big_day is some(chosen) and chosen == day { :big } else { :ordinary }
}

pub spec fn cards_in_use(plan: Plan, big_day: Int?, day: Int, camera: Int) -> Int {
  cards_of(queue_at_dusk(plan, big_day, day), camera)
}

// Whether the day calls for more of a camera's cards than the crew has.
pub spec fn is_short(plan: Plan, big_day: Int?, day: Int, camera: Int) -> Bool {
  0 <= camera < plan.cameras.size
    and cards_in_use(plan, big_day, day, camera) > plan.cameras[camera].cards
}

// The same for a day after the ordinary trip, if usual days followed and nothing more were backed
// up.
pub spec fn is_short_once_stopped(plan: Plan, day: Int, camera: Int) -> Bool {
  held = cards_of(left_over(plan, none, plan.days), camera)
  a_day = cards_of(loads_of(hauls_on(plan, :ordinary)), camera)
  0 <= camera < plan.cameras.size and held + (day - plan.days) * a_day > plan.cameras[camera].cards
}

// Whether no camera is short on any of the first so many days.
pub spec fn lasts(plan: Plan, big_day: Int?, days: Int) -> Bool {
  every day in 1..=days {
    every camera in 0..plan.cameras.size { not is_short(plan, big_day, day, camera) }
  }
}

// The most of a camera's cards that are in use at once, in the first so many days.
pub spec fn most_in_use(plan: Plan, big_day: Int?, days: Int, camera: Int) -> Int {
  claim result >= 0
  claim every day in 1..=days { cards_in_use(plan, big_day, day, camera) <= result }
  claim result == 0 or any day in 1..=days { cards_in_use(plan, big_day, day, camera) == result }

  if days <= 0 { return 0 }
  max(most_in_use(plan, big_day, days - 1, camera), cards_in_use(plan, big_day, days, camera))
}
