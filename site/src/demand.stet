// How many cards the filming would tie up, for a crew that had all that it wanted. This is what the
// page's answers are proved against: the trip, the packing count and a day after the trip's end.
// It takes no notice of the cards that the crew has, goes on past the trip's end with usual days
// and nights, and never runs.
import ./footage { haul_on, hauls_on, DayKind }
import ./plan { Plan, has_same_usual_day, is_same_on, is_same_shoot }
import ./queue { Load, cards_of, loads_of, worked }

part proofs/demand

// The cards that aren't ready at the end of a day's filming, oldest first.
pub spec fn queue_at_dusk(plan: Plan, big_day: Int?, day: Int) -> [Load] {
  if day <= 0 { return [] }
  waiting = worked(queue_at_dusk(plan, big_day, day - 1), plan.night_seconds(day - 1))
  waiting + loads_of(hauls_on(plan, kind_on(plan, big_day, day)))
}

// Those that still aren't when that night's work is over.
pub spec fn left_over(plan: Plan, big_day: Int?, night: Int) -> [Load] {
  worked(queue_at_dusk(plan, big_day, night), plan.night_seconds(night))
}

pub spec fn kind_on(plan: Plan, big_day: Int?, day: Int) -> DayKind {
  if not plan.films_on(day) { return :rest }
  if big_day is some(chosen) and chosen == day { :big } else { :ordinary }
}

pub spec fn cards_in_use(plan: Plan, big_day: Int?, day: Int, camera: Int) -> Int {
  cards_of(queue_at_dusk(plan, big_day, day), camera)
}

// Whether the day calls for more of a camera's cards than the crew has.
pub spec fn is_short(plan: Plan, big_day: Int?, day: Int, camera: Int) -> Bool {
  0 <= camera < plan.cameras.size
    and cards_in_use(plan, big_day, day, camera) > plan.cameras[camera].cards
}

// Whether no camera is short on any of the first so many days.
pub spec fn lasts(plan: Plan, big_day: Int?, days: Int) -> Bool {
  every day in 1..=days {
    every camera in 0..plan.cameras.size { not is_short(plan, big_day, day, camera) }
  }
}

// The most of a camera's cards that are in use at once, in the first so many days.
pub spec fn most_in_use(plan: Plan, big_day: Int?, days: Int, camera: Int) -> Int {
  claim result >= 0
  claim every day in 1..=days { cards_in_use(plan, big_day, day, camera) <= result }
  claim result == 0 or any day in 1..=days { cards_in_use(plan, big_day, day, camera) == result }

  if days <= 0 { return 0 }
  max(most_in_use(plan, big_day, days - 1, camera), cards_in_use(plan, big_day, days, camera))
}
