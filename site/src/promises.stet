// What the page's answers mean for the trip itself, played out card by card. Each of these compares
// two calculations, for every plan. Nothing calls them, and `stet prove` proves them.
import ./demand
import ./footage { footage_on }
import ./forecast { Forecast }
import ./outlook { Outlook }
import ./packing
import ./plan { Plan, has_same_usual_day, is_same_on, is_same_shoot }
import ./queue
import ./remedies
import ./trip { misses_nothing }

part proofs/promises

// `packed` is the plan with any other numbers of cards. Nothing is missed if each camera has its
// count, and something is if any camera has fewer, however many the others have.
pub proof fn ordinary_count_is_just_enough(plan: Plan, packed: Plan) {
  require is_same_shoot(plan, packed), packed.days == plan.days
  claim misses_nothing(trip.run(packed, none))
    == has_at_least(packed, packing.for_ordinary_trip(plan).cards)

  demand.lasts_with(plan, packed, none)
}

pub proof fn big_day_count_is_enough(plan: Plan, packed: Plan, big_day: Int) {
  require is_same_shoot(plan, packed), packed.days == plan.days
  require 1 <= big_day <= plan.days, plan.films_on(big_day)
  claim if has_at_least(packed, packing.for_any_big_day(plan).cards) {
    misses_nothing(trip.run(packed, big_day))
  }

  demand.lasts_with(plan, packed, big_day)
}

// A trip fails to return only if memory runs out.
pub proof fn big_day_count_is_needed(plan: Plan, packed: Plan) {
  require is_same_shoot(plan, packed), packed.days == plan.days

  spec counts = packing.for_any_big_day(plan).cards
  claim has_at_least(packed, counts) or any big_day in 1..=plan.days {
    plan.films_on(big_day)
      and if trip.run(packed, big_day) returns days { not misses_nothing(days) }
  }

  if not has_at_least(packed, counts) { some_day_is_too_much(plan, packed, counts) }
}

// A count of drives has no mark just when the crew's drives have room for every card of that trip.
pub proof fn ordinary_mark_is_right(plan: Plan) {
  spec needed = packing.for_ordinary_trip(plan.without_drive_limit()).drives
  claim (packing.shortfall(needed, plan.drives) is none) == demand.has_room(plan, none)

  room_is_for_the_footage(plan, none, packing.for_ordinary_trip(plan.without_drive_limit()))
}

pub proof fn big_day_mark_is_right(plan: Plan, big_day: Int) {
  require 1 <= big_day <= plan.days, plan.films_on(big_day)

  spec needed = packing.for_any_big_day(plan.without_drive_limit()).drives
  claim (packing.shortfall(needed, plan.drives) is none) == demand.has_room(plan, big_day)

  footage_adds_up(plan, big_day, plan.days)
  room_is_for_the_footage(plan, big_day, packing.for_any_big_day(plan.without_drive_limit()))
}

// Drives that have room hold no card up, so the cards last just as long as if none were entered.
pub proof fn enough_drives_change_nothing(plan: Plan, big_day: Int?, days: Int) {
  require demand.has_room(plan, big_day)
  claim demand.lasts(plan, big_day, days) == demand.lasts(plan.without_drive_limit(), big_day, days)

  prove every day in 1..=days {
    demand.queue_at_dusk(plan, big_day, day)
      == demand.queue_at_dusk(plan.without_drive_limit(), big_day, day)
  }
}

// Whatever the verdict says of one trip holds for the same crew on a shorter one, or on a longer
// one that goes on with usual days and nights. After a stretch, keeping up promises only the trip.
pub proof fn named_day_is_when_footage_is_missed(plan: Plan, verdict: Outlook, other: Plan) {
  require verdict.is_right_for(plan),
    other == Plan { ..plan, days: other.days, stretches: other.stretches }
  require every day in 1..=other.days { is_same_on(plan, other, day) }
  require verdict is not :keeps_up
    or other.days <= plan.days
    or (plan.stretches.is_empty() and demand.has_room(plan, none))
  claim misses_nothing(trip.run(other, none)) == match verdict.named_day() {
    none => true
    some(day) => other.days < day
  }

  // A trip's length makes no difference to any of its days.
  prove every day in 1..=other.days {
    demand.queue_at_dusk(other, none, day) == demand.queue_at_dusk(plan, none, day)
  } by {
    demand.same_queue(plan, other, none, day)
  }

  prove demand.lasts(other, none, other.days) == demand.lasts(plan, none, other.days)

  if verdict is :falls_behind(shortage) | :runs_out(shortage) {
    prove demand.is_short(plan, none, shortage.day, shortage.cameras[0])
  }

  // A longer trip would use the crew's drives on its extra nights, so it isn't the same on those.
  prove if verdict is :drives_fill(_, _) {
    not is_same_on(plan, other, other.days) or other.days <= plan.days
  }
}

// If full drives stop the backing up, a day is named. It's the first on which the same crew would
// miss footage if it stayed on with the same drives.
pub proof fn full_drives_name_the_day(plan: Plan, longer: Plan) {
  require goes_on_as_usual(plan, longer)

  spec answers = Forecast(plan)
  claim if trip.night_drives_fill(answers.ordinary_trip) is not none {
    answers.outlook.named_day() is some(day)
      and misses_nothing(trip.run(longer, none)) == (longer.days < day)
  }

  // The longer trip is the same until this one ends.
  prove every day in 1..=plan.days {
    demand.queue_at_dusk(longer, none, day) == demand.queue_at_dusk(plan, none, day)
  } by {
    demand.same_queue(plan, longer, none, day)
  }

  match answers.outlook {
    :runs_out(shortage) => prove demand.is_short(longer, none, shortage.day, shortage.cameras[0])
    :drives_fill(night, shortage) => {
      demand.is_still_stopped(plan, none, night, plan.days)
      prove every day in plan.days + 1..=longer.days {
        every camera in 0..plan.cameras.size {
          demand.is_short(longer, none, day, camera)
            == demand.is_short_once_stopped(plan, day, camera)
        }
      } by {
        demand.same_queue(plan, longer, none, plan.days)
        footage.same_hauls(plan, longer, :ordinary, plan.cameras.size)
        demand.cards_pile_up(longer, plan.days, day, camera)
      }

      prove demand.is_short_once_stopped(plan, shortage.day, shortage.cameras[0])
      prove every day in 1..=min(longer.days, shortage.day - 1) {
        every camera in 0..plan.cameras.size { not demand.is_short(longer, none, day, camera) }
      } by {
        if day <= plan.days {
          prove not demand.is_short(plan, none, day, camera)
        } else {
          prove not demand.is_short_once_stopped(plan, day, camera)
        }
      }
    }
    else => {}
  }
}

// The verdict is green just when nothing is missed, the drives have room for every card, and a
// usual night keeps up.
pub proof fn green_means_enough(plan: Plan) {
  claim (Forecast(plan).tone() is :good)
    == (misses_nothing(trip.run(plan, none))
      and demand.has_room(plan, none)
      and outlook.nightly_growth(plan) <= 0)

  ordinary_mark_is_right(plan)
}

// After anything that the verdict offers, the drives have room for every card of the ordinary trip.
pub proof fn no_fix_leaves_the_crew_short(plan: Plan) {
  claim every remedy in Forecast(plan).offer.remedies() {
    if remedy.applied_to(plan) returns fixed { demand.has_room(fixed, none) }
  }

  prove every remedy in Forecast(plan).offer.remedies() {
    if remedy.applied_to(plan) returns fixed { demand.has_room(fixed, none) }
  } by {
    if remedy.applied_to(plan) returns fixed {
      same_footage(plan, fixed, none, plan.days)
      room_is_for_the_footage(fixed, none, packing.for_ordinary_trip(plan.without_drive_limit()))
    }
  }
}

// A crew that takes the offer for an extraordinary day misses nothing and has room for every card,
// on whichever filming day it falls.
pub proof fn big_day_offer_is_enough(plan: Plan, big_day: Int) {
  require 1 <= big_day <= plan.days, plan.films_on(big_day)
  claim if Forecast(plan).big_day_remedy is some(remedy) and remedy.applied_to(plan) returns ready {
    demand.lasts(ready, big_day, plan.days) and demand.has_room(ready, big_day)
  }

  if Forecast(plan).big_day_remedy is some(remedy) and remedy.applied_to(plan) returns ready {
    topped_up_is_ready(plan, ready, big_day)
  }
}

// That offer is made just when some filming day would miss footage or overfill the drives, unless a
// count can't be entered.
pub proof fn big_day_offer_is_needed(plan: Plan) {
  spec answers = Forecast(plan)
  claim if remedies.can_be_entered(plan, answers.big_packing) {
    (answers.big_day_remedy is none) == is_ready_on_any_day(plan)
  }

  ready_is_the_list(plan, answers.big_packing)
}

// The order of the stretches makes no difference to any day or night.
pub proof fn order_of_stretches_is_ignored(plan: Plan, other: Plan, day: Int) {
  require other == Plan { ..plan, stretches: other.stretches }
  require is_permutation(plan.stretches, other.stretches)
  claim other.films_on(day) == plan.films_on(day)
  claim other.night_seconds(day) == plan.night_seconds(day)
}

// With no stretches every day and night is a usual one, and the chosen day is the extraordinary
// one.
pub proof fn no_stretches_change_nothing(plan: Plan, day: Int) {
  require plan.stretches.is_empty()
  claim plan.films_on(day) and plan.camp_on(day) == plan.camp
  claim plan.filming_days() == plan.days
  claim plan.big_day_number() == min(plan.big_day.day, plan.days)
}

spec fn has_at_least(plan: Plan, counts: [Int]) -> Bool {
  counts.size == plan.cameras.size
    and every index, camera in plan.cameras { camera.cards >= counts[index] }
}

// Whether `longer` is the same trip, and then any number of usual days and nights.
spec fn goes_on_as_usual(plan: Plan, longer: Plan) -> Bool {
  longer == Plan { ..plan, days: longer.days, stretches: longer.stretches }
    and longer.days >= plan.days
    and every day in 1..=longer.days {
      longer.films_on(day) == plan.films_on(day)
        and longer.own_hours_on(day) == plan.own_hours_on(day)
    }
}

spec fn is_ready_on_any_day(plan: Plan) -> Bool {
  every big_day in 1..=plan.days {
    if plan.films_on(big_day) {
      demand.lasts(plan, big_day, plan.days) and demand.has_room(plan, big_day)
    }
  }
}
