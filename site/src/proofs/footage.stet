part of footage

// A day's hauls don't depend on the crew's cards, the trip's length, the stretches or the
// generator's hours.
pub proof fn same_hauls(plan: Plan, other: Plan, kind: DayKind, count: Int) {
  spec camp = Camp { ..other.camp, generator_hours: plan.camp.generator_hours }

  require has_same_usual_day(plan, Plan { ..other, camp }), 0 <= count <= plan.cameras.size

  claim first_hauls(other, kind, count) == first_hauls(plan, kind, count)

  if count > 0 { same_hauls(plan, other, kind, count - 1) }
}

pub proof fn hauls_hold_the_footage(plan: Plan, kind: DayKind, count: Int) {
  require 0 <= count <= plan.cameras.size
  claim first_hauls(plan, kind, count).sum(Haul.megabytes)
    == plan.cameras[..count].sum(it => megabytes_on(plan, kind, it))

  if count > 0 { hauls_hold_the_footage(plan, kind, count - 1) }
}
