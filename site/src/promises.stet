// What the page's answers mean for the trip itself, played out card by card. Each of these compares
// two calculations, for every plan. Nothing calls them, and `stet prove` proves them.
import ./demand
import ./outlook { Outlook }
import ./packing
import ./plan { Plan, is_same_shoot }
import ./trip { misses_nothing }

// `packed` is the plan with any other numbers of cards. Nothing is missed if each camera has its
// count, and something is if any camera has fewer, however many the others have.
pub proof fn ordinary_count_is_just_enough(plan: Plan, packed: Plan) {
  require is_same_shoot(plan, packed), packed.days == plan.days
  claim if packing.for_ordinary_trip(plan) returns count and trip.run(packed, none) returns days {
    misses_nothing(days) == has_at_least(packed, count.cards)
  }

  demand.lasts_with(plan, packed, none)
}

pub proof fn big_day_count_is_enough(plan: Plan, packed: Plan, big_day: Int) {
  require is_same_shoot(plan, packed), packed.days == plan.days, 1 <= big_day <= plan.days
  claim if packing.for_any_big_day(plan) returns count and trip.run(packed, big_day) returns days {
    not has_at_least(packed, count.cards) or misses_nothing(days)
  }

  demand.lasts_with(plan, packed, big_day)
}

pub proof fn big_day_count_is_needed(plan: Plan, packed: Plan) {
  require is_same_shoot(plan, packed), packed.days == plan.days
  claim if packing.for_any_big_day(plan) returns count and not has_at_least(packed, count.cards) {
    any big_day in 1..=plan.days {
      if trip.run(packed, big_day) returns days { not misses_nothing(days) }
    }
  }

  if packing.for_any_big_day(plan) returns count and not has_at_least(packed, count.cards) {
    prove any big_day in 1..=plan.days { not demand.lasts(packed, big_day, plan.days) } by {
      some_day_is_too_much(plan, packed, count.cards)
    }
  }
}

proof fn some_day_is_too_much(plan: Plan, packed: Plan, counts: [Int]) {
  require is_same_shoot(plan, packed), not has_at_least(packed, counts)
  require packing.is_just_enough_for_any_day(counts, plan, plan.days)
  claim any big_day in 1..=plan.days { not demand.lasts(packed, big_day, plan.days) }

  prove every big_day in 1..=plan.days {
    demand.lasts(packed, big_day, plan.days) == every camera, it in packed.cameras {
      it.cards >= demand.most_in_use(plan, big_day, plan.days, camera)
    }
  } by {
    demand.lasts_with(plan, packed, big_day)
  }
}

// Whatever the verdict says of one trip holds for the same crew on a trip of any other length.
pub proof fn named_day_is_when_footage_is_missed(plan: Plan, verdict: Outlook, other: Plan) {
  require verdict.is_right_for(plan), other == Plan { ..plan, days: other.days }
  claim if trip.run(other, none) returns days {
    misses_nothing(days) == match verdict {
      :keeps_up => true
      :falls_behind(shortage) | :runs_out(shortage) => other.days < shortage.day
    }
  }

  prove every day in 1..=other.days {
    demand.queue_at_dusk(other, none, day) == demand.queue_at_dusk(plan, none, day)
  } by {
    demand.same_queue(plan, other, none, day)
  }

  prove demand.lasts(other, none, other.days) == demand.lasts(plan, none, other.days)

  if verdict is :falls_behind(shortage) | :runs_out(shortage) {
    prove demand.is_short(plan, none, shortage.day, shortage.cameras[0])
  }
}

spec fn has_at_least(plan: Plan, counts: [Int]) -> Bool {
  counts.size == plan.cameras.size
    and every index, camera in plan.cameras { camera.cards >= counts[index] }
}
