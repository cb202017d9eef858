part of remedies

proof fn no_hours_do_better(plan: Plan, best: Hours, other: Hours) {
  require best == plan.camp.hours_in_camp
    or (plan.stretches.is_empty()
      and seconds_in(best) >= footage.hauls_on(plan, :ordinary).sum(footage.Haul.seconds))

  spec slower = with_hours(plan, other)
  spec faster = with_hours(plan, best)
  claim if lasts(slower, none, plan.days) { lasts(faster, none, plan.days) }

  // The slower crew has the plan's work to do.
  footage.same_hauls(plan, slower, :ordinary, plan.cameras.size)

  // So does the faster one.
  footage.same_hauls(plan, faster, :ordinary, plan.cameras.size)

  // The faster one has either the longest night that there is, or enough for each day's work.
  prove demand.has_more_hours(slower, faster)
  prove every day in 1..=plan.days {
    every camera in 0..plan.cameras.size {
      demand.cards_in_use(faster, none, day, camera)
        <= demand.cards_in_use(slower, none, day, camera)
    }
  } by {
    demand.more_hours_hold_fewer(slower, faster, day, camera)
  }
}
