part of footage

// Neither the crew's cards nor the trip's length makes any difference to a day's hauls.
pub proof fn same_hauls(plan: Plan, other: Plan, kind: DayKind, count: Int) {
  require is_same_shoot(plan, other), 0 <= count <= plan.cameras.size
  claim first_hauls(other, kind, count) == first_hauls(plan, kind, count)

  if count > 0 {
    same_hauls(plan, other, kind, count - 1)
    prove haul_on(other, kind, count - 1) == haul_on(plan, kind, count - 1)
  }
}
