import ./plan { Camera, Camp }
import ./samples { hide_camera, round_plan }

test "a growing backlog can be met with more hours, faster copying or more cards" {
  expect for_plan(round_plan) == [:run_longer(1.5), :copy_at_once, :pack_more([8, 3])]
}

test "more hours aren't offered to a camera that can't get through one day" {
  plan = Plan { ..round_plan, days: 1, cameras: [Camera { ..hide_camera, cards: 2 }] }
  expect for_plan(plan) == [:pack_more([3])]
}

test "a plan that keeps up needs nothing" {
  plan = Plan { ..round_plan, camp: Camp { ..round_plan.camp, generator_hours: 2 } }
  expect for_plan(plan).is_empty()
}

test "a hopeless plan gets no false hope" {
  plan = Plan { ..round_plan, days: 120, camp: Camp { ..round_plan.camp, write_speed: 1 } }
  expect for_plan(plan).is_empty()
}
