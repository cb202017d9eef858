// The page at the limits of what can be entered, and under random use.
import test_tabs { css }
import ./browsing { counts_to_pack, headline_of, open_big_day, open_plan, show_big_day }
import ./plan { Camera, Plan, Stretch }
import ./samples { drone, resting, round_plan, varied_plan, with_camp, with_stretches }

with test_tabs

// Six cameras like this one, on the longest trip.
fn largest_plan(camera: Camera) -> Plan {
  Plan { ..round_plan, days: 120, cameras: List.filled_by(6, id => Camera { ..camera, id }) }
}

test "the page fits a phone, even with six cameras, the longest trip and every stretch" {
  set_time_limit(120s)
  name = "W".repeat(40)
  stretches = List.filled_by(each(0, 30), i => Stretch {
    ..resting(4 * i + 1, 4 * i + 4),
    name,
    own_hours: 23.99,
  })

  tab = open_plan(with_stretches(largest_plan(Camera { ..drone, name }), stretches))
  tab.resize(360, 740)
  show_big_day(tab)
  tab.click("Day by day, in figures")
  expect not tab.overflows_horizontally(css("html"))
}

// Each camera films 2,160 TB a day, on cards of 1 GB, and none is ever cleared.
test "the most footage at the slowest speeds still gets an answer" {
  set_time_limit(120s)
  camera = Camera {
    ..drone,
    ordinary_rate: 100_000,
    ordinary_minutes: 1440,
    slow_rate: 100_000,
    slow_minutes: 1440,
    card_size: 1,
    reader_speed: 1,
    cards: 200,
  }

  heaviest = Plan { ..largest_plan(camera), drives: 999 }
  tab = open_plan(with_camp(heaviest, generator_hours: 0, copies: 4))
  expect headline_of(tab) == "The cards run out on day 1."
  expect counts_to_pack(tab)[0] == "1,555,200,000 cards, 6,220,800 drives"
  expect tab.is_visible(
    "The crew is 6,219,801 drives short of the 6,220,800 that an ordinary trip needs."
  )
}

test "a crew that films nothing, with no cards and no generator, needs nothing" {
  idle = Camera { ..drone, ordinary_minutes: 0, cards: 0 }
  tab = open_big_day(with_camp(Plan { ..round_plan, cameras: [idle] }, generator_hours: 0))
  tab.click("Step forward")
  expect counts_to_pack(tab) == ["0 cards, 0 drives", "0 cards, 0 drives"]
  expect tab.has_text(css(".reason"), "No camera films anything yet.")
}

test "nothing that a person does at random breaks the page" {
  set_time_limit(5m)
  tab = open_plan(each(round_plan, varied_plan))
  tab.run_random_steps(200)
}
