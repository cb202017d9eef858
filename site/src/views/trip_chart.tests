import test_tabs { css }
import ../browsing { bar_heights, open_big_day, open_plan, show_big_day }
import ../model
import ../plan { BigDay, Camera }
import ../samples { SmallPlan, drone, hide_camera, round_plan, steady_crew, varied_plan, with_camp }

with test_tabs

// A bar's height is drawn to a hundredth of a percent.
fn are_to_scale(heights: [F64], amounts: [Int], top: Int) -> Bool {
  heights == amounts.map(amount => (F64(amount * 10_000) / F64(top)).round() / 100.0)
}

fn seconds_in_label(label: Str) -> Int {
  var seconds = 0
  for pair in label.words().list().chunks(2) {
    count = pair[0].replace(",", "").to_int() else panic("A number comes before its unit.")
    seconds += count * if pair[1] == "h" { 3600 } else { 60 }
  }

  seconds
}

// The backlog is 22.5, 45, 67.5 and 82.5 minutes, since day 4 misses 7.5 minutes' worth.
test "the backlog's bars rise night by night, on a scale that holds them" {
  tab = open_plan(Plan { ..round_plan, days: 4 })
  expect tab.texts(css(".backlog .rule")) == ["0 min", "30 min", "1 h", "1 h 30 min"]
  expect bar_heights(tab, ".backlog", "usual", 4) == [25.0, 50.0, 75.0, 91.67]
  expect tab.attribute("Day 4", "data-tip")
    == "Day 4: 276 GB filmed, 30 GB missed, 1 h 23 min of backlog"
}

// The hide's columns are six cards high, for the five that it has and the one that it lacks.
test "a camera's columns show its cards being held, until one is short" {
  tab = open_plan(Plan { ..round_plan, days: 4 })
  expect bar_heights(tab, ".camera-0", "held", 4) == [0.0, 16.67, 33.33, 50.0]
  expect bar_heights(tab, ".camera-0", "filled", 4) == [50.0, 50.0, 50.0, 33.33]
  expect bar_heights(tab, ".camera-0", "spare", 4) == [33.33, 16.67, 0.0, 0.0]
  expect bar_heights(tab, ".camera-0", "short", 4) == [0.0, 0.0, 0.0, 16.67]
  expect bar_heights(tab, ".camera-1", "held", 4) == [0.0, 33.33, 33.33, 33.33]
  expect tab.texts(css(".cards .rule")) == ["5 cards", "3 cards"]
}

test "an empty chart says why it's empty" {
  tab = open_plan(round_plan)
  expect not tab.is_visible("No backlog: every night ends with every card ready.")
  tab.type("Generator each night", "2")
  expect tab.is_visible("No backlog: every night ends with every card ready.")
}

test "the scale's lines are at the heights that their labels name" {
  tab = open_plan(Plan { ..round_plan, days: 4 })
  expect tab.attribute(css(".backlog .rule", text: "1 h"), "style") == "bottom: 66.67%;"
  expect tab.attribute(css(".camera-0 .rule"), "style") == "bottom: 83.33%;"
}

// The hide misses 150 GB, which is two cards, so its columns are seven high.
test "an extraordinary day shows every card that it lacks, and the board follows it" {
  tab = open_big_day(Plan { ..round_plan, days: 2 })
  expect bar_heights(tab, ".camera-0", "short", 2) == [0.0, 28.57]
  tab.click(css(".picker .big"))
  expect tab.texts(css(".states dd")) == ["0", "6", "2", "0", "0"]
}

test "every bar is the plain model's, and fits its scale" (small: SmallPlan, has_big_day: Bool) {
  set_time_limit(10m)
  plan = small.plan()
  (days, ordinary) = (model.play(plan, has_big_day), model.play(plan, false))
  tab = open_plan(plan)
  if has_big_day { show_big_day(tab) }

  top = seconds_in_label(tab.texts(css(".backlog .rule")).last() else panic("It has a scale."))
  usual = List.filled_by(plan.days, i => min(days[i].backlog, ordinary[i].backlog))
  extra = List.filled_by(plan.days, i => max(0, days[i].backlog - ordinary[i].backlog))
  expect days.all(day => day.backlog <= top)
  expect are_to_scale(bar_heights(tab, ".backlog", "usual", plan.days), usual, top)
  expect are_to_scale(bar_heights(tab, ".backlog", "extra", plan.days), extra, top)

  for index, camera in plan.cameras {
    counts = days.map(day => day.cameras[index])
    tallest = max(1, counts.map(it => camera.cards + it.short).max() else 0)
    row = ".camera-{index}"
    expect tab.attribute(css(".bars{row}"), "style") == "--cards: {tallest};"
    for (kind, amounts) in [
      ("held", counts.map(it => it.held)),
      ("filled", counts.map(it => it.filled)),
      ("spare", counts.map(it => it.spare)),
      ("short", counts.map(it => it.short)),
    ] {
      expect are_to_scale(bar_heights(tab, row, kind, plan.days), amounts, tallest)
    }
  }
}

// The hide films 900 GB on the first day, which is a card more than its seven. With the drone's
// 108 GB, that's 255 minutes of work. It leaves 135 that night, and then 37.5 fewer each night.
test "the scales hold the worst day, though the trip has recovered by its end" {
  hide = Camera { ..hide_camera, cards: 7 }
  big_day = BigDay { day: 1, ordinary_times: 3, slow_times: 4 }
  tab = open_plan(
    with_camp(Plan { ..round_plan, cameras: [hide, drone], big_day }, generator_hours: 2)
  )
  show_big_day(tab)
  expect tab.texts(css(".backlog .rule")) == ["0 min", "1 h", "2 h", "3 h"]
  expect bar_heights(tab, ".camera-0", "short", 6) == [12.5, 0.0, 0.0, 0.0, 0.0, 0.0]
  expect tab.attribute("Day 6", "data-tip") == "Day 6: 306 GB filmed, no backlog"
}

test "each row is named for its camera, and is ruled only while its cards can be told apart" {
  tab = open_plan(Plan {
    ..round_plan,
    cameras: [Camera { ..hide_camera, cards: 21 }, Camera { ..drone, cards: 20 }],
  })

  expect tab.texts(css(".chart .title"))
    == ["Backlog when the generator stops", "A Hide", "B Drone"]
  expect (tab.count(css(".ruled.camera-0")), tab.count(css(".ruled.camera-1"))) == (0, 1)
}

test "a day's number is under its own column" {
  tab = open_plan(Plan { ..round_plan, days: 30 })
  expect tab.texts(css(".numbers .wide-only"))[..3] == ["2", "4", "6"]

  // The caption comes before the first day.
  expect tab.texts(css(".numbers > :nth-child(31) .wide-only")) == ["30"]
  tab.resize(360, 740)
  expect tab.texts(css(".numbers > :nth-child(6) .narrow-only")) == ["5"]
}

test "the legend explains each kind of bar, and notes only what the trip has" {
  tab = open_plan(Plan { ..round_plan, days: 3 })
  expect ["held", "filled", "spare", "short"].flat_map(
    kind => tab.texts(css(".legend span:has(.{kind})"))
  ) == ["Held from an earlier day", "Filled that day", "Ready, unused", "Needed, but none left"]
  expect tab.count(css(".legend span")) == 4
  show_big_day(tab)
  expect tab.texts(css(".legend span"))[4..] == [
    "Backlog added by the extraordinary day (★)",
    "Missed footage makes no work, so it isn't in the backlog.",
  ]
}

test "a crew that only lacks a card isn't told that packing it would make a backlog" {
  tab = open_plan(
    with_camp(
      Plan { ..round_plan, cameras: [Camera { ..hide_camera, cards: 2 }] },
      generator_hours: 2,
    )
  )
  expect tab.texts(css(".legend span")).last()
    == "Missed footage makes no work, so it isn't in the backlog."
  tab.click("Pack 1 more card")
  expect tab.is_visible("No backlog: every night ends with every card ready.")
}

test "each stretch that makes a difference is named, over the days that are counted" {
  tab = open_plan(varied_plan)
  expect tab.texts(css(".stretch-row")) == [
    "Fly camp days 2 to 3, no generator",
    "Lodge days 5 to 6, 20 h of generator, not all counted",
    "Rest days 6 to 7, no filming",
    "Stretch 4 day 10, no filming, 1 h 30 min of generator",
  ]
  expect [1, 3, 5, 6].map(day => tab.attribute("Day {day}", "data-tip") else "") == [
    "Day 1: 306 GB filmed, 23 min of backlog",
    "Day 3: 156 GB filmed, 150 GB missed, 2 h 30 min of backlog. Fly camp: no generator",
    "Day 5: 276 GB filmed, 30 GB missed, no backlog. Lodge: 12 h of generator",
    "Day 6: 0 GB filmed, no backlog. Lodge and Rest: no filming, 20 h of generator",
  ]
  expect tab.texts(css(".chart .title"))[0] == "Backlog when the night's work ends"
}

test "every row marks no filming and own hours with a pattern, which the legend explains" {
  tab = open_plan(varied_plan)
  for row in [".backlog", ".bars.camera-0", ".bars.camera-1"] {
    expect [".no-filming", ".own-hours"].map(mark => tab.count(css("{row} {mark}"))) == [2, 3]
    expect tab.attribute(css("{row} .no-filming:not(.own-hours)"), "style")
      == "--before: 50%; --after: 30%;"
    expect tab.attribute(css("{row} .no-filming.own-hours"), "style")
      == "--before: 90%; --after: 0%;"
  }

  expect tab.texts(css(".legend span:has(.no-filming), .legend span:has(.own-hours)"))
    == ["No filming", "A night with its own hours"]
}

// Eight drives hold 28.8 TB a copy. The extraordinary trip has filled 28.56 before its last day.
test "the chart says when the drives fill up, on just the trip where they do" {
  note = "The backing up stops on night 21, with no room on the drives for the next card."
  tab = open_plan(Plan { ..steady_crew, drives: 8 })
  tab.type("Generator each night", "12")
  show_big_day(tab)
  expect tab.has_text(css(".legend"), note)
  tab.click("Ordinary trip")
  expect not tab.has_text(css(".legend"), note)
}
