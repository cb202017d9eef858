import test_tabs { css }
import ../browsing { bar_heights, open_plan }
import ../samples { round_plan }

with test_tabs

// The backlog is 22.5, 45, 67.5 and 82.5 minutes, since day 4 misses 7.5 minutes' worth.
test "the backlog's bars rise night by night, on a scale that holds them" {
  tab = open_plan(Plan { ..round_plan, days: 4 })
  expect tab.texts(css(".backlog .rule")) == ["0 min", "30 min", "1 h", "1 h 30 min"]
  expect bar_heights(tab, ".backlog", "usual", 4) == [25.0, 50.0, 75.0, 91.67]
  expect tab.attribute("Day 4", "data-tip")
    == "Day 4: 276 GB filmed, 30 GB missed, 1 h 23 min of backlog"
}

// The hide's columns are six cards high, for the five that it has and the one that it lacks.
test "a camera's columns show its cards being held, until one is short" {
  tab = open_plan(Plan { ..round_plan, days: 4 })
  expect bar_heights(tab, ".camera-0", "held", 4) == [0.0, 16.67, 33.33, 50.0]
  expect bar_heights(tab, ".camera-0", "filled", 4) == [50.0, 50.0, 50.0, 33.33]
  expect bar_heights(tab, ".camera-0", "spare", 4) == [33.33, 16.67, 0.0, 0.0]
  expect bar_heights(tab, ".camera-0", "short", 4) == [0.0, 0.0, 0.0, 16.67]
  expect bar_heights(tab, ".camera-1", "held", 4) == [0.0, 33.33, 33.33, 33.33]
  expect tab.texts(css(".cards .rule")) == ["5 cards", "3 cards"]
}

test "an empty chart says why it's empty" {
  tab = open_plan(round_plan)
  expect not tab.is_visible("No backlog: every night ends with every card ready.")
  tab.type("Generator each night", "2")
  expect tab.is_visible("No backlog: every night ends with every card ready.")
}

test "the scale's lines are at the heights that their labels name" {
  tab = open_plan(Plan { ..round_plan, days: 4 })
  expect tab.attribute(css(".backlog .rule", text: "1 h"), "style") == "bottom: 66.67%;"
  expect tab.attribute(css(".camera-0 .rule"), "style") == "bottom: 83.33%;"
}

// The hide misses 150 GB, which is two cards, so its columns are seven high.
test "an extraordinary day shows every card that it lacks, and the board follows it" {
  tab = open_plan(Plan { ..round_plan, days: 2 })
  tab.click("With an extraordinary day")
  expect bar_heights(tab, ".camera-0", "short", 2) == [0.0, 28.57]
  tab.click(css(".picker .big"))
  expect tab.texts(css(".states dd")) == ["0", "6", "2", "0", "0"]
}
