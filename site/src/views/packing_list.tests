import test_tabs { css, open_tab }
import ../browsing { counts_to_pack, drives_row, enter, headline_of, open_plan }
import ../examples { okavango }
import ../plan { Plan }
import ../samples { long_day, resting, round_plan, steady_crew, with_stretches }

with test_tabs

// An extraordinary day is 6 cards of the hide's, 2 of the drone's and 187.5 minutes of work, so the
// last day's filming ends with 300 minutes to do. If it fell on day 3, that's three ordinary days
// (9 and 3 cards), and the end of the extraordinary one (2 and 2). No other day is worse.
test "the list has each camera's cards and the drives, and says what's short" {
  tab = open_plan(round_plan)
  expect tab.texts(css(".totals dd"))
    == ["11 cards, 4 drives", "1.84 TB of footage", "16 cards, 6 drives", "2.24 TB of footage"]
  expect tab.texts(css(".packing .item b")) == ["Hide", "Drone", "Drives"]
  expect tab.texts(css(".packing .item .muted"))
    == ["120 GB cards", "64 GB cards", "1 TB each, in 2 sets"]
  expect tab.texts(css(".packing tbody td:nth-child(2)")) == ["5", "3", "–"]
  expect tab.texts(css(".needed")) == ["3 short 8", "6 short 11", "3", "2 short 5", "4", "6"]
}

test "the drives follow their size and how far they're filled" {
  tab = open_plan(round_plan)
  tab.type("Drive size", "0.5")
  expect counts_to_pack(tab)[0] == "11 cards, 8 drives"
  tab.type("Fill drives to", "50")
  expect counts_to_pack(tab)[0] == "11 cards, 16 drives"
}

test "each count of drives is marked just when the crew has fewer, and no count changes" {
  tab = open_tab("/")
  expect drives_row(tab) == ["–", "8", "10"]
  at_first = tab.texts(css(".needed"))
  for (entry, ordinary, big) in [
    ("0", "8 short 8", "10 short 10"),
    ("7", "1 short 8", "3 short 10"),
    ("8", "8", "2 short 10"),
    ("9", "8", "1 short 10"),
    ("10", "8", "10"),
    ("999", "8", "10"),
  ] {
    tab.type("Drives you have", entry)
    expect drives_row(tab) == [entry, ordinary, big]
    expect tab.texts(css(".needed"))[..6] == at_first[..6]
    expect counts_to_pack(tab) == ["23 cards, 8 drives", "32 cards, 10 drives"]

    // With no drives, the long lens's 8 cards are each used once, at 3 a day.
    day = if entry == "0" { 3 } else { 16 }
    expect headline_of(tab) == "The cards run out on day {day}."
  }
}

test "drives that are emptied have their dash again, also after a reload" {
  tab = open_plan(Plan { ..okavango, drives: 8 })
  enter(tab, "Drives you have", "")
  expect drives_row(tab) == ["–", "8", "10"]
  tab.reload()
  expect drives_row(tab) == ["–", "8", "10"]
}

test "the crew's drives are shared among all the copies" {
  tab = open_plan(Plan { ..okavango, drives: 12 })
  tab.type("Copies required", "3")
  expect drives_row(tab) == ["12", "12", "3 short 15"]
  expect headline_of(tab) == "The cards run out on day 6."
}

test "two rest days make eight drives enough, even for an extraordinary day" {
  tab = open_plan(with_stretches(Plan { ..steady_crew, drives: 8 }, [
    resting(7, 7), resting(14, 14),
  ]))
  expect drives_row(tab) == ["8", "8", "8"]
  expect headline_of(tab) == "The cards last the whole trip."
}

test "no drives are enough for a trip with no filming, and read as 0" {
  tab = open_plan(with_stretches(Plan { ..okavango, drives: 0 }, [resting(1, 21)]))
  expect drives_row(tab) == ["0", "0", "0"]
}

test "a camera with no name goes by its letter" {
  tab = open_plan(round_plan)
  tab.type("Name of camera B", "  ")
  expect tab.texts(css(".packing .item b")) == ["Hide", "Camera B", "Drives"]
}

test "a camera that's one card short is marked" {
  tab = open_plan(round_plan)
  tab.type("Cards you have, camera A", "7")
  expect tab.texts(css(".needed"))[..2] == ["1 short 8", "4 short 11"]
}

test "both counts are headed as a whole trip's" {
  expect open_plan(round_plan).texts(css(".packing th"))
    == ["Item", "You have", "Ordinary trip", "Trip with an extraordinary day"]
}

test "the last column isn't cut off where the list is narrowest beside the form" {
  tab = open_plan(long_day)
  tab.resize(1000, 800)
  expect tab.bounding_box(css(".packing table")).width <= tab.bounding_box(css(".totals")).width
}

test "a shortfall stands clear of its count, even one of three digits" {
  tab = open_plan(long_day)
  tab.type("Generator each night", "20")
  expect tab.texts(css(".needed"))[0] == "119 short 134"
  for width in [1400, 1000, 360] {
    tab.resize(width, 800)
    [badge, count, ..] = tab.bounding_boxes(css(".needed > *")) else panic("The lens is short.")
    expect count.x - (badge.x + badge.width) >= 12.0
  }
}
