import test_tabs { BrowserTab, css }
import ../browsing { bar_heights, counts_to_pack, open_big_day, open_plan, show_big_day, tone_of }
import ../examples { okavango }
import ../model
import ../plan { BigDay, Camera }
import ../samples {
  Few, SmallPlan, hide_camera, resting, round_plan, steady_crew, with_camp, with_cards,
  with_stretches,
}

with test_tabs

// The drives hold an ordinary trip, but not one with this day.
const huge_day = Plan {
  ..with_camp(okavango, generator_hours: 6),
  big_day: BigDay { day: 6, ordinary_times: 4, slow_times: 10 },
  drives: 8,
}

fn offer(tab: BrowserTab) -> List<Text> { tab.texts(css(".big-day .row button")) }

fn crew_has(tab: BrowserTab) -> List<Text> { tab.texts(css(".packing tbody td:nth-child(2)")) }

// The hide's five cards take 600 of its 630 GB. With the drone's, that's 180 minutes of work, which
// leaves 60 that night, 22.5 the next, and none on the fourth.
test "the day's footage, work, recovery and losses are set beside an ordinary day's" {
  tab = open_big_day(with_camp(round_plan, generator_hours: 2))
  expect tab.texts(css(".minutes"))
    == ["Ordinary and slow-motion minutes that day: Hide 120 + 30, Drone 60 + 0."]
  expect tab.texts(css(".big-day h3")) == ["The cards for Hide run out on day 2."]
  expect tab.texts(css(".effects .with")) == ["702 GB", "3 h 8 min", "Night 4", "30 GB"]
  expect tab.texts(css(".effects .note")).map(note => note.replace("Without it: ", ""))
    == ["306 GB", "1 h 23 min", "That night", "0 GB"]
  expect bar_heights(tab, ".backlog", "extra", 4) == [0.0, 100.0, 37.5, 0.0]
  expect tab.is_visible("The cards last the whole trip.")
}

test "the sliders move the day and change its size" {
  tab = open_big_day(with_camp(round_plan, generator_hours: 2))
  tab.type("Extraordinary day: It falls on", "6")
  tab.type("Extraordinary day: Ordinary shooting", "1")
  tab.type("Extraordinary day: Slow motion", "4")
  expect tab.is_visible("The cards still last the trip.")
  expect tab.texts(css(".effects .with")) == ["576 GB", "2 h 30 min", "Not on this trip", "0 GB"]
  expect tab.attribute(css(".picker .big"), "aria-label") == "Day 6"
}

test "it says how much sooner the cards run out" {
  tab = open_big_day(round_plan)
  expect tab.is_visible("The cards for Hide run out on day 2, 2 days sooner.")
  tab.type("Extraordinary day: It falls on", "5")
  expect tab.is_visible("The cards for Hide run out on day 4, no sooner than without it.")
}

test "the extra cards that are offered get through it on every day" {
  tab = open_big_day(round_plan)
  tab.click("Pack 8 more cards")
  for day in 1..=6 {
    tab.type("Extraordinary day: It falls on", "{day}")
    expect tab.is_visible("The cards still last the trip.")
  }
}

test "a shorter trip has its extraordinary day last, and a longer one gets it back" {
  tab = open_big_day(round_plan)
  tab.type("Extraordinary day: It falls on", "5")
  tab.type("Days on the trip", "3")
  expect tab.attribute(css(".picker .big"), "aria-label") == "Day 3"
  tab.type("Days on the trip", "12")
  expect tab.value("Extraordinary day: It falls on") == "5"
}

test "the sliders and the verdict name the day that's played, on a trip that ends before the chosen one" {
  tab = open_big_day(round_plan)
  tab.type("Days on the trip", "1")
  expect tab.texts(css(".sliders b")) == ["day 1", "× 2", "× 3"]
  expect tab.texts(css(".asides li")).last()
    == "If day 1 is extraordinary, the cards run out on day 1. See what it does"
}

// On the last day, the hide has two cards ready for 630 GB, or for an ordinary 270.
test "footage that would be missed anyway is shown beside the extraordinary day's" {
  tab = open_big_day(round_plan)
  tab.type("Days on the trip", "4")
  tab.type("Extraordinary day: It falls on", "4")
  expect tab.texts(css(".effects > :last-child dd")) == ["390 GB", "Without it: 30 GB"]
}

test "the headline is marked, and cards are offered, only while the day would cost footage" {
  tab = open_big_day(with_camp(round_plan, generator_hours: 2))
  expect tab.count(css(".big-day h3.short")) == 1
  expect tab.texts(css(".big-day .row > *"))
    == ["To be ready for it on any day:", "Pack 1 more card"]
  tab.click("Pack 1 more card")
  expect (tab.count(css(".big-day h3.short")), tab.count(css(".big-day .row"))) == (0, 0)
}

// The hide films for 2 h 30 min that day, and its 630 GB take 30 hours to back up.
test "an extraordinary day has as long a night as any other, and the page says so" {
  cameras: List<Camera> = [Camera { ..hide_camera, cards: 20 }]
  tab = open_plan(
    with_camp(
      Plan { ..round_plan, cameras },
      generator_hours: 24,
      hours_in_camp: 23,
      write_speed: 12,
    )
  )
  show_big_day(tab)
  tab.click("Day by day, in figures")
  expect tab.texts(css(".ledger tbody td"))[7..12] == ["★ 2", "20", "630 GB", "–", "23 h"]
  expect tab.is_visible("An extraordinary day doesn't shorten its night.")
}

test "a chosen day with no filming gives way to the next that has" {
  tab = open_big_day(with_stretches(okavango, [resting(7, 7), resting(14, 14)]))
  expect tab.count(css(".moved")) == 0
  tab.type("Extraordinary day: It falls on", "7")
  expect tab.texts(css(".moved")) == ["Day 7 has no filming, so day 8 is used."]
  expect tab.texts(css(".sliders b"))[0] == "day 8"
  expect tab.value("Extraordinary day: It falls on") == "7"
  expect tab.attribute(css(".picker .big"), "aria-label") == "Day 8"
  expect tab.texts(css(".big-day h3")) == ["The cards for Long lens run out on day 11."]
  expect tab.texts(css(".asides li")).last()
    == "If day 8 is extraordinary, the cards run out on day 11. See what it does"
}

test "with no filming after the chosen day, the last day that has any is used" {
  tab = open_big_day(with_stretches(okavango, [resting(20, 21)]))
  tab.type("Extraordinary day: It falls on", "21")
  expect tab.texts(css(".moved")) == ["Day 21 has no filming, so day 19 is used."]
  expect tab.attribute(css(".picker .big"), "aria-label") == "Day 19"
}

test "with no filming at all, there's no extraordinary day and nothing to pack" {
  tab = open_big_day(with_stretches(steady_crew, [resting(1, 21)]))
  no_day = "No day has filming, so there's no day to be extraordinary."
  expect tab.texts(css(".asides li, #trip .alert")) == [no_day, no_day]
  expect counts_to_pack(tab) == ["0 cards, 0 drives", "0 cards, 0 drives"]
  expect tab.count(css(".picker .big")) == 0
}

test "one button packs the cards and drives that are marked short, and one Undo takes both back" {
  tab = open_big_day(huge_day)
  expect offer(tab) == ["Pack 10 more cards and 2 more drives"]
  expect tab.count(css(".packing .badge")) == 4
  tab.click("Pack 10 more cards and 2 more drives")
  expect crew_has(tab) == ["13", "12", "5", "10"] and tab.count(css(".packing .badge")) == 0
  expect offer(tab) == [] and not tab.screen().contains("backing up stops on night")
  expect tab.is_visible("Added 10 cards and 2 drives.")
  tab.click("Undo")
  expect crew_has(tab) == ["8", "8", "4", "8"] and not tab.is_visible("Undo")
}

test "one card and one drive are offered as such, for any day that has filming" {
  crew = with_cards(with_camp(Plan { ..okavango, drives: 7 }, generator_hours: 6), [6, 5, 2])
  tab = open_big_day(with_stretches(crew, [resting(7, 7)]))
  expect tab.texts(css(".big-day .row > *"))
    == ["To be ready for it on any filming day:", "Pack 1 more card and 1 more drive"]
  tab.click("Pack 1 more card and 1 more drive")
  expect crew_has(tab) == ["6", "6", "2", "8"] and tab.is_visible("Added 1 card and 1 drive.")
}

test "that button fits a narrow phone" {
  tab = open_big_day(huge_day)
  tab.resize(320, 740)
  expect not tab.overflows_horizontally(css(".big-day"))
}

test "the offer leaves out whichever of the cards and the drives isn't marked short" {
  (plan, button, drives) = each(
    (with_cards(huge_day, [13, 12, 5]), "Pack 2 more drives", "10"),
    (Plan { ..huge_day, drives: none }, "Pack 10 more cards", "–"),
    (Plan { ..huge_day, drives: 11 }, "Pack 10 more cards", "11"),
  )
  tab = open_big_day(plan)
  expect offer(tab) == [button]
  tab.click(button)
  expect crew_has(tab) == ["13", "12", "5", drives]
}

test "cards that last through the day are told the night that it stops the backing up" {
  tab = open_big_day(with_cards(huge_day, [13, 12, 5]))
  expect tone_of(tab) == "good"
  expect tab.texts(css(".asides li")) == [
    "If day 6 is extraordinary, the cards still last, but the backing up stops on night 17. See what it does",
  ]
  expect tab.texts(css(".big-day h3.short"))
    == ["The cards still last the trip, but the backing up stops on night 17."]
}

test "cards that run out are told that night too" {
  tab = open_big_day(Plan { ..huge_day, drives: 0 })
  expect tab.texts(css(".asides li")).last()
    == "If day 6 is extraordinary, the cards run out on day 3, and the backing up stops on night 1. See what it does"
  expect tab.texts(css(".big-day h3")) == [
    "The cards for Long lens run out on day 3, no sooner than without it, and the backing up stops on night 1.",
  ]
}

test "the verdict and the summary give the night just when the plain model's backing up stops" (
  small: SmallPlan,
  drives: Few,
) {
  set_time_limit(10m)
  plan = Plan { ..small.plan(), drives }
  if plan.big_day_number() is none { return }
  stop = model.play(plan, true).find_where(day => day.has_stopped)
  tab = open_big_day(plan)
  [aside, summary] = tab.texts(css(".asides li:last-child, .big-day h3")) else panic("Both show.")
  for sentence in [aside, summary] {
    night = sentence.cut_text("backing up stops on night ").1?.cut('.').0.to_int()
    expect night == stop.map(at => at + 1)
  }
}
