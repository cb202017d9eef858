import test_tabs { BrowserTab, css }
import ../browsing { counts_to_pack, open_plan, show_big_day }
import ../examples { okavango }
import ../plan { Plan, Stretch }
import ../samples {
  at_hours, resting, round_plan, steady_crew, varied_plan, with_camp, with_cards, with_stretches,
}

with test_tabs

fn open_ledger(plan: Plan) -> BrowserTab {
  tab = open_plan(plan)
  tab.click("Day by day, in figures")
  tab
}

fn column(tab: BrowserTab, heading: Str) -> List<Text> {
  at = tab.texts(css(".ledger th")).find(heading) else panic("There's no such column.")
  tab.texts(css(".ledger tbody td:nth-child({at + 1})"))
}

test "each day's row has its figures, for the trip that's chosen" {
  tab = open_plan(Plan { ..round_plan, days: 4 })
  tab.click("Day by day, in figures")
  expect tab.texts(css(".ledger tbody td")).chunks(7).map(row => row.join(" | ")) == [
    "1 | 8 | 306 GB | – | 1 h | 2 | 23 min",
    "2 | 6 | 306 GB | – | 1 h | 3 | 45 min",
    "3 | 5 | 306 GB | – | 1 h | 4 | 1 h 8 min",
    "4 | 4 | 276 GB | 30 GB | 1 h | 4 | 1 h 23 min",
  ]
  show_big_day(tab)
  expect tab.texts(css(".ledger tbody td"))[7..11] == ["★ 2", "6", "552 GB", "150 GB"]
}

test "the work that's done is less than the generator's hours once the queue is empty" {
  tab = open_plan(with_camp(Plan { ..round_plan, days: 1 }, generator_hours: 2))
  tab.click("Day by day, in figures")
  expect tab.texts(css(".ledger tbody td")) == ["1", "8", "306 GB", "–", "1 h 23 min", "0", "0 min"]
}

test "a day that differs has its stretches' names, and what they come to" {
  expect column(open_ledger(varied_plan), "Day") == [
    "1",
    "2 Fly camp no generator",
    "3 Fly camp no generator",
    "4",
    "5 Lodge 12 h of generator",
    "6 Lodge and Rest no filming, 20 h of generator",
    "7 Rest no filming",
    "8",
    "9",
    "10 Stretch 4 no filming, 1 h 30 min of generator",
  ]
}

test "a day's mark comes with its stretch, and goes with it" {
  tab = open_ledger(round_plan)
  tab.click("Add a stretch")
  tab.click("No filming, stretch 1")
  expect column(tab, "Day")[0] == "1 Stretch 1 no filming"
  tab.click("Remove stretch 1")
  expect column(tab, "Day")[0] == "1"
}

test "a rest day's night clears the example's backlog" {
  tab = open_ledger(with_stretches(okavango, [resting(7, 7), resting(14, 14)]))
  for at in [6, 13] {
    expect ["Filmed", "Work done", "Backlog"].map(heading => column(tab, heading)[at])
      == ["0 GB", "2 h 34 min", "0 min"]
  }
}

test "a rest day's own hours go past the hours in camp, and a filming day's don't" {
  crew = with_cards(steady_crew, [20, 12, 6])
  lodge = Stretch { ..resting(10, 10), own_hours: 20 }
  tab = open_ledger(with_stretches(crew, [at_hours(5, 9, 0), lodge]))
  expect (column(tab, "Work done")[9], column(tab, "Backlog")[9]) == ("18 h 24 min", "0 min")
  expect counts_to_pack(tab)[0].starts_with("30 cards")
  expect tab.count(css(".stretch .warning")) == 0

  tab.click("No filming, stretch 2")
  expect (column(tab, "Work done")[9], column(tab, "Backlog")[9]) == ("12 h", "10 h 4 min")
  expect counts_to_pack(tab)[0].starts_with("36 cards")
  expect tab.texts(css(".stretch .warning"))[0].starts_with("Only 12 h of its 20 h is counted")
}

test "the fewest hours win a night that two stretches share, in either order" {
  both = [at_hours(8, 14, 6), at_hours(10, 10, 0)]
  tab = open_ledger(
    with_stretches(okavango, if each(true, false) { both } else { both.reversed() })
  )
  expect column(tab, "Backlog")[7..12] == ["41 min", "0 min", "3 h 41 min", "1 h 22 min", "0 min"]
  expect counts_to_pack(tab)[0] == "12 cards, 8 drives"
}
