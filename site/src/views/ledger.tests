import test_tabs { css }
import ../browsing { open_plan }
import ../plan { Camp, Plan }
import ../samples { round_plan }

with test_tabs

test "each day's row has its figures, for the trip that's chosen" {
  tab = open_plan(Plan { ..round_plan, days: 4 })
  tab.click("Day by day, in figures")
  expect tab.texts(css(".ledger tbody td")).chunks(7).map(row => row.join(" | ")) == [
    "1 | 8 | 306 GB | – | 1 h | 2 | 23 min",
    "2 | 6 | 306 GB | – | 1 h | 3 | 45 min",
    "3 | 5 | 306 GB | – | 1 h | 4 | 1 h 8 min",
    "4 | 4 | 276 GB | 30 GB | 1 h | 4 | 1 h 23 min",
  ]
  tab.click("With an extraordinary day")
  expect tab.texts(css(".ledger tbody td"))[7..11] == ["★ 2", "6", "552 GB", "150 GB"]
}

test "the work that's done is less than the generator's hours once the queue is empty" {
  tab = open_plan(Plan {
    ..round_plan,
    days: 1,
    camp: Camp { ..round_plan.camp, generator_hours: 2 },
  })

  tab.click("Day by day, in figures")
  expect tab.texts(css(".ledger tbody td")) == ["1", "8", "306 GB", "–", "1 h 23 min", "0", "0 min"]
}
