import test_tabs { BrowserTab, css, open_tab, role }
import ../browsing { counts_to_pack, enter_by_keys, headline_of, open_plan, saved_plan }
import ../examples { okavango }
import ../samples { at_hours, resting, round_plan, steady_crew, with_stretches }

with test_tabs

fn saved_stretches(tab: BrowserTab) -> List<Stretch> { saved_plan(tab).stretches }

fn days_shown(tab: BrowserTab) -> List<Text> {
  [tab.value("First day, stretch 1"), tab.value("Last day, stretch 1")]
}

fn warnings_of(tab: BrowserTab, stretch: Int) -> List<Text> {
  tab.texts(css("[aria-label='stretch {stretch}'] .warning"))
}

test "a stretch is added as usual, and each of its fields goes into the plan" {
  tab = open_tab("/")
  expect tab.count(css(".stretch")) == 0
  tab.click("Add a stretch")
  expect tab.is_focused("Name of stretch 1")
  expect saved_stretches(tab) == [Stretch { id: 1, first: 1, last: 1 }]
  tab.type("Name of stretch 1", "Lodge")
  tab.type("First day, stretch 1", "8")
  tab.type("Last day, stretch 1", "10")
  tab.click("No filming, stretch 1")
  tab.click("Its own generator hours, stretch 1")
  expect tab.value("Generator each night, stretch 1") == "3.25"
  tab.type("Generator each night, stretch 1", "23.99")
  lodge = Stretch { id: 1, name: "Lodge", first: 8, last: 10, has_no_filming: true }
  expect saved_stretches(tab) == [Stretch { ..lodge, own_hours: 23.99 }]
  tab.click("Its own generator hours, stretch 1")
  expect saved_stretches(tab) == [lodge] and not tab.is_visible("Generator each night, stretch 1")
}

test "a last day before the first is refused, and a first day past the last takes it along" {
  tab = open_plan(with_stretches(okavango, [at_hours(8, 14, 6), at_hours(10, 10, 0)]))
  tab.type("Last day, stretch 1", "7")
  expect tab.texts(css(".limits")) == ["Enter a whole number from 8 to 120."]
  tab.press("tab")
  expect tab.texts(role(:alert))
    == ["Last day, stretch 1: Enter a whole number from 8 to 120. Kept 14."]
  expect days_shown(tab) == ["8", "14"] and tab.texts(css(".limits")).is_empty()
  tab.type("First day, stretch 1", "16")
  expect days_shown(tab) == ["16", "16"]
  expect saved_stretches(tab).map(it => (it.first, it.last)) == [(16, 16), (10, 10)]
  tab.type("Last day, stretch 1", "16")
  expect tab.texts(css(".limits")).is_empty()
}

test "a day that's typed a key at a time ends as if it had been entered whole" {
  (label, keys, first, last) = each(
    ("Last day", "1 2", 8, 12),
    ("Last day", "1 2 5", 8, 14),
    ("Last day", "1 2 backspace", 8, 14),
    ("Last day", "1 2 backspace 0", 8, 10),
    ("Last day", "1 2 enter backspace", 8, 12),
    ("First day", "2 0", 20, 20),
    ("First day", "2 0 0", 8, 14),
    ("First day", "2 0 backspace", 2, 14),
  )
  tab = open_plan(with_stretches(okavango, [resting(8, 14)]))
  enter_by_keys(tab, "{label}, stretch 1", keys)
  expect days_shown(tab) == ["{first}", "{last}"]
  expect saved_stretches(tab).map(it => (Int(it.first), Int(it.last))) == [(first, last)]
}

test "a stretch's days follow another tab's edits, even in a field that has the focus" {
  first = open_plan(with_stretches(okavango, [resting(8, 14)]))
  second = open_tab("/")
  first.focus("{each("First day", "Last day")}, stretch 1")
  second.type("First day, stretch 1", "16")
  expect days_shown(first) == ["16", "16"]
  second.type("Last day, stretch 1", "19")
  first.type("First day, stretch 1", "17")
  expect days_shown(first) == ["17", "19"] and days_shown(second) == ["17", "19"]
}

test "stretches can be added up to thirty, and a removal can be undone" {
  tab = open_plan(with_stretches(round_plan, List.filled_by(29, i => resting(i + 1, i + 2))))
  tab.click("Add a stretch")
  expect tab.count(css(".stretch")) == 30 and tab.is_disabled("Add a stretch")
  tab.click("Remove stretch 1")
  expect tab.is_visible("Removed Stretch 1.") and days_shown(tab) == ["2", "3"]
  tab.click("Undo")
  expect tab.count(css(".stretch")) == 30 and days_shown(tab) == ["1", "2"]
}

test "a stretch says that its hours are cut, just when a filming day of the trip cuts them" {
  cut = "Only 12 h of its 20 h is counted on a filming day, because that's how long the cards are in camp."
  overruled = "It overlaps a stretch with fewer hours, which win on the nights that they share."
  tab = open_plan(with_stretches(steady_crew, [at_hours(10, 10, 20), resting(9, 9)]))
  expect warnings_of(tab, 1) == [cut]
  tab.type("In camp each night", "20")
  expect warnings_of(tab, 1) == []
  tab.type("In camp each night", "12")
  tab.type("Last day, stretch 2", "10")
  expect warnings_of(tab, 1) == []
  tab.click("No filming, stretch 2")
  tab.click("Its own generator hours, stretch 2")
  expect warnings_of(tab, 1) == [overruled]
  tab.type("Last day, stretch 1", "11")
  expect warnings_of(tab, 1) == [cut, overruled] and warnings_of(tab, 2) == []
  tab.type("Days on the trip", "9")
  expect warnings_of(tab, 1) == ["Its days after 9 aren't counted, because the trip ends then."]
}

test "a stretch's days after the trip's end are kept, and count once the trip is longer" {
  tab = open_plan(with_stretches(steady_crew, [at_hours(21, 25, 0)]))
  expect warnings_of(tab, 1) == ["Its days after 21 aren't counted, because the trip ends then."]
  expect headline_of(tab) == "The cards last the whole trip."
  expect counts_to_pack(tab)[0] == "6 cards, 8 drives"
  expect tab.texts(css(".asides li"))[0].starts_with("The trip ends with 6 cards not yet backed up")
  tab.type("Days on the trip", "25")
  expect warnings_of(tab, 1) == [] and days_shown(tab) == ["21", "25"]
  expect headline_of(tab) == "The cards run out on day 23."
  expect counts_to_pack(tab)[0] == "30 cards, 10 drives"
}
