import json
import test_tabs { BrowserTab, css, open_tab, role }
import ../browsing { counts_to_pack, enter, enter_by_keys, headline_of, open_plan }
import ../examples { okavango }
import ../plan { Stretch }
import ../samples { at_hours, long_day, resting, round_plan, steady_crew, with_stretches }

with test_tabs

test "every camera field changes what that camera brings back" {
  tab = open_tab("/")
  tab.type("Ordinary shooting, camera B", "60")
  tab.type("Ordinary data rate, camera B", "200")
  tab.type("Slow motion, camera B", "20")
  tab.type("Slow-motion data rate, camera B", "1000")
  tab.type("Card size, camera B", "64")
  tab.type("Reader speed, camera B", "100")

  // That's 90 GB and 150 GB. Each of two copies takes 40 minutes to make and 8 to check.
  expect tab.texts(css(".daily")) == [
    "1.08 TB a day on 3 cards, backed up in 2 h 42 min.",
    "240 GB a day on 4 cards, backed up in 1 h 36 min.",
    "45 GB a day on 1 card, backed up in 20 min.",
  ]
}

test "the backup's fields change how long it takes" {
  tab = open_tab("/")
  tab.type("Drive writing speed", "600")
  tab.type("Checking speed", "1000")
  tab.type("Copies required", "3")
  expect tab.texts(css(".daily"))[0] == "1.08 TB a day on 3 cards, backed up in 2 h 25 min."
  tab.click("Write and check all copies at once")
  expect tab.texts(css(".daily"))[0] == "1.08 TB a day on 3 cards, backed up in 49 min."
}

test "an entry that's refused shows its limits, and changes nothing" {
  entry = each("121", "0", "-3", "2.5", "soon")
  tab = open_tab("/")
  expect not tab.is_visible("Enter a whole number from 1 to 120.")
  tab.type("Days on the trip", entry)
  expect tab.is_visible("Enter a whole number from 1 to 120.")
  tab.press("tab")
  expect tab.value("Days on the trip") == "21"
  expect tab.is_visible("The cards run out on day 16.")
}

test "refused entries are told their limits and what was kept, clear of the packing list" {
  tab = open_tab("/")
  tab.resize(1400, 1000)
  for (label, entry, kept, limits) in [
    ("Slow motion, camera A", "0.5", "15", "a whole number from 0 to 1440"),
    ("Days on the trip", "200", "21", "a whole number from 1 to 120"),
    ("In camp each night", "24.5", "12.00", "from 0 to 24, to a hundredth"),
  ] {
    enter(tab, label, entry)
    expect tab.value(label) == kept
    expect tab.texts(role(:alert)) == ["{label}: Enter {limits}. Kept {kept}."]
  }

  message = tab.bounding_box(css(".refusal"))
  expect message.y >= 0.0 and message.y + message.height <= 1000.0
  expect not tab.bounding_boxes(css(".verdict, .results")).any(box => box.overlaps(message))
}

// It finds the fields on the page, so one that's added later is tried too.
test "whichever field is left with whatever it refuses, one message says what would do, and Undo stays" {
  set_time_limit(5m)
  entry = each("", "soon", "-1", "1.005", "999999")
  tab = open_plan(with_stretches(Plan { ..round_plan, days: 1, drives: 8 }, [at_hours(3, 5, 2)]))
  tab.click("Remove camera A")
  saved = tab.stored(:local, "plan")
  labels = tab.texts(css(".panel > .fields .name"))
    + tab.texts(css(".camera .name")).map(name => "{name}, camera A")
    + tab.texts(css(".stretch .name")).map(name => "{name}, stretch 1")
  expect labels.size == tab.count(css(".fields .name"))
  for label in labels {
    // This is the one field that may be left empty.
    if label == "Drives you have" and entry == "" { continue }
    kept = tab.value(label)
    tab.type(label, entry)
    [limits] = tab.texts(css(".limits")) else panic("Just one field is refused.")
    tab.press("tab")
    expect tab.texts(role(:alert)) == ["{label}: {limits} Kept {kept}."]
    expect tab.value(label) == kept and tab.stored(:local, "plan") == saved
    expect tab.is_visible("Undo")
  }

  tab.click("Undo")
  expect tab.count(css(".camera")) == 2
}

test "a refusal's message doesn't get in the way, and goes once it's dismissed or put right" {
  tab = open_tab("/")
  enter(tab, "Days on the trip", "200")
  tab.press("5")
  expect tab.value("Generator each night") == "5" and tab.count(role(:alert)) == 1
  tab.type("Days on the trip", "20")
  expect tab.count(role(:alert)) == 0

  tab.type("Checking speed", "0")
  tab.click("Write and check all copies at once")
  expect tab.is_checked("Write and check all copies at once") and tab.count(role(:alert)) == 1
  tab.click("Dismiss")
  expect tab.count(role(:alert)) == 0
}

test "a field that's left empty gets its number back" {
  tab = open_tab("/")
  enter(tab, "Card size, camera A", "")
  expect tab.value("Card size, camera A") == "512"
}

test "more shooting than a day holds is pointed out" {
  tab = open_tab("/")
  tab.type("Ordinary shooting, camera A", "1425")
  expect not tab.is_visible("That's more than 24 hours of shooting a day.")
  tab.type("Ordinary shooting, camera A", "1426")
  expect tab.is_visible("That's more than 24 hours of shooting a day.")
}

// The long lens films for 10 h 15 min.
test "a camera whose shooting doesn't fit beside the hours in camp has one warning" {
  too_long = "That shooting and the hours in camp come to more than 24 hours a day."
  tab = open_plan(long_day)
  for (hours, warnings) in [("12", 0), ("13.75", 0), ("13.76", 1), ("20", 1)] {
    tab.type("In camp each night", hours)
    expect tab.texts(css(".camera .warning")) == List<Text>.filled(warnings, too_long)
  }

  expect tab.texts(css("[aria-label='camera A'] .warning")) == [too_long]
  tab.type("Ordinary shooting, camera A", "1426")
  expect tab.texts(css(".camera .warning")) == ["That's more than 24 hours of shooting a day."]
}

test "cameras can be added, up to six" {
  tab = open_tab("/")
  for _ in 0..3 {
    tab.click("Add a camera")
    tab.click("High-speed")
  }

  expect tab.value("Name of camera F") == "High-speed" and tab.is_focused("Name of camera F")
  expect tab.is_disabled("Add a camera")
}

test "a new camera comes with four cards and its kind's figures, and is counted at once" {
  tab = open_tab("/")
  for preset in ["High-speed", "Camera trap"] {
    tab.click("Add a camera")
    tab.click(preset)
  }

  expect ["D", "E"].map(letter => tab.value("Cards you have, camera {letter}")) == ["4", "4"]
  expect tab.texts(css(".daily"))[3..] == [
    "360 GB a day on 1 card, backed up in 54 min.",
    "30 GB a day on 1 card, backed up in 14 min.",
  ]
  expect headline_of(tab) == "The cards run out on day 7."
  expect counts_to_pack(tab) == ["62 cards, 10 drives", "77 cards, 12 drives"]
}

test "the last camera can't be removed, and a removal can be undone" {
  tab = open_tab("/")
  tab.click("Remove camera A")
  tab.click("Remove camera B")
  expect tab.value("Name of camera A") == "Gimbal" and tab.is_disabled("Remove camera A")
  expect tab.is_visible("Removed Drone.")
  tab.click("Undo")
  expect tab.value("Name of camera B") == "Drone" and tab.count(css(".camera")) == 2
}

test "Undo is withdrawn at the next edit, so that it can't erase it" {
  tab = open_tab("/")
  tab.click("Remove camera A")
  expect tab.is_visible("Undo")
  tab.type("Days on the trip", "30")
  expect not tab.is_visible("Undo")
}

test "each kind of field takes its limits, and refuses what's just past them" {
  (label, accepted, refused) = each(
    ("Generator each night", "24", "24.01"),
    ("In camp each night", "24", "24.01"),
    ("In camp each night", "0", "-0.01"),
    ("Copies required", "4", "5"),
    ("Copies required", "1", "0"),
    ("Drive size", "0.1", "0.09"),
    ("Drives you have", "999", "1000"),
    ("Drives you have", "0", "-1"),
    ("Fill drives to", "50", "49"),
    ("Checking speed", "1", "0"),
    ("Slow motion, camera A", "1440", "1441"),
    ("Ordinary data rate, camera A", "100000", "100001"),
    ("Cards you have, camera A", "200", "201"),
    ("Card size, camera A", "16000", "16001"),
  )
  tab = open_tab("/")
  tab.type(label, accepted)
  expect tab.texts(css(".limits")).is_empty()
  tab.type(label, refused)
  [hint] = tab.texts(css(".limits")) else panic("Just one field is refused.")
  expect hint.contains(accepted)
}

test "a menu that's still open can't add a seventh camera, once another tab has added the sixth" {
  (first, second) = (open_tab("/"), open_tab("/"))
  for _ in 0..2 {
    first.click("Add a camera")
    first.click("High-speed")
  }

  first.click("Add a camera")
  second.click("Add a camera")
  second.click("High-speed")
  expect first.is_disabled("Camera trap")
  expect first.count(css(".camera")) == 6
}

fn saved_plan(tab: BrowserTab) -> Plan {
  json.decode<Plan>(tab.stored(:local, "plan") else panic("It was saved."))
}

fn saved_stretches(tab: BrowserTab) -> List<Stretch> { saved_plan(tab).stretches }

test "a stretch is added as usual, and each of its fields goes into the plan" {
  tab = open_tab("/")
  expect tab.count(css(".stretch")) == 0
  tab.click("Add a stretch")
  expect tab.is_focused("Name of stretch 1")
  expect saved_stretches(tab) == [Stretch { id: 1, first: 1, last: 1 }]
  tab.type("Name of stretch 1", "Lodge")
  tab.type("First day, stretch 1", "8")
  tab.type("Last day, stretch 1", "10")
  tab.click("No filming, stretch 1")
  tab.click("Its own generator hours, stretch 1")
  expect tab.value("Generator each night, stretch 1") == "3.25"
  tab.type("Generator each night, stretch 1", "23.99")
  lodge = Stretch { id: 1, name: "Lodge", first: 8, last: 10, has_no_filming: true }
  expect saved_stretches(tab) == [Stretch { ..lodge, own_hours: 23.99 }]
  tab.click("Its own generator hours, stretch 1")
  expect saved_stretches(tab) == [lodge] and not tab.is_visible("Generator each night, stretch 1")
}

fn days_shown(tab: BrowserTab) -> List<Text> {
  [tab.value("First day, stretch 1"), tab.value("Last day, stretch 1")]
}

test "a last day before the first is refused, and a first day past the last takes it along" {
  tab = open_plan(with_stretches(okavango, [at_hours(8, 14, 6), at_hours(10, 10, 0)]))
  tab.type("Last day, stretch 1", "7")
  expect tab.texts(css(".limits")) == ["Enter a whole number from 8 to 120."]
  tab.press("tab")
  expect tab.texts(role(:alert))
    == ["Last day, stretch 1: Enter a whole number from 8 to 120. Kept 14."]
  expect days_shown(tab) == ["8", "14"] and tab.texts(css(".limits")).is_empty()
  tab.type("First day, stretch 1", "16")
  expect days_shown(tab) == ["16", "16"]
  expect saved_stretches(tab).map(it => (it.first, it.last)) == [(16, 16), (10, 10)]
  tab.type("Last day, stretch 1", "16")
  expect tab.texts(css(".limits")).is_empty()
}

test "a day that's typed a key at a time ends as if it had been entered whole" {
  (label, keys, first, last) = each(
    ("Last day", "1 2", 8, 12),
    ("Last day", "1 2 5", 8, 14),
    ("Last day", "1 2 backspace", 8, 14),
    ("Last day", "1 2 backspace 0", 8, 10),
    ("Last day", "1 2 enter backspace", 8, 12),
    ("First day", "2 0", 20, 20),
    ("First day", "2 0 0", 8, 14),
    ("First day", "2 0 backspace", 2, 14),
  )
  tab = open_plan(with_stretches(okavango, [resting(8, 14)]))
  enter_by_keys(tab, "{label}, stretch 1", keys)
  expect days_shown(tab) == ["{first}", "{last}"]
  expect saved_stretches(tab).map(it => (Int(it.first), Int(it.last))) == [(first, last)]
}

test "a stretch's days follow another tab's edits, even in a field that has the focus" {
  first = open_plan(with_stretches(okavango, [resting(8, 14)]))
  second = open_tab("/")
  first.focus("{each("First day", "Last day")}, stretch 1")
  second.type("First day, stretch 1", "16")
  expect days_shown(first) == ["16", "16"]
  second.type("Last day, stretch 1", "19")
  first.type("First day, stretch 1", "17")
  expect days_shown(first) == ["17", "19"] and days_shown(second) == ["17", "19"]
}

test "stretches can be added up to thirty, and a removal can be undone" {
  tab = open_plan(with_stretches(round_plan, List.filled_by(29, i => resting(i + 1, i + 2))))
  tab.click("Add a stretch")
  expect tab.count(css(".stretch")) == 30 and tab.is_disabled("Add a stretch")
  tab.click("Remove stretch 1")
  expect tab.is_visible("Removed Stretch 1.") and days_shown(tab) == ["2", "3"]
  tab.click("Undo")
  expect tab.count(css(".stretch")) == 30 and days_shown(tab) == ["1", "2"]
}

fn warnings_of(tab: BrowserTab, stretch: Int) -> List<Text> {
  tab.texts(css("[aria-label='stretch {stretch}'] .warning"))
}

test "a stretch says that its hours are cut, just when a filming day of the trip cuts them" {
  cut = "Only 12 h of its 20 h is counted on a filming day, because that's how long the cards are in camp."
  overruled = "It overlaps a stretch with fewer hours, which win on the nights that they share."
  tab = open_plan(with_stretches(steady_crew, [at_hours(10, 10, 20), resting(9, 9)]))
  expect warnings_of(tab, 1) == [cut]
  tab.type("In camp each night", "20")
  expect warnings_of(tab, 1) == []
  tab.type("In camp each night", "12")
  tab.type("Last day, stretch 2", "10")
  expect warnings_of(tab, 1) == []
  tab.click("No filming, stretch 2")
  tab.click("Its own generator hours, stretch 2")
  expect warnings_of(tab, 1) == [overruled]
  tab.type("Last day, stretch 1", "11")
  expect warnings_of(tab, 1) == [cut, overruled] and warnings_of(tab, 2) == []
  tab.type("Days on the trip", "9")
  expect warnings_of(tab, 1) == ["Its days after 9 aren't counted, because the trip ends then."]
}

test "a stretch's days after the trip's end are kept, and count once the trip is longer" {
  tab = open_plan(with_stretches(steady_crew, [at_hours(21, 25, 0)]))
  expect warnings_of(tab, 1) == ["Its days after 21 aren't counted, because the trip ends then."]
  expect headline_of(tab) == "The cards last the whole trip."
  expect counts_to_pack(tab)[0] == "6 cards, 8 drives"
  expect tab.texts(css(".asides li"))[0].starts_with("The trip ends with 6 cards not yet backed up")
  tab.type("Days on the trip", "25")
  expect warnings_of(tab, 1) == [] and days_shown(tab) == ["21", "25"]
  expect headline_of(tab) == "The cards run out on day 23."
  expect counts_to_pack(tab)[0] == "30 cards, 10 drives"
}

const drives_field = "Drives you have"
const drives_limits = "Enter a whole number from 0 to 999, or leave it empty."

test "a count of drives that's refused never reaches the plan, and the field goes back" {
  entry = each("1000", "2.5", "-1")
  tab = open_plan(Plan { ..okavango, drives: 8 })
  tab.focus(drives_field)
  tab.press("ctrl+a")
  tab.paste(drives_field, entry)
  expect tab.value(drives_field) == entry and tab.texts(css(".limits")) == [drives_limits]
  expect saved_plan(tab).drives == 8
  tab.press("tab")
  expect tab.texts(role(:alert)) == ["Drives you have: {drives_limits} Kept 8."]
  expect tab.value(drives_field) == "8" and saved_plan(tab).drives == 8
  expect tab.texts(css(".limits")).is_empty()
}

test "the drives can be emptied, which isn't refused and isn't 0" {
  tab = open_plan(Plan { ..okavango, drives: 8 })
  if each(true, false) { tab.type(drives_field, "soon") }
  enter(tab, drives_field, each("", " "))
  expect tab.texts(css(".limits, .refusal")).is_empty() and saved_plan(tab).drives is none
  tab.reload()
  expect tab.value(drives_field) == ""
  tab.type(drives_field, "0")
  tab.reload()
  expect tab.value(drives_field) == "0"
}

test "drives that were empty are empty again after a refusal" {
  tab = open_plan(okavango)
  tab.focus(drives_field)
  for key in "1 0 0 0 tab".words() { tab.press(key) }
  expect tab.texts(role(:alert)) == ["Drives you have: {drives_limits} Kept it empty."]
  expect tab.value(drives_field) == "" and saved_plan(tab).drives is none
  expect tab.texts(css(".limits")).is_empty()

  tab.click("Dismiss")
  tab.focus(drives_field)
  tab.press("tab")
  expect tab.count(role(:alert)) == 0
  tab.type(drives_field, "1000")
  expect tab.texts(css(".limits")) == [drives_limits]
}

// The cards' field is tied straight to the plan, so it shows what Stet does by itself.
test "drives that are typed a key at a time end as the cards do" {
  (keys, kept) = each(
    ("1 2", 12),
    ("1 0 0 0", 8),
    ("2 . 5", 8),
    ("- 1", 8),
    ("1 0 0 0 backspace", 100),
    ("1 2 enter x", 12),
    ("1 2 x enter", 8),
    ("1 2 tab shift+tab x", 12),
  )
  tab = open_plan(Plan { ..okavango, days: 2, drives: 8 })
  for label in [drives_field, "Cards you have, camera A"] {
    enter_by_keys(tab, label, keys)
    expect tab.value(label) == "{kept}"
  }

  expect saved_plan(tab).drives == kept
}

test "the drives follow another tab's edit, and a refusal doesn't take that back" {
  first = open_plan(Plan { ..okavango, drives: 8 })
  second = open_tab("/")
  first.type(drives_field, each("9", "soon"))
  second.type(drives_field, "12")
  expect first.value(drives_field) == "12"
  enter(first, drives_field, "1000")
  expect first.value(drives_field) == "12" and second.value(drives_field) == "12"
}

test "the drives are beside their size, on a phone and on a desk" {
  tab = open_plan(Plan { ..okavango, drives: 999 })
  for width in [320, 390, 1400] {
    tab.resize(width, 800)
    (size, count) = (tab.bounding_box("Drive size"), tab.bounding_box(drives_field))
    expect count.y == size.y and count.x > size.x + size.width
    expect not tab.overflows_horizontally(drives_field)
    expect not tab.overflows_horizontally(css("html"))
  }
}
