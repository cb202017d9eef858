import test_tabs { css, open_tab, role }
import ../browsing { enter, open_plan }
import ../plan { Plan }
import ../samples { at_hours, round_plan, with_stretches }

with test_tabs

test "an entry that's refused shows its limits, and changes nothing" {
  entry = each("121", "0", "-3", "2.5", "soon")
  tab = open_tab("/")
  expect not tab.is_visible("Enter a whole number from 1 to 120.")
  tab.type("Days on the trip", entry)
  expect tab.is_visible("Enter a whole number from 1 to 120.")
  tab.press("tab")
  expect tab.value("Days on the trip") == "21"
  expect tab.is_visible("The cards run out on day 16.")
}

test "each kind of field takes its limits, and refuses what's just past them" {
  (label, accepted, refused) = each(
    ("Generator each night", "24", "24.01"),
    ("In camp each night", "24", "24.01"),
    ("In camp each night", "0", "-0.01"),
    ("Copies required", "4", "5"),
    ("Copies required", "1", "0"),
    ("Drive size", "0.1", "0.09"),
    ("Drives you have", "999", "1000"),
    ("Drives you have", "0", "-1"),
    ("Fill drives to", "50", "49"),
    ("Checking speed", "1", "0"),
    ("Slow motion, camera A", "1440", "1441"),
    ("Ordinary data rate, camera A", "100000", "100001"),
    ("Cards you have, camera A", "200", "201"),
    ("Card size, camera A", "16000", "16001"),
  )
  tab = open_tab("/")
  tab.type(label, accepted)
  expect tab.texts(css(".limits")).is_empty()
  tab.type(label, refused)
  [hint] = tab.texts(css(".limits")) else panic("Just one field is refused.")
  expect hint.contains(accepted)
}

test "a field that's left empty gets its number back" {
  tab = open_tab("/")
  enter(tab, "Card size, camera A", "")
  expect tab.value("Card size, camera A") == "512"
}

test "refused entries are told their limits and what was kept, clear of the packing list" {
  tab = open_tab("/")
  tab.resize(1400, 1000)
  for (label, entry, kept, limits) in [
    ("Slow motion, camera A", "0.5", "15", "a whole number from 0 to 1440"),
    ("Days on the trip", "200", "21", "a whole number from 1 to 120"),
    ("In camp each night", "24.5", "12.00", "from 0 to 24, to a hundredth"),
  ] {
    enter(tab, label, entry)
    expect tab.value(label) == kept
    expect tab.texts(role(:alert)) == ["{label}: Enter {limits}. Kept {kept}."]
  }

  message = tab.bounding_box(css(".refusal"))
  expect message.y >= 0.0 and message.y + message.height <= 1000.0
  expect not tab.bounding_boxes(css(".verdict, .results")).any(box => box.overlaps(message))
}

// It finds the fields on the page, so one that's added later is tried too.
test "whichever field is left with whatever it refuses, one message says what would do, and Undo stays" {
  set_time_limit(5m)
  entry = each("", "soon", "-1", "1.005", "999999")
  tab = open_plan(with_stretches(Plan { ..round_plan, days: 1, drives: 8 }, [at_hours(3, 5, 2)]))
  tab.click("Remove camera A")
  saved = tab.stored(:local, "plan")
  labels = tab.texts(css(".panel > .fields .name"))
    + tab.texts(css(".camera .name")).map(name => "{name}, camera A")
    + tab.texts(css(".stretch .name")).map(name => "{name}, stretch 1")
  expect labels.size == tab.count(css(".fields .name"))
  for label in labels {
    // This is the one field that may be left empty.
    if label == "Drives you have" and entry == "" { continue }
    kept = tab.value(label)
    tab.type(label, entry)
    [limits] = tab.texts(css(".limits")) else panic("Just one field is refused.")
    tab.press("tab")
    expect tab.texts(role(:alert)) == ["{label}: {limits} Kept {kept}."]
    expect tab.value(label) == kept and tab.stored(:local, "plan") == saved
    expect tab.is_visible("Undo")
  }

  tab.click("Undo")
  expect tab.count(css(".camera")) == 2
}

test "a refusal's message doesn't get in the way, and goes once it's dismissed or put right" {
  tab = open_tab("/")
  enter(tab, "Days on the trip", "200")
  tab.press("5")
  expect tab.value("Generator each night") == "5" and tab.count(role(:alert)) == 1
  tab.type("Days on the trip", "20")
  expect tab.count(role(:alert)) == 0

  tab.type("Checking speed", "0")
  tab.click("Write and check all copies at once")
  expect tab.is_checked("Write and check all copies at once") and tab.count(role(:alert)) == 1
  tab.click("Dismiss")
  expect tab.count(role(:alert)) == 0
}
