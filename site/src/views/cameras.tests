import test_tabs { css, open_tab }
import ../browsing { counts_to_pack, headline_of, open_plan }
import ../samples { long_day }

with test_tabs

test "every camera field changes what that camera brings back" {
  tab = open_tab("/")
  tab.type("Ordinary shooting, camera B", "60")
  tab.type("Ordinary data rate, camera B", "200")
  tab.type("Slow motion, camera B", "20")
  tab.type("Slow-motion data rate, camera B", "1000")
  tab.type("Card size, camera B", "64")
  tab.type("Reader speed, camera B", "100")

  // That's 90 GB and 150 GB. Each of two copies takes 40 minutes to make and 8 to check.
  expect tab.texts(css(".daily")) == [
    "1.08 TB a day on 3 cards, backed up in 2 h 42 min.",
    "240 GB a day on 4 cards, backed up in 1 h 36 min.",
    "45 GB a day on 1 card, backed up in 20 min.",
  ]
}

test "more shooting than a day holds is pointed out" {
  tab = open_tab("/")
  tab.type("Ordinary shooting, camera A", "1425")
  expect not tab.is_visible("That's more than 24 hours of shooting a day.")
  tab.type("Ordinary shooting, camera A", "1426")
  expect tab.is_visible("That's more than 24 hours of shooting a day.")
}

// The long lens films for 10 h 15 min.
test "a camera whose shooting doesn't fit beside the hours in camp has one warning" {
  too_long = "That shooting and the hours in camp come to more than 24 hours a day."
  tab = open_plan(long_day)
  for (hours, warnings) in [("12", 0), ("13.75", 0), ("13.76", 1), ("20", 1)] {
    tab.type("In camp each night", hours)
    expect tab.texts(css(".camera .warning")) == List<Text>.filled(warnings, too_long)
  }

  expect tab.texts(css("[aria-label='camera A'] .warning")) == [too_long]
  tab.type("Ordinary shooting, camera A", "1426")
  expect tab.texts(css(".camera .warning")) == ["That's more than 24 hours of shooting a day."]
}

test "cameras can be added, up to six" {
  tab = open_tab("/")
  for _ in 0..3 {
    tab.click("Add a camera")
    tab.click("High-speed")
  }

  expect tab.value("Name of camera F") == "High-speed" and tab.is_focused("Name of camera F")
  expect tab.is_disabled("Add a camera")
}

test "a new camera comes with four cards and its kind's figures, and is counted at once" {
  tab = open_tab("/")
  for preset in ["High-speed", "Camera trap"] {
    tab.click("Add a camera")
    tab.click(preset)
  }

  expect ["D", "E"].map(letter => tab.value("Cards you have, camera {letter}")) == ["4", "4"]
  expect tab.texts(css(".daily"))[3..] == [
    "360 GB a day on 1 card, backed up in 54 min.",
    "30 GB a day on 1 card, backed up in 14 min.",
  ]
  expect headline_of(tab) == "The cards run out on day 7."
  expect counts_to_pack(tab) == ["62 cards, 10 drives", "77 cards, 12 drives"]
}

test "a menu that's still open can't add a seventh camera, once another tab has added the sixth" {
  (first, second) = (open_tab("/"), open_tab("/"))
  for _ in 0..2 {
    first.click("Add a camera")
    first.click("High-speed")
  }

  first.click("Add a camera")
  second.click("Add a camera")
  second.click("High-speed")
  expect first.is_disabled("Camera trap")
  expect first.count(css(".camera")) == 6
}

test "the last camera can't be removed, and a removal can be undone" {
  tab = open_tab("/")
  tab.click("Remove camera A")
  tab.click("Remove camera B")
  expect tab.value("Name of camera A") == "Gimbal" and tab.is_disabled("Remove camera A")
  expect tab.is_visible("Removed Drone.")
  tab.click("Undo")
  expect tab.value("Name of camera B") == "Drone" and tab.count(css(".camera")) == 2
}
