import test_tabs { css, open_tab, role }
import ../browsing { enter, enter_by_keys, open_plan, saved_plan }
import ../examples { okavango }
import ../plan { Plan }

with test_tabs

const drives_field = "Drives you have"
const drives_limits = "Enter a whole number from 0 to 999, or leave it empty."

test "the backup's fields change how long it takes" {
  tab = open_tab("/")
  tab.type("Drive writing speed", "600")
  tab.type("Checking speed", "1000")
  tab.type("Copies required", "3")
  expect tab.texts(css(".daily"))[0] == "1.08 TB a day on 3 cards, backed up in 2 h 25 min."
  tab.click("Write and check all copies at once")
  expect tab.texts(css(".daily"))[0] == "1.08 TB a day on 3 cards, backed up in 49 min."
}

test "a count of drives that's refused never reaches the plan, and the field goes back" {
  entry = each("1000", "2.5", "-1")
  tab = open_plan(Plan { ..okavango, drives: 8 })
  tab.focus(drives_field)
  tab.press("ctrl+a")
  tab.paste(drives_field, entry)
  expect tab.value(drives_field) == entry and tab.texts(css(".limits")) == [drives_limits]
  expect saved_plan(tab).drives == 8
  tab.press("tab")
  expect tab.texts(role(:alert)) == ["Drives you have: {drives_limits} Kept 8."]
  expect tab.value(drives_field) == "8" and saved_plan(tab).drives == 8
  expect tab.texts(css(".limits")).is_empty()
}

test "the drives can be emptied, which isn't refused and isn't 0" {
  tab = open_plan(Plan { ..okavango, drives: 8 })
  if each(true, false) { tab.type(drives_field, "soon") }
  enter(tab, drives_field, each("", " "))
  expect tab.texts(css(".limits, .refusal")).is_empty() and saved_plan(tab).drives is none
  tab.reload()
  expect tab.value(drives_field) == ""
  tab.type(drives_field, "0")
  tab.reload()
  expect tab.value(drives_field) == "0"
}

test "drives that were empty are empty again after a refusal" {
  tab = open_plan(okavango)
  tab.focus(drives_field)
  for key in "1 0 0 0 tab".words() { tab.press(key) }
  expect tab.texts(role(:alert)) == ["Drives you have: {drives_limits} Kept it empty."]
  expect tab.value(drives_field) == "" and saved_plan(tab).drives is none
  expect tab.texts(css(".limits")).is_empty()

  tab.click("Dismiss")
  tab.focus(drives_field)
  tab.press("tab")
  expect tab.count(role(:alert)) == 0
  tab.type(drives_field, "1000")
  expect tab.texts(css(".limits")) == [drives_limits]
}

// The cards' field is tied straight to the plan, so it shows what Stet does by itself.
test "drives that are typed a key at a time end as the cards do" {
  (keys, kept) = each(
    ("1 2", 12),
    ("1 0 0 0", 8),
    ("2 . 5", 8),
    ("- 1", 8),
    ("1 0 0 0 backspace", 100),
    ("1 2 enter x", 12),
    ("1 2 x enter", 8),
    ("1 2 tab shift+tab x", 12),
  )
  tab = open_plan(Plan { ..okavango, days: 2, drives: 8 })
  for label in [drives_field, "Cards you have, camera A"] {
    enter_by_keys(tab, label, keys)
    expect tab.value(label) == "{kept}"
  }

  expect saved_plan(tab).drives == kept
}

test "the drives follow another tab's edit, and a refusal doesn't take that back" {
  first = open_plan(Plan { ..okavango, drives: 8 })
  second = open_tab("/")
  first.type(drives_field, each("9", "soon"))
  second.type(drives_field, "12")
  expect first.value(drives_field) == "12"
  enter(first, drives_field, "1000")
  expect first.value(drives_field) == "12" and second.value(drives_field) == "12"
}

test "the drives are beside their size, on a phone and on a desk" {
  tab = open_plan(Plan { ..okavango, drives: 999 })
  for width in [320, 390, 1400] {
    tab.resize(width, 800)
    (size, count) = (tab.bounding_box("Drive size"), tab.bounding_box(drives_field))
    expect count.y == size.y and count.x > size.x + size.width
    expect not tab.overflows_horizontally(drives_field)
    expect not tab.overflows_horizontally(css("html"))
  }
}
