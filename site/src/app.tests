import json
import test_tabs { BrowserTab, css, open_blank_tab, open_tab, wait }
import ./browsing {
  counts_to_pack, drives_row, headline_of, link_to, open_plan, open_text, plan_on_screen,
  show_big_day, tone_of,
}
import ./examples { okavango }
import ./samples { round_plan, steady_crew, varied_plan }

with test_tabs

const unreadable_notice = "Your saved plan couldn't be read, so this is the example."

fn answers(tab: BrowserTab) -> List<Text> {
  tab.texts(css(".verdict h2, .remedies button, .packing tbody td:nth-child(3) b"))
}

// The example's cameras take 9,720, 2,340 and 1,180 seconds, and the generator gives 11,700. The
// long lens can start a day with 13,240 + 3,520 + 504 + 4,608 seconds to do, which 15 nights
// exceed.
test "a first visit shows the example, whose cards run out" {
  tab = open_tab("/")
  expect headline_of(tab) == "The cards run out on day 16."
  expect tab.texts(css(".budget .amount")) == ["3 h 41 min", "3 h 15 min"]
}

test "README.md's example runs as it's shown" {
  tab = open_tab("/")
  tab.type("Drives you have", "6")
  expect tab.is_visible("The crew is 2 drives short of the 8 that an ordinary trip needs.")

  tab.click("Pack 2 more drives")
  tab.click("Run the generator for 3 h 45 min")
  expect headline_of(tab) == "The cards last the whole trip." and tone_of(tab) == "good"

  tab.click("Add a stretch")
  tab.type("First day, stretch 1", "8")
  tab.type("Last day, stretch 1", "10")
  tab.click("Its own generator hours, stretch 1")
  tab.type("Generator each night, stretch 1", "0")
  expect headline_of(tab) == "The cards run out on day 10."

  tab.click("Pack 4 more cards")
  expect headline_of(tab) == "The cards last the whole trip."
  expect counts_to_pack(tab) == ["24 cards, 8 drives", "37 cards, 10 drives"]
}

test "the plan is still there after a reload" {
  tab = open_tab("/")
  expect tab.is_visible("An example. Put in your own figures.")
  tab.type("Days on the trip", "30")
  show_big_day(tab)
  tab.reload()
  expect tab.value("Days on the trip") == "30" and tab.count(css(".big-day")) == 1
  expect not tab.is_visible("An example. Put in your own figures.")
}

test "two tabs keep each other's edits" {
  (first, second) = (open_tab("/"), open_tab("/"))
  first.type("Days on the trip", "30")
  second.type("Copies required", "3")
  expect (first.value("Days on the trip"), first.value("Copies required")) == ("30", "3")
  expect (second.value("Days on the trip"), second.value("Copies required")) == ("30", "3")
}

test "the hours in camp are saved, linked and printed with the plan" {
  tab = open_tab("/")
  expect tab.value("In camp each night") == "12.00"
  tab.type("In camp each night", "9.51")
  tab.reload()
  expect open_tab(link_to(plan_on_screen(tab)), browser: "phone").value("In camp each night")
    == "9.51"
  tab.set_printing(true)
  expect tab.is_visible("In camp each night") and tab.value("In camp each night") == "9.51"
}

test "a fly camp is kept through a reload and a link, and its removal can be undone" {
  tab = open_plan(steady_crew)
  tab.click("Add a stretch")
  tab.type("Name of stretch 1", "Fly camp")
  tab.type("First day, stretch 1", "8")
  tab.type("Last day, stretch 1", "10")
  tab.click("Its own generator hours, stretch 1")
  tab.type("Generator each night, stretch 1", "0")
  at_fly_camp: List<Text> = [
    "The cards run out on day 10.",
    "Pack 4 more cards",
    "12",
    "8",
    "4",
    "8",
  ]
  expect answers(tab) == at_fly_camp
  tab.reload()
  other = open_tab(link_to(plan_on_screen(tab)), browser: "phone")
  expect answers(tab) == at_fly_camp and answers(other) == at_fly_camp
  expect other.value("Name of stretch 1") == "Fly camp"

  tab.click("Remove stretch 1")
  expect tab.is_visible("Removed Fly camp.")
  expect answers(tab) == ["The cards last the whole trip.", "3", "2", "1", "8"]
  tab.click("Undo")
  expect answers(tab) == at_fly_camp
}

test "the stretches are printed, under the rest of the plan" {
  tab = open_plan(varied_plan)
  tab.resize(760, 1000)
  tab.set_printing(true)
  expect tab.texts(css(".stretch-row b")) == ["Fly camp", "Lodge", "Rest", "Stretch 4"]
  expect tab.is_visible("Name of stretch 5") and tab.value("First day, stretch 5") == "11"
  [trip, stretches, backup, cameras] =
    tab.bounding_boxes(css(".plan > .panel")) else panic("There are four.")
  expect backup.x == trip.x and cameras.y == trip.y and stretches.y >= cameras.y + cameras.height
}

test "the crew's drives are saved, linked and printed with the plan" {
  tab = open_tab("/")
  expect tab.value("Drives you have") == ""
  tab.type("Drives you have", "8")
  tab.reload()
  other = open_tab(link_to(plan_on_screen(tab)), browser: "phone")
  expect other.value("Drives you have") == "8" and answers(other) == answers(tab)
  expect drives_row(tab) == ["8", "8", "2 short 10"] and drives_row(other) == drives_row(tab)
  tab.set_printing(true)
  expect tab.is_visible("Drives you have") and tab.value("Drives you have") == "8"
  expect drives_row(tab) == ["8", "8", "2 short 10"]
}

test "a saved plan that's damaged gives way to the example" {
  tab = open_tab("/")
  tab.store(:local, "plan", json.encode(round_plan).replace(`"days":6`, `"days":0`))
  tab.reload()
  expect tab.value("Days on the trip") == "21"
}

test "a saved plan that can't be read is reported, and a first visit isn't" {
  tab = open_tab("/")
  expect not tab.is_visible(unreadable_notice)
  tab.store(:local, "plan", "not a plan")
  tab.reload()
  expect tab.value("Days on the trip") == "21" and tab.is_visible(unreadable_notice)
}

test "however a damaged plan is met, the page says so until that's dismissed" {
  set_time_limit(5m)
  whole = json.encode(round_plan)
  damaged = each(
    "",
    whole[..200],
    whole.replace(`"days":6`, `"days":0`),
    whole.replace(`"stet_version":2`, `"stet_version":3`),
  )
  tab = open_blank_tab()
  tab.store(:local, "plan", damaged)
  if each(true, false) {
    tab.visit("/")
  } else {
    tab.visit(link_to(round_plan))
    expect not tab.is_visible(unreadable_notice)
    tab.click("Back to mine")
  }

  expect plan_on_screen(tab) == okavango and tab.is_visible(unreadable_notice)
  expect tab.stored(:local, "plan") == damaged
  tab.type("Days on the trip", "9")
  wait(1h)
  expect tab.is_visible(unreadable_notice)
  tab.click("Dismiss")
  expect not tab.is_visible(unreadable_notice)
}

test "a plan that takes a damaged one's place isn't called the example" {
  tab = open_text("not a plan", false)
  if each(true, false) {
    tab.store(:local, "plan", json.encode(round_plan))
  } else {
    tab.visit(link_to(round_plan))
    tab.click("Save it in place of mine")
    expect tab.is_visible("Saved in place of your plan, which couldn't be read.")
  }

  expect tab.value("Days on the trip") == "6" and not tab.is_visible(unreadable_notice)
}

test "a plan that's open outlasts another tab's damage, and isn't called the example" {
  tab = open_plan(round_plan)
  tab.store(:local, "plan", "not a plan")
  expect plan_on_screen(tab) == round_plan and not tab.is_visible(unreadable_notice)
  tab.visit(link_to(Plan { ..round_plan, days: 3 }))
  tab.click("Back to mine")
  expect plan_on_screen(tab) == round_plan and not tab.is_visible(unreadable_notice)
}
