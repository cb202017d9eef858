// Plans that earlier releases saved or linked.
import test_tabs { css }
import ./browsing { counts_to_pack, headline_of, open_text, plan_on_screen }
import ./examples { okavango }
import ./plan { Plan }
import ./samples { steady_crew }

with test_tabs

// The example, just as the page wrote it before plans had hours in camp.
const old_example = `{"days":21,"cameras":[{"id":1,"name":"Long lens","ordinary_rate":1600,`
  + `"ordinary_minutes":60,"slow_rate":3200,"slow_minutes":15,"card_size":512,"reader_speed":800,`
  + `"cards":8},{"id":2,"name":"Gimbal","ordinary_rate":400,"ordinary_minutes":45,"slow_rate":800,`
  + `"slow_minutes":10,"card_size":160,"reader_speed":250,"cards":8},{"id":3,"name":"Drone",`
  + `"ordinary_rate":200,"ordinary_minutes":30,"slow_rate":400,"slow_minutes":0,"card_size":128,`
  + `"reader_speed":90,"cards":4}],"camp":{"generator_hours":3.25,"copies":2,`
  + `"copies_at_once":false,"write_speed":400,"check_speed":500,"drive_size":8.00,`
  + `"drive_fill":90},"big_day":{"day":6,"ordinary_times":2,"slow_times":4}}`

test "an old plan opens with 12 hours in camp, and the same answers" {
  tab = open_text(old_example.replace("Gimbal", "Old gimbal"), each(true, false))
  expect tab.value("Name of camera B") == "Old gimbal"
  expect tab.value("In camp each night") == "12.00"
  expect headline_of(tab) == "The cards run out on day 16."
  expect counts_to_pack(tab)[0] == "23 cards, 8 drives"
}

test "an old plan with more generator than that has as many hours in camp" {
  old_long_day = old_example
    .replace(`"ordinary_minutes":60`, `"ordinary_minutes":600`)
    .replace(`"reader_speed":800,"cards":8`, `"reader_speed":800,"cards":15`)
    .replace("3.25", "20.00")
  tab = open_text(old_long_day, each(true, false))
  expect tab.value("In camp each night") == "20.00"
  expect headline_of(tab) == "The cards last the whole trip."
  expect counts_to_pack(tab)[0] == "18 cards, 46 drives"
  expect tab.count(css(".warning")) == 1 and tab.count(css("[aria-label='camera A'] .warning")) == 1
}

test "a plan from before the stretches opens with none" {
  text = old_example.replace(
    `"generator_hours":3.25`,
    `"stet_version":2,"generator_hours":3.75,"hours_in_camp":12.00`,
  )
  tab = open_text(text, each(true, false))
  expect plan_on_screen(tab) == steady_crew and tab.count(css(".stretch")) == 0
}

test "a plan from before the drives were entered opens with them empty" {
  text = old_example
    .replace(`"generator_hours"`, `"stet_version":2,"hours_in_camp":12.00,"generator_hours"`)
    .replace(`"slow_times":4}`, `"slow_times":4},"stretches":[]`)
    .replace(`"days":21`, `"days":20`)
  tab = open_text(text, each(true, false))
  expect tab.value("Drives you have") == ""
  expect plan_on_screen(tab) == Plan { ..okavango, days: 20, drives: none }
}
