import test_tabs { BrowserTab, css, wait }
import ../browsing { open_plan, show_big_day }
import ../model
import ../plan { Camera }
import ../samples { SmallPlan, drone, hide_camera, round_plan, varied_plan, with_camp }

with test_tabs

fn counts(tab: BrowserTab) -> Text { tab.texts(css(".states dd")).join(" ") }

fn cards(tab: BrowserTab, state: Str) -> Text {
  tab.texts(css(".chip[data-state={state}] .label")).join(" ")
}

test "a card goes from camera to backup to reuse, and the columns always add up" {
  tab = open_plan(round_plan)
  expect counts(tab) == "8 0 0 0 0" and tab.is_disabled("Step back")
  var seen = List<Text>()
  for _ in 0..7 {
    tab.click("Step forward")
    seen.push(counts(tab))
  }

  expect seen
    == ["4 4 0 0 0", "4 0 4 0 0", "4 0 3 1 0", "4 0 3 0 1", "4 0 3 1 0", "4 0 3 0 1", "5 0 2 1 0"]
  expect (cards(tab, "ready"), cards(tab, "copying")) == ("A1 A4 A5 B2 B3", "A2")
}

test "a card shows its column, and how many copies are made and checked" {
  tab = open_plan(round_plan)
  for _ in 0..6 { tab.click("Step forward") }
  chip = "A1: Checking. 120 GB from day 1, with 2 of 2 copied and 1 checked."
  expect tab.attribute(css(".chip[data-state=checking]"), "data-tip") == chip
  expect tab.attribute(css(".chip[data-state=checking]"), "style") == "--column: 4;"
  expect (tab.count(css(".chip .made")), tab.count(css(".chip .checked"))) == (2, 1)
}

test "a day that's picked on the chart shows its filming" {
  tab = open_plan(round_plan)
  tab.click(css(".picker [aria-label='Day 4']"))
  expect tab.value("Day to follow") == "4" and counts(tab) == "1 3 4 0 0"
  tab.click("Step back")
  tab.click("Step back")
  expect tab.texts(css(".follow .caption"))
    == ["The generator stops, with 4 cards held and 1 h 8 min still to do."]
  expect tab.attribute(css(".picker [aria-pressed=true]"), "aria-label") == "Day 3"
}

test "the night's strip places each pass in the generator's hour" {
  tab = open_plan(round_plan)
  second_check = css(".strip button:nth-child(4)")
  expect tab.attribute(second_check, "style") == "left: 41.67%; width: 8.33%;"
  tab.click(second_check)
  expect tab.is_visible("Checking copy 2 of card A1, filmed on day 1. After that it can be reused.")
}

test "play runs on through the days, stops at the end, and starts again" {
  tab = open_plan(Plan { ..round_plan, days: 2 })
  tab.click("Play")
  wait(1s)
  expect counts(tab) == "4 4 0 0 0"
  wait(60s)
  expect tab.value("Day to follow") == "2" and tab.is_disabled("Step forward")
  tab.click("Play")
  expect counts(tab) == "8 0 0 0 0"
  tab.click("Pause")
  wait(5s)
  expect counts(tab) == "8 0 0 0 0"
}

test "the plan can shrink under a replay that's playing" {
  tab = open_plan(round_plan)
  tab.type("Day to follow", "6")
  tab.click("Play")
  wait(6s)
  tab.type("Days on the trip", "1")
  tab.type("Generator each night", "0")
  wait(3s)
  expect tab.is_visible("There's no power, with 4 cards held and 1 h 23 min still to do.")
  expect tab.is_visible("Play")
}

test "the columns are headed in the order that the cards are placed in" {
  tab = open_plan(round_plan)
  expect tab.texts(css(".states dt")) == ["Ready", "In camera", "Waiting", "Copying", "Checking"]
}

test "each camera that has a card has a lane, under its own name" {
  cameras: List<Camera> = [Camera { ..hide_camera, cards: 0 }, Camera { ..drone, cards: 1 }]
  tab = open_plan(Plan { ..round_plan, cameras })
  expect tab.attribute(css(".lanes ul"), "aria-label") == "Cards for Drone"
  expect tab.attribute(css(".chip"), "aria-label") == "B1: Ready. Not used yet."
}

test "a card has a dot for each copy that's required, and none is filled early" {
  tab = open_plan(with_camp(round_plan, copies: 3))
  for _ in 0..4 { tab.click("Step forward") }
  chip = ".chip[data-state=checking]"
  expect tab.attribute(css(chip), "aria-label")
    == "A1: Checking. 120 GB from day 1, with 1 of 3 copied and 0 checked."
  expect [".pip", ".made", ".checked"].map(dot => tab.count(css("{chip} {dot}"))) == [3, 1, 0]
}

test "the board has the plain model's cards at the end of a day's filming" (
  small: SmallPlan,
  has_big_day: Bool,
) {
  set_time_limit(10m)
  plan = small.plan()
  day = model.play(plan, has_big_day)[plan.days - 1]
  tab = open_plan(plan)
  if has_big_day { show_big_day(tab) }
  tab.click(css(".picker [aria-label='Day {plan.days}']"))
  for index, camera in day.cameras {
    shown = ["ready", "in_camera", "waiting"].map(
      state => tab.count(css(".lanes .camera-{index} .chip[data-state={state}]"))
    )
    expect shown == [camera.spare, camera.filled, camera.held]
  }

  expect tab.count(css(".chip")) == plan.cameras.sum(camera => camera.cards)
}

test "the slider goes to a day's filming, and names the day" {
  tab = open_plan(round_plan)
  tab.type("Day to follow", "4")
  expect tab.texts(css(".follow .day b")) == ["Day 4"] and counts(tab) == "1 3 4 0 0"
}

// The night's last pass is the drone's second check, which takes the 90 seconds from minute 81.
test "the strip is as long as the generator's run, though the work ends sooner" {
  tab = open_plan(with_camp(round_plan, generator_hours: 2))
  last = css(".strip button:last-child")
  expect tab.texts(css(".night .ends span")) == ["Generator on", "Off after 2 h"]
  expect ["style", "data-state", "data-tip"].map(name => tab.attribute(last, name) else "")
    == ["left: 67.5%; width: 1.25%;", "checking", "Checking B1, 2 min"]
  expect (tab.count(css(".strip .camera-0")), tab.count(css(".strip .camera-1"))) == (12, 4)
  tab.click(last)
  expect tab.attribute(css(".strip [aria-pressed=true]"), "data-tip") == "Checking B1, 2 min"
}

test "the strip and the chart stop at the hours in camp, if the generator runs on" {
  tab = open_plan(with_camp(round_plan, generator_hours: 5, hours_in_camp: 2))
  expect tab.texts(css(".night .ends span")) == ["Generator on", "Cards go out after 2 h"]
  expect tab.attribute(css(".strip button:last-child"), "style") == "left: 67.5%; width: 1.25%;"
  expect tab.is_visible("Backlog when the time in camp ends")
}

test "a keyboard can find what's on a card, and how long its copy takes" {
  tab = open_plan(round_plan)
  for _ in 0..3 { tab.press_in("Step forward", "enter") }
  expect tab.is_visible("Copying A1, 10 min")
  tab.press_in("Every card, in words", "enter")
  expect tab.is_visible("A3: Waiting. 30 GB from day 1, with 0 of 2 copied and 0 checked.")
}

// A tooltip needs a mouse. The chart's are in the table of days, and the verdict's in the form.
test "whatever a tooltip says of the cards is also written out, in every scene" {
  set_time_limit(5m)
  cameras: List<Camera> = [Camera { ..hide_camera, cards: each(5, 25) }, drone]
  tab = open_plan(Plan { ..round_plan, days: 1, cameras })
  expect tab.count(css("[data-tip]"))
    == tab.count(css(".chip, .strip button, .picker button, .work"))
  tab.press_in("Every card, in words", "enter")
  while tab.is_enabled("Step forward") {
    tab.press_in("Step forward", "enter")
    var tips = List<Text?>()
    for index, camera in cameras {
      for nth in 1..=camera.cards {
        tips.push(tab.attribute(css(".lanes .camera-{index} .chip:nth-child({nth})"), "data-tip"))
      }
    }

    under_way = css(".strip [aria-pressed=true]")
    if tab.count(under_way) == 1 { tips.push(tab.attribute(under_way, "data-tip")) }
    screen = tab.screen()
    expect tips.all(tip => tip is some(text) and screen.contains(text))
  }
}

test "each day is told its stretches and its own night's hours" {
  tab = open_plan(varied_plan)
  var told = List<Text>()
  for day in [1, 2, 5, 6, 7] {
    tab.type("Day to follow", "{day}")
    told.push(tab.texts(css(".today, .night .ends span")).join(" | "))
  }

  expect told == [
    "A usual day and night. | Generator on | Off after 1 h",
    "Fly camp: no generator. | No generator tonight",
    "Lodge: 12 h of generator. | Generator on | Cards go out after 12 h",
    "Lodge and Rest: no filming, 20 h of generator. | Generator on | Off after 20 h",
    "Rest: no filming. | Generator on | Off after 1 h",
  ]
  expect counts(tab) == "8 0 0 0 0"
}

// Night 9 leaves 45 minutes of the 90, and the last pass is the drone's check of 90 seconds.
test "the strip is as long as a stretch's own hours" {
  tab = open_plan(varied_plan)
  tab.type("Day to follow", "10")
  expect tab.attribute(css(".strip button:last-child"), "style") == "left: 48.33%; width: 1.67%;"
}
