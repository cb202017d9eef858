import json
import test_tabs { BrowserTab, css, open_blank_tab, open_tab, wait }
import ./browsing {
  counts_to_pack, drives_row, enter, enter_by_keys, headline_of, open_big_day, open_plan,
  show_big_day,
}
import ./plan { Camera, Stretch }
import ./samples { drone, resting, round_plan, steady_crew, varied_plan, with_camp, with_stretches }

with test_tabs

// The example's cameras take 9,720, 2,340 and 1,180 seconds, and the generator gives 11,700. The
// long lens can start a day with 13,240 + 3,520 + 504 + 4,608 seconds to do, which 15 nights
// exceed.
test "a first visit shows the example, whose cards run out" {
  tab = open_tab("/")
  expect headline_of(tab) == "The cards run out on day 16."
  expect tab.texts(css(".budget .amount")) == ["3 h 41 min", "3 h 15 min"]
}

fn link_to(plan: Plan) -> Text { "/#plan={json.encode(plan).percent_encode()}" }

test "the plan is still there after a reload" {
  tab = open_tab("/")
  expect tab.is_visible("An example. Put in your own figures.")
  tab.type("Days on the trip", "30")
  show_big_day(tab)
  tab.reload()
  expect tab.value("Days on the trip") == "30" and tab.count(css(".big-day")) == 1
  expect not tab.is_visible("An example. Put in your own figures.")
}

test "two tabs keep each other's edits" {
  (first, second) = (open_tab("/"), open_tab("/"))
  first.type("Days on the trip", "30")
  second.type("Copies required", "3")
  expect (first.value("Days on the trip"), first.value("Copies required")) == ("30", "3")
  expect (second.value("Days on the trip"), second.value("Copies required")) == ("30", "3")
}

test "starting over can be undone, even if it's pressed twice" {
  tab = open_plan(round_plan)
  tab.click("Start over")
  tab.click("Start over")
  expect tab.value("Days on the trip") == "21"
  tab.click("Undo")
  tab.reload()
  expect tab.value("Days on the trip") == "6"
}

test "starting over can still be undone after a look at the page" {
  tab = open_plan(round_plan)
  tab.click("Start over")
  wait(1m)
  tab.click("Undo")
  expect tab.value("Name of camera A") == "Hide"
}

test "two cameras that are removed can both be brought back" {
  tab = open_plan(Plan { ..round_plan, cameras: examples.okavango.cameras })
  tab.click("Remove camera A")
  tab.click("Remove camera A")
  tab.click("Undo")
  expect tab.is_visible("Removed Long lens.")
  tab.click("Undo")
  expect tab.count(css(".camera")) == 3 and not tab.is_visible("Undo")
}

// The buttons that change the plan in a way that the person didn't type.
type Press = remove_camera | start_over | take_a_fix

// Does nothing if the page has no such button to press.
fn press(tab: BrowserTab, button: Press) {
  fix = css(".remedies button:last-child")
  match button {
    :remove_camera => if tab.is_enabled("Remove camera A") { tab.click("Remove camera A") }
    :start_over => tab.click("Start over")
    :take_a_fix => if tab.count(fix) == 1 { tab.click(fix) }
  }
}

test "Undo goes back through every plan that a button replaced, however long it waits" {
  set_time_limit(5m)
  presses = [each(Press.all), each(Press.all), each(Press.all)]
  tab = open_plan(round_plan)
  var replaced = List<Text?>()
  for button in presses {
    before = tab.stored(:local, "plan")
    press(tab, button)
    wait(1h)
    if tab.stored(:local, "plan") != before { replaced.push(before) }
  }

  for before in reverse replaced {
    tab.click("Undo")
    expect tab.stored(:local, "plan") == before
    wait(1h)
  }

  expect tab.value("Name of camera A") == "Hide" and not tab.is_visible("Undo")
}

test "a saved plan that's damaged gives way to the example" {
  tab = open_tab("/")
  tab.store(:local, "plan", json.encode(round_plan).replace(`"days":6`, `"days":0`))
  tab.reload()
  expect tab.value("Days on the trip") == "21"
}

const unreadable_notice = "Your saved plan couldn't be read, so this is the example."

test "a saved plan that can't be read is reported, and a first visit isn't" {
  tab = open_tab("/")
  expect not tab.is_visible(unreadable_notice)
  tab.store(:local, "plan", "not a plan")
  tab.reload()
  expect tab.value("Days on the trip") == "21" and tab.is_visible(unreadable_notice)
}

test "however a damaged plan is met, the page says so until that's dismissed" {
  set_time_limit(5m)
  whole = json.encode(round_plan)
  damaged = each(
    "",
    whole[..200],
    whole.replace(`"days":6`, `"days":0`),
    whole.replace(`"stet_version":2`, `"stet_version":3`),
  )
  tab = open_blank_tab()
  tab.store(:local, "plan", damaged)
  if each(true, false) {
    tab.visit("/")
  } else {
    tab.visit(link_to(round_plan))
    expect not tab.is_visible(unreadable_notice)
    tab.click("Back to mine")
  }

  expect plan_on_screen(tab) == examples.okavango and tab.is_visible(unreadable_notice)
  expect tab.stored(:local, "plan") == damaged
  tab.type("Days on the trip", "9")
  wait(1h)
  expect tab.is_visible(unreadable_notice)
  tab.click("Dismiss")
  expect not tab.is_visible(unreadable_notice)
}

test "a plan that takes a damaged one's place isn't called the example" {
  tab = open_text("not a plan", false)
  if each(true, false) {
    tab.store(:local, "plan", json.encode(round_plan))
  } else {
    tab.visit(link_to(round_plan))
    tab.click("Save it in place of mine")
    expect tab.is_visible("Saved in place of your plan, which couldn't be read.")
  }

  expect tab.value("Days on the trip") == "6" and not tab.is_visible(unreadable_notice)
}

test "a plan that's open outlasts another tab's damage, and isn't called the example" {
  tab = open_plan(round_plan)
  tab.store(:local, "plan", "not a plan")
  expect plan_on_screen(tab) == round_plan and not tab.is_visible(unreadable_notice)
  tab.visit(link_to(Plan { ..round_plan, days: 3 }))
  tab.click("Back to mine")
  expect plan_on_screen(tab) == round_plan and not tab.is_visible(unreadable_notice)
}

test "the hours in camp are saved, linked and printed with the plan" {
  tab = open_tab("/")
  expect tab.value("In camp each night") == "12.00"
  tab.type("In camp each night", "9.51")
  tab.reload()
  expect open_tab(link_to(plan_on_screen(tab)), browser: "phone").value("In camp each night")
    == "9.51"
  tab.set_printing(true)
  expect tab.is_visible("In camp each night") and tab.value("In camp each night") == "9.51"
}

fn answers(tab: BrowserTab) -> List<Text> {
  tab.texts(css(".verdict h2, .remedies button, .packing tbody td:nth-child(3) b"))
}

test "a fly camp is kept through a reload and a link, and its removal can be undone" {
  tab = open_plan(steady_crew)
  tab.click("Add a stretch")
  tab.type("Name of stretch 1", "Fly camp")
  tab.type("First day, stretch 1", "8")
  tab.type("Last day, stretch 1", "10")
  tab.click("Its own generator hours, stretch 1")
  tab.type("Generator each night, stretch 1", "0")
  at_fly_camp: List<Text> = [
    "The cards run out on day 10.",
    "Pack 4 more cards",
    "12",
    "8",
    "4",
    "8",
  ]
  expect answers(tab) == at_fly_camp
  tab.reload()
  other = open_tab(link_to(plan_on_screen(tab)), browser: "phone")
  expect answers(tab) == at_fly_camp and answers(other) == at_fly_camp
  expect other.value("Name of stretch 1") == "Fly camp"

  tab.click("Remove stretch 1")
  expect tab.is_visible("Removed Fly camp.")
  expect answers(tab) == ["The cards last the whole trip.", "3", "2", "1", "8"]
  tab.click("Undo")
  expect answers(tab) == at_fly_camp
}

test "the stretches are printed, under the rest of the plan" {
  tab = open_plan(varied_plan)
  tab.resize(760, 1000)
  tab.set_printing(true)
  expect tab.texts(css(".stretch-row b")) == ["Fly camp", "Lodge", "Rest", "Stretch 4"]
  expect tab.is_visible("Name of stretch 5") and tab.value("First day, stretch 5") == "11"
  [trip, stretches, backup, cameras] =
    tab.bounding_boxes(css(".plan > .panel")) else panic("There are four.")
  expect backup.x == trip.x and cameras.y == trip.y and stretches.y >= cameras.y + cameras.height
}

test "a plan from before the stretches opens with none" {
  text = old_example.replace(
    `"generator_hours":3.25`,
    `"stet_version":2,"generator_hours":3.75,"hours_in_camp":12.00`,
  )
  tab = open_text(text, each(true, false))
  expect plan_on_screen(tab) == steady_crew and tab.count(css(".stretch")) == 0
}

test "a plan from before the drives were entered opens with them empty" {
  text = old_example
    .replace(`"generator_hours"`, `"stet_version":2,"hours_in_camp":12.00,"generator_hours"`)
    .replace(`"slow_times":4}`, `"slow_times":4},"stretches":[]`)
    .replace(`"days":21`, `"days":20`)
  tab = open_text(text, each(true, false))
  expect tab.value("Drives you have") == ""
  expect plan_on_screen(tab) == Plan { ..examples.okavango, days: 20, drives: none }
}

test "the crew's drives are saved, linked and printed with the plan" {
  tab = open_tab("/")
  expect tab.value("Drives you have") == ""
  tab.type("Drives you have", "8")
  tab.reload()
  other = open_tab(link_to(plan_on_screen(tab)), browser: "phone")
  expect other.value("Drives you have") == "8" and answers(other) == answers(tab)
  expect drives_row(tab) == ["8", "8", "2 short 10"] and drives_row(other) == drives_row(tab)
  tab.set_printing(true)
  expect tab.is_visible("Drives you have") and tab.value("Drives you have") == "8"
  expect drives_row(tab) == ["8", "8", "2 short 10"]
}

test "starting over empties the drives, and Undo brings them back" {
  tab = open_tab("/")
  tab.type("Drives you have", "10")
  tab.click("Start over")
  expect tab.value("Drives you have") == ""
  tab.click("Undo")
  expect tab.value("Drives you have") == "10" and plan_on_screen(tab).drives == 10
}

// The example, just as the page wrote it before plans had hours in camp.
const old_example = `{"days":21,"cameras":[{"id":1,"name":"Long lens","ordinary_rate":1600,`
  + `"ordinary_minutes":60,"slow_rate":3200,"slow_minutes":15,"card_size":512,"reader_speed":800,`
  + `"cards":8},{"id":2,"name":"Gimbal","ordinary_rate":400,"ordinary_minutes":45,"slow_rate":800,`
  + `"slow_minutes":10,"card_size":160,"reader_speed":250,"cards":8},{"id":3,"name":"Drone",`
  + `"ordinary_rate":200,"ordinary_minutes":30,"slow_rate":400,"slow_minutes":0,"card_size":128,`
  + `"reader_speed":90,"cards":4}],"camp":{"generator_hours":3.25,"copies":2,`
  + `"copies_at_once":false,"write_speed":400,"check_speed":500,"drive_size":8.00,`
  + `"drive_fill":90},"big_day":{"day":6,"ordinary_times":2,"slow_times":4}}`

fn open_text(text: Str, is_in_link: Bool) -> BrowserTab {
  tab = open_blank_tab()
  if not is_in_link { tab.store(:local, "plan", text) }
  tab.visit(if is_in_link { "/#plan={text.percent_encode()}" } else { "/" })
  tab
}

test "an old plan opens with 12 hours in camp, and the same answers" {
  tab = open_text(old_example.replace("Gimbal", "Old gimbal"), each(true, false))
  expect tab.value("Name of camera B") == "Old gimbal"
  expect tab.value("In camp each night") == "12.00"
  expect headline_of(tab) == "The cards run out on day 16."
  expect counts_to_pack(tab)[0] == "23 cards, 8 drives"
}

test "an old plan with more generator than that has as many hours in camp" {
  old_long_day = old_example
    .replace(`"ordinary_minutes":60`, `"ordinary_minutes":600`)
    .replace(`"reader_speed":800,"cards":8`, `"reader_speed":800,"cards":15`)
    .replace("3.25", "20.00")
  tab = open_text(old_long_day, each(true, false))
  expect tab.value("In camp each night") == "20.00"
  expect headline_of(tab) == "The cards last the whole trip."
  expect counts_to_pack(tab)[0] == "18 cards, 46 drives"
  expect tab.count(css(".warning")) == 1 and tab.count(css("[aria-label='camera A'] .warning")) == 1
}

test "a copied link opens the same plan on another device" {
  tab = open_plan(round_plan)
  tab.type("Name of camera A", "Kgosi's #2 & 100% ☀")
  tab.click("Copy link")
  link = tab.copied() else panic("A link was copied.")
  other = open_tab("/#{link.cut('#').1 else ""}", browser: "phone")
  expect other.value("Name of camera A") == "Kgosi's #2 & 100% ☀"
  expect other.is_visible("The cards run out on day 4.")
}

test "a linked plan can be edited without touching one's own" {
  tab = open_plan(round_plan)
  tab.visit(link_to(Plan { ..round_plan, days: 50 }))
  tab.type("Copies required", "3")
  expect tab.value("Days on the trip") == "50"
  tab.click("Back to mine")
  expect (tab.value("Days on the trip"), tab.value("Copies required")) == ("6", "2")
  tab.reload()
  expect tab.value("Days on the trip") == "6"
}

test "edits to a linked plan are still there after a reload" {
  tab = open_tab(link_to(round_plan))
  tab.type("Copies required", "3")
  tab.reload()
  expect tab.value("Copies required") == "3" and tab.is_visible("Back to mine")
}

type Edit = field | slider | new_camera | button
type Exit = reload | back_to_mine | another_link | saved_and_undone

fn make(tab: BrowserTab, change: Edit) {
  match change {
    :field => tab.type("Name of camera A", "Kgosi's #2 & 100% ☀")
    :slider => {
      show_big_day(tab)
      tab.type("Extraordinary day: Slow motion", "9")
    }
    :new_camera => {
      tab.click("Add a camera")
      tab.click("Gimbal")
    }
    :button => press(tab, :take_a_fix)
  }
}

fn leave_and_return(tab: BrowserTab, exit: Exit) {
  match exit {
    :reload => return tab.reload()
    :back_to_mine => tab.click("Back to mine")
    :another_link => tab.visit(link_to(Plan { ..round_plan, days: 2 }))
    :saved_and_undone => {
      tab.click("Save it in place of mine")
      tab.click("Undo")
    }
  }

  tab.back()
}

fn plan_on_screen(tab: BrowserTab) -> Plan {
  tab.click("Copy link")
  text = tab.copied()?.cut('=').1?.percent_decode() else panic("A link was copied.")
  json.decode<Plan>(text)
}

test "however a linked plan is edited and then left, Back returns to the edits" {
  set_time_limit(5m)
  (change, exit) = (each(Edit.all), each(Exit.all))
  sent = Plan { ..round_plan, days: 5 }
  tab = open_plan(round_plan)
  tab.visit(link_to(sent))
  make(tab, change)
  edited = plan_on_screen(tab)
  leave_and_return(tab, exit)
  expect edited != sent and plan_on_screen(tab) == edited
  expect tab.stored(:local, "plan") == json.encode(round_plan)
}

test "a linked plan can be saved, and that can be undone" {
  tab = open_plan(round_plan)
  tab.visit(link_to(Plan { ..round_plan, days: 50 }))
  tab.click("Save it in place of mine")
  expect open_tab("/").value("Days on the trip") == "50" and not tab.is_visible("Back to mine")
  tab.click("Undo")
  expect open_tab("/").value("Days on the trip") == "6"
}

test "a linked plan's Undo can't replace one's own" {
  tab = open_plan(Plan { ..round_plan, cameras: [drone] })
  tab.visit(link_to(round_plan))
  tab.click("Remove camera A")
  tab.click("Back to mine")
  if tab.is_visible("Undo") { tab.click("Undo") }
  expect open_tab("/").count(css(".camera")) == 1
}

test "Undo stays with the plan that was changed, even if the other has the same figures" {
  set_time_limit(5m)
  (button, is_in_link) = (each(Press.all), each(true, false))
  tab = open_plan(round_plan)
  if is_in_link { tab.visit(link_to(round_plan)) }
  press(tab, button)
  changed = plan_on_screen(tab)
  expect tab.is_visible("Undo")
  if is_in_link {
    tab.store(:local, "plan", json.encode(changed))
    tab.click("Back to mine")
  } else {
    tab.visit(link_to(changed))
  }

  expect tab.is_visible("Back to mine") != is_in_link
  expect plan_on_screen(tab) == changed and not tab.is_visible("Undo")
}

// Each key before the last makes a number that's accepted.
test "starting over can still be undone after entries that are refused" {
  tab = open_tab("/")
  tab.type("Days on the trip", "10")
  tab.click("Start over")
  entries = [("Days on the trip", "5 0 0", "21"), ("Drives you have", "1 0 0 0", "")]
  for (label, keys, kept) in entries[each(0, 1)..] {
    enter_by_keys(tab, label, keys)
    expect tab.value(label) == kept and tab.is_visible("Undo")
  }

  tab.click("Undo")
  expect tab.value("Days on the trip") == "10"
}

test "Undo can be pressed straight from a field whose entry is refused" {
  tab = open_plan(round_plan)
  tab.click("Start over")
  tab.type("Days on the trip", "500")
  tab.click("Undo")
  expect tab.value("Days on the trip") == "6" and plan_on_screen(tab) == round_plan
}

test "Undo outlasts an entry that's refused in another tab, but can't erase one that isn't" {
  (first, second) = (open_plan(round_plan), open_tab("/"))
  first.click("Start over")
  enter(second, "Days on the trip", "500")
  expect first.is_visible("Undo") and not second.is_visible("Undo")
  enter(second, "Days on the trip", "50")
  expect first.value("Days on the trip") == "50" and not first.is_visible("Undo")
}

test "a refusal keeps the drives that a fix or its Undo has left" {
  tab = open_tab("/")
  enter(tab, "Drives you have", "6")
  tab.click("Pack 2 more drives")
  tab.click("Run the generator for 3 h 45 min")
  enter(tab, "Drives you have", "1000")
  expect tab.texts(css(".refusal p"))[0].ends_with("Kept 8.")
  tab.click("Undo")
  expect (tab.value("Generator each night"), tab.value("Drives you have")) == ("3.25", "8")
  tab.click("Undo")
  expect tab.value("Drives you have") == "6"
  enter(tab, "Drives you have", "1000")
  expect tab.texts(css(".refusal p"))[0].ends_with("Kept 6.") and not tab.is_visible("Undo")
}

test "a switch ends Undo for good, even if it's switched back" {
  tab = open_tab("/")
  tab.click("Remove camera C")
  expect tab.is_visible("Undo")
  for _ in 0..2 {
    tab.click("Write and check all copies at once")
    expect not tab.is_visible("Undo")
  }
}

test "a reload keeps a removal, and ends its Undo" {
  tab = open_tab("/")
  tab.click("Remove camera C")
  tab.reload()
  expect tab.count(css(".camera")) == 2 and not tab.is_visible("Undo")
}

test "saving a linked plan can still be undone after going Back to the link" {
  tab = open_tab("/")
  tab.type("Days on the trip", "10")
  tab.visit(link_to(each(examples.okavango, steady_crew)))
  tab.click("Save it in place of mine")
  tab.back()
  expect tab.is_visible("Back to mine") and not tab.is_visible("Undo")
  if each(true, false) { tab.click("Back to mine") } else { tab.forward() }
  tab.click("Undo")
  tab.reload()
  expect plan_on_screen(tab) == Plan { ..examples.okavango, days: 10 }
}

type Step =
  | button(Press)
  | refused_entry(is_drives: Bool)
  | edit_and_change_back
  | open_link(is_like_mine: Bool)
  | leave_link(is_saved: Bool)
  | dismiss
  | undo

type Steps = List<Step> where it.size <= 8

// The plans that Undo should bring back, oldest first.
data Earlier { own: List<Plan> = [], linked: List<Plan>? = none }

fn Earlier.on_screen(self) -> edit List<Plan> {
  if edit @linked is some(plans) { plans } else { @own }
}

test "whatever is done, Undo is on offer for just the changes to the plan that's on screen" (
  steps: Steps,
) {
  set_time_limit(10m)
  tab = open_plan(Plan { ..round_plan, days: 2 })
  var earlier = Earlier {}, mine = plan_on_screen(tab)
  for number, step in [Step.button(:remove_camera)] + steps {
    before = plan_on_screen(tab)
    if earlier.linked is none { mine = before }
    match step {
      :button(button) => {
        press(tab, button)
        if plan_on_screen(tab) != before { earlier.on_screen().push(before) }
      }
      :refused_entry(is_drives) =>
        enter(tab, if is_drives { "Drives you have" } else { "Days on the trip" }, "5000")
      :edit_and_change_back => {
        for days in [before.days + 1, before.days] { enter(tab, "Days on the trip", "{days}") }
        earlier.on_screen().clear()
      }
      :open_link(is_like_mine) => {
        sent = if is_like_mine { mine } else { Plan { ..round_plan, days: number + 3 } }
        tab.visit(link_to(sent))
        if earlier.linked is none or sent != before { earlier.linked = [] }
      }
      :leave_link(is_saved) => if earlier.linked.take() is not none {
        tab.click(if is_saved { "Save it in place of mine" } else { "Back to mine" })
        if is_saved and before != mine { earlier.own.push(mine) }
      }
      :dismiss => if not earlier.on_screen().is_empty() {
        // Only Undo's toast has a second button.
        tab.click(css("[aria-label='Notifications'] button ~ button"))
        earlier.on_screen().clear()
      }
      :undo => if earlier.on_screen().pop() is some(plan) {
        tab.click("Undo")
        expect plan_on_screen(tab) == plan
      }
    }

    expect tab.is_visible("Undo") == not earlier.on_screen().is_empty()
  }

  if earlier.linked is not none { tab.click("Back to mine") }
  for plan in reverse earlier.own {
    tab.click("Undo")
    expect plan_on_screen(tab) == plan
  }

  expect not tab.is_visible("Undo")
}

test "a link that's cut short or has a camera twice is refused" {
  whole = link_to(round_plan)
  tab = open_tab(each(whole[..200], whole.replace("id%22%3A2", "id%22%3A1")))
  expect tab.is_visible("The plan in that link couldn't be read.")
  expect tab.value("Days on the trip") == "21"
}

// Six cameras like this one, on the longest trip.
fn largest_plan(camera: Camera) -> Plan {
  Plan { ..round_plan, days: 120, cameras: List.filled_by(6, id => Camera { ..camera, id }) }
}

test "the page fits a phone, even with six cameras, the longest trip and every stretch" {
  set_time_limit(120s)
  name = "W".repeat(40)
  stretches = List.filled_by(each(0, 30), i => Stretch {
    ..resting(4 * i + 1, 4 * i + 4),
    name,
    own_hours: 23.99,
  })

  tab = open_plan(with_stretches(largest_plan(Camera { ..drone, name }), stretches))
  tab.resize(360, 740)
  show_big_day(tab)
  tab.click("Day by day, in figures")
  expect not tab.overflows_horizontally(css("html"))
}

test "nothing that a person does at random breaks the page" {
  set_time_limit(5m)
  tab = open_plan(each(round_plan, varied_plan))
  tab.run_random_steps(200)
}

// Each camera films 2,160 TB a day, on cards of 1 GB, and none is ever cleared.
test "the most footage at the slowest speeds still gets an answer" {
  set_time_limit(120s)
  camera = Camera {
    ..drone,
    ordinary_rate: 100_000,
    ordinary_minutes: 1440,
    slow_rate: 100_000,
    slow_minutes: 1440,
    card_size: 1,
    reader_speed: 1,
    cards: 200,
  }

  heaviest = Plan { ..largest_plan(camera), drives: 999 }
  tab = open_plan(with_camp(heaviest, generator_hours: 0, copies: 4))
  expect headline_of(tab) == "The cards run out on day 1."
  expect counts_to_pack(tab)[0] == "1,555,200,000 cards, 6,220,800 drives"
  expect tab.is_visible(
    "The crew is 6,219,801 drives short of the 6,220,800 that an ordinary trip needs."
  )
}

test "a crew that films nothing, with no cards and no generator, needs nothing" {
  idle = Camera { ..drone, ordinary_minutes: 0, cards: 0 }
  tab = open_big_day(with_camp(Plan { ..round_plan, cameras: [idle] }, generator_hours: 0))
  tab.click("Step forward")
  expect counts_to_pack(tab) == ["0 cards, 0 drives", "0 cards, 0 drives"]
  expect tab.has_text(css(".reason"), "No camera films anything yet.")
}
