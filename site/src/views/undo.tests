import json
import test_tabs { BrowserTab, css, open_tab, wait }
import ../browsing { enter, enter_by_keys, link_to, open_plan, plan_on_screen }
import ../examples { okavango }
import ../samples { drone, round_plan, steady_crew }

with test_tabs

// The buttons that change the plan in a way that the person didn't type.
type Press = remove_camera | start_over | take_a_fix

// Does nothing if the page has no such button to press.
fn press(tab: BrowserTab, button: Press) {
  fix = css(".remedies button:last-child")
  match button {
    :remove_camera => if tab.is_enabled("Remove camera A") { tab.click("Remove camera A") }
    :start_over => tab.click("Start over")
    :take_a_fix => if tab.count(fix) == 1 { tab.click(fix) }
  }
}

type Step =
  | button(Press)
  | refused_entry(is_drives: Bool)
  | edit_and_change_back
  | open_link(is_like_mine: Bool)
  | leave_link(is_saved: Bool)
  | dismiss
  | undo

type Steps = List<Step> where it.size <= 8

// The plans that Undo should bring back, oldest first.
data Earlier { own: List<Plan> = [], linked: List<Plan>? = none }

fn Earlier.on_screen(self) -> edit List<Plan> {
  if edit @linked is some(plans) { plans } else { @own }
}

test "starting over can be undone, even if it's pressed twice" {
  tab = open_plan(round_plan)
  tab.click("Start over")
  tab.click("Start over")
  expect tab.value("Days on the trip") == "21"
  tab.click("Undo")
  tab.reload()
  expect tab.value("Days on the trip") == "6"
}

test "starting over can still be undone after a look at the page" {
  tab = open_plan(round_plan)
  tab.click("Start over")
  wait(1m)
  tab.click("Undo")
  expect tab.value("Name of camera A") == "Hide"
}

test "starting over empties the drives, and Undo brings them back" {
  tab = open_tab("/")
  tab.type("Drives you have", "10")
  tab.click("Start over")
  expect tab.value("Drives you have") == ""
  tab.click("Undo")
  expect tab.value("Drives you have") == "10" and plan_on_screen(tab).drives == 10
}

test "two cameras that are removed can both be brought back" {
  tab = open_plan(Plan { ..round_plan, cameras: okavango.cameras })
  tab.click("Remove camera A")
  tab.click("Remove camera A")
  tab.click("Undo")
  expect tab.is_visible("Removed Long lens.")
  tab.click("Undo")
  expect tab.count(css(".camera")) == 3 and not tab.is_visible("Undo")
}

test "Undo goes back through every plan that a button replaced, however long it waits" {
  set_time_limit(5m)
  presses = [each(Press.all), each(Press.all), each(Press.all)]
  tab = open_plan(round_plan)
  var replaced = List<Text?>()
  for button in presses {
    before = tab.stored(:local, "plan")
    press(tab, button)
    wait(1h)
    if tab.stored(:local, "plan") != before { replaced.push(before) }
  }

  for before in reverse replaced {
    tab.click("Undo")
    expect tab.stored(:local, "plan") == before
    wait(1h)
  }

  expect tab.value("Name of camera A") == "Hide" and not tab.is_visible("Undo")
}

test "Undo is withdrawn at the next edit, so that it can't erase it" {
  tab = open_tab("/")
  tab.click("Remove camera A")
  expect tab.is_visible("Undo")
  tab.type("Days on the trip", "30")
  expect not tab.is_visible("Undo")
}

test "a switch ends Undo for good, even if it's switched back" {
  tab = open_tab("/")
  tab.click("Remove camera C")
  expect tab.is_visible("Undo")
  for _ in 0..2 {
    tab.click("Write and check all copies at once")
    expect not tab.is_visible("Undo")
  }
}

test "a reload keeps a removal, and ends its Undo" {
  tab = open_tab("/")
  tab.click("Remove camera C")
  tab.reload()
  expect tab.count(css(".camera")) == 2 and not tab.is_visible("Undo")
}

// Each key before the last makes a number that's accepted.
test "starting over can still be undone after entries that are refused" {
  tab = open_tab("/")
  tab.type("Days on the trip", "10")
  tab.click("Start over")
  entries = [("Days on the trip", "5 0 0", "21"), ("Drives you have", "1 0 0 0", "")]
  for (label, keys, kept) in entries[each(0, 1)..] {
    enter_by_keys(tab, label, keys)
    expect tab.value(label) == kept and tab.is_visible("Undo")
  }

  tab.click("Undo")
  expect tab.value("Days on the trip") == "10"
}

test "Undo can be pressed straight from a field whose entry is refused" {
  tab = open_plan(round_plan)
  tab.click("Start over")
  tab.type("Days on the trip", "500")
  tab.click("Undo")
  expect tab.value("Days on the trip") == "6" and plan_on_screen(tab) == round_plan
}

test "Undo outlasts an entry that's refused in another tab, but can't erase one that isn't" {
  (first, second) = (open_plan(round_plan), open_tab("/"))
  first.click("Start over")
  enter(second, "Days on the trip", "500")
  expect first.is_visible("Undo") and not second.is_visible("Undo")
  enter(second, "Days on the trip", "50")
  expect first.value("Days on the trip") == "50" and not first.is_visible("Undo")
}

test "a refusal keeps the drives that a fix or its Undo has left" {
  tab = open_tab("/")
  enter(tab, "Drives you have", "6")
  tab.click("Pack 2 more drives")
  tab.click("Run the generator for 3 h 45 min")
  enter(tab, "Drives you have", "1000")
  expect tab.texts(css(".refusal p"))[0].ends_with("Kept 8.")
  tab.click("Undo")
  expect (tab.value("Generator each night"), tab.value("Drives you have")) == ("3.25", "8")
  tab.click("Undo")
  expect tab.value("Drives you have") == "6"
  enter(tab, "Drives you have", "1000")
  expect tab.texts(css(".refusal p"))[0].ends_with("Kept 6.") and not tab.is_visible("Undo")
}

test "a linked plan can be saved, and that can be undone" {
  tab = open_plan(round_plan)
  tab.visit(link_to(Plan { ..round_plan, days: 50 }))
  tab.click("Save it in place of mine")
  expect open_tab("/").value("Days on the trip") == "50" and not tab.is_visible("Back to mine")
  tab.click("Undo")
  expect open_tab("/").value("Days on the trip") == "6"
}

test "saving a linked plan can still be undone after going Back to the link" {
  tab = open_tab("/")
  tab.type("Days on the trip", "10")
  tab.visit(link_to(each(okavango, steady_crew)))
  tab.click("Save it in place of mine")
  tab.back()
  expect tab.is_visible("Back to mine") and not tab.is_visible("Undo")
  if each(true, false) { tab.click("Back to mine") } else { tab.forward() }
  tab.click("Undo")
  tab.reload()
  expect plan_on_screen(tab) == Plan { ..okavango, days: 10 }
}

test "a linked plan's Undo can't replace one's own" {
  tab = open_plan(Plan { ..round_plan, cameras: [drone] })
  tab.visit(link_to(round_plan))
  tab.click("Remove camera A")
  tab.click("Back to mine")
  if tab.is_visible("Undo") { tab.click("Undo") }
  expect open_tab("/").count(css(".camera")) == 1
}

test "Undo stays with the plan that was changed, even if the other has the same figures" {
  set_time_limit(5m)
  (button, is_in_link) = (each(Press.all), each(true, false))
  tab = open_plan(round_plan)
  if is_in_link { tab.visit(link_to(round_plan)) }
  press(tab, button)
  changed = plan_on_screen(tab)
  expect tab.is_visible("Undo")
  if is_in_link {
    tab.store(:local, "plan", json.encode(changed))
    tab.click("Back to mine")
  } else {
    tab.visit(link_to(changed))
  }

  expect tab.is_visible("Back to mine") != is_in_link
  expect plan_on_screen(tab) == changed and not tab.is_visible("Undo")
}

test "whatever is done, Undo is on offer for just the changes to the plan that's on screen" (
  steps: Steps,
) {
  set_time_limit(10m)
  tab = open_plan(Plan { ..round_plan, days: 2 })
  var earlier = Earlier {}, mine = plan_on_screen(tab)
  for number, step in [Step.button(:remove_camera)] + steps {
    before = plan_on_screen(tab)
    if earlier.linked is none { mine = before }
    match step {
      :button(button) => {
        press(tab, button)
        if plan_on_screen(tab) != before { earlier.on_screen().push(before) }
      }
      :refused_entry(is_drives) =>
        enter(tab, if is_drives { "Drives you have" } else { "Days on the trip" }, "5000")
      :edit_and_change_back => {
        for days in [before.days + 1, before.days] { enter(tab, "Days on the trip", "{days}") }
        earlier.on_screen().clear()
      }
      :open_link(is_like_mine) => {
        sent = if is_like_mine { mine } else { Plan { ..round_plan, days: number + 3 } }
        tab.visit(link_to(sent))
        if earlier.linked is none or sent != before { earlier.linked = [] }
      }
      :leave_link(is_saved) => if earlier.linked.take() is not none {
        tab.click(if is_saved { "Save it in place of mine" } else { "Back to mine" })
        if is_saved and before != mine { earlier.own.push(mine) }
      }
      :dismiss => if not earlier.on_screen().is_empty() {
        // Only Undo's toast has a second button.
        tab.click(css("[aria-label='Notifications'] button ~ button"))
        earlier.on_screen().clear()
      }
      :undo => if earlier.on_screen().pop() is some(plan) {
        tab.click("Undo")
        expect plan_on_screen(tab) == plan
      }
    }

    expect tab.is_visible("Undo") == not earlier.on_screen().is_empty()
  }

  if earlier.linked is not none { tab.click("Back to mine") }
  for plan in reverse earlier.own {
    tab.click("Undo")
    expect plan_on_screen(tab) == plan
  }

  expect not tab.is_visible("Undo")
}
