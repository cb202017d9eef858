// Plans that are sent as links.
import json
import test_tabs { BrowserTab, css, open_tab }
import ./browsing { link_to, open_plan, plan_on_screen, show_big_day }
import ./plan { Plan }
import ./samples { round_plan }

with test_tabs

type Edit = field | slider | new_camera | button
type Exit = reload | back_to_mine | another_link | saved_and_undone

fn make(tab: BrowserTab, change: Edit) {
  match change {
    :field => tab.type("Name of camera A", "Kgosi's #2 & 100% ☀")
    :slider => {
      show_big_day(tab)
      tab.type("Extraordinary day: Slow motion", "9")
    }
    :new_camera => {
      tab.click("Add a camera")
      tab.click("Gimbal")
    }
    :button => tab.click(css(".remedies button:last-child"))
  }
}

fn leave_and_return(tab: BrowserTab, exit: Exit) {
  match exit {
    :reload => return tab.reload()
    :back_to_mine => tab.click("Back to mine")
    :another_link => tab.visit(link_to(Plan { ..round_plan, days: 2 }))
    :saved_and_undone => {
      tab.click("Save it in place of mine")
      tab.click("Undo")
    }
  }

  tab.back()
}

test "a copied link opens the same plan on another device" {
  tab = open_plan(round_plan)
  tab.type("Name of camera A", "Kgosi's #2 & 100% ☀")
  tab.click("Copy link")
  link = tab.copied() else panic("A link was copied.")
  other = open_tab("/#{link.cut('#').1 else ""}", browser: "phone")
  expect other.value("Name of camera A") == "Kgosi's #2 & 100% ☀"
  expect other.is_visible("The cards run out on day 4.")
}

test "a link that's cut short or has a camera twice is refused" {
  whole = link_to(round_plan)
  tab = open_tab(each(whole[..200], whole.replace("id%22%3A2", "id%22%3A1")))
  expect tab.is_visible("The plan in that link couldn't be read.")
  expect tab.value("Days on the trip") == "21"
}

test "a linked plan can be edited without touching one's own" {
  tab = open_plan(round_plan)
  tab.visit(link_to(Plan { ..round_plan, days: 50 }))
  tab.type("Copies required", "3")
  expect tab.value("Days on the trip") == "50"
  tab.click("Back to mine")
  expect (tab.value("Days on the trip"), tab.value("Copies required")) == ("6", "2")
  tab.reload()
  expect tab.value("Days on the trip") == "6"
}

test "edits to a linked plan are still there after a reload" {
  tab = open_tab(link_to(round_plan))
  tab.type("Copies required", "3")
  tab.reload()
  expect tab.value("Copies required") == "3" and tab.is_visible("Back to mine")
}

test "however a linked plan is edited and then left, Back returns to the edits" {
  set_time_limit(5m)
  (change, exit) = (each(Edit.all), each(Exit.all))
  sent = Plan { ..round_plan, days: 5 }
  tab = open_plan(round_plan)
  tab.visit(link_to(sent))
  make(tab, change)
  edited = plan_on_screen(tab)
  leave_and_return(tab, exit)
  expect edited != sent and plan_on_screen(tab) == edited
  expect tab.stored(:local, "plan") == json.encode(round_plan)
}
