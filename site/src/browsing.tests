// Opens the page on a plan of a test's choosing.
import json
import test_tabs { BrowserTab, open_tab }
import ./plan { Plan }

pub fn open_plan(plan: Plan) -> BrowserTab {
  tab = open_tab("/")
  tab.store(:local, "plan", json.encode(plan))
  tab.reload()
  tab
}
