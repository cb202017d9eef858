// Opens the page on a plan of a test's choosing.
import json
import test_tabs { BrowserTab, css, open_tab }
import ./plan { Plan }

pub fn open_plan(plan: Plan) -> BrowserTab {
  tab = open_tab("/")
  tab.store(:local, "plan", json.encode(plan))
  tab.reload()
  tab
}

// What the packing list says of drives: how many the crew has, and then the two counts.
pub fn drives_row(tab: BrowserTab) -> List<Text> {
  tab.texts(css(".packing tbody tr:last-child td:not(:first-child)"))
}

// Reads one kind of bar from a row of the chart, as a percentage for each day.
pub fn bar_heights(tab: BrowserTab, row: Str, kind: Str, days: Int) -> List<F64> {
  var heights = List<F64>()
  for day in 1..=days {
    style = tab.attribute(css(".bars{row} [data-day='{day}'] .{kind}"), "style") else ""
    heights.push(
      style.replace("height: ", "").replace("%;", "").to_float() else panic("No height.")
    )
  }

  heights
}
