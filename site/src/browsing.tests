// The steps and readings that the page's tests share.
import json
import test_tabs { BrowserTab, css, open_blank_tab, open_tab }
import ./plan { Plan }

pub fn open_plan(plan: Plan) -> BrowserTab {
  tab = open_tab("/")
  tab.store(:local, "plan", json.encode(plan))
  tab.reload()
  tab
}

pub fn link_to(plan: Plan) -> Text { "/#plan={json.encode(plan).percent_encode()}" }

// Opens the page on any text at all, as the saved plan or as a linked one.
pub fn open_text(text: Str, is_in_link: Bool) -> BrowserTab {
  tab = open_blank_tab()
  if not is_in_link { tab.store(:local, "plan", text) }
  tab.visit(if is_in_link { "/#plan={text.percent_encode()}" } else { "/" })
  tab
}

pub fn show_big_day(tab: BrowserTab) { tab.click("With an extraordinary day") }

pub fn open_big_day(plan: Plan) -> BrowserTab {
  tab = open_plan(plan)
  show_big_day(tab)
  tab
}

// Types an entry, and leaves its field.
pub fn enter(tab: BrowserTab, label: Str, entry: Str) {
  tab.type(label, entry)
  tab.press("tab")
}

// The same a key at a time, as in "1 2 backspace".
pub fn enter_by_keys(tab: BrowserTab, label: Str, keys: Str) {
  tab.type(label, "")
  for key in keys.words() { tab.press(key) }
  tab.press("tab")
}

pub fn saved_plan(tab: BrowserTab) -> Plan {
  json.decode<Plan>(tab.stored(:local, "plan") else panic("It was saved."))
}

// Reads the whole plan, from a link to it.
pub fn plan_on_screen(tab: BrowserTab) -> Plan {
  tab.click("Copy link")
  text = tab.copied()?.cut('=').1?.percent_decode() else panic("A link was copied.")
  json.decode<Plan>(text)
}

pub fn headline_of(tab: BrowserTab) -> Text {
  [headline] = tab.texts(css(".verdict h2")) else panic("The verdict has one headline.")
  headline
}

pub fn tone_of(tab: BrowserTab, selector: Str = ".verdict") -> Text? {
  tab.attribute(css(selector), "data-tone")
}

// The verdict's buttons, after the words that lead in to them.
pub fn offers(tab: BrowserTab) -> List<Text> { tab.texts(css(".remedies > *")) }

pub fn fix_buttons(tab: BrowserTab) -> List<Text> { tab.texts(css(".remedies button")) }

// The totals for an ordinary trip, and for one with an extraordinary day.
pub fn counts_to_pack(tab: BrowserTab) -> List<Text> { tab.texts(css(".totals .count")) }

// What the packing list says of drives: how many the crew has, and then the two counts.
pub fn drives_row(tab: BrowserTab) -> List<Text> {
  tab.texts(css(".packing tbody tr:last-child td:not(:first-child)"))
}

// Reads one kind of bar from a row of the chart, as a percentage for each day.
pub fn bar_heights(tab: BrowserTab, row: Str, kind: Str, days: Int) -> List<F64> {
  var heights = List<F64>()
  for day in 1..=days {
    style = tab.attribute(css(".bars{row} [data-day='{day}'] .{kind}"), "style") else ""
    heights.push(
      style.replace("height: ", "").replace("%;", "").to_float() else panic("No height.")
    )
  }

  heights
}
