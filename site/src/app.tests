import test_tabs { css, open_tab }

with test_tabs

// The example's cameras take 9,720, 2,340 and 1,180 seconds, and the generator gives 11,700. The
// long lens can start a day with 13,240 + 3,520 + 504 + 4,608 seconds to do, which 15 nights
// exceed.
test "a first visit shows the example, whose cards run out" {
  tab = open_tab("/")
  expect tab.texts(css(".verdict h2")) == ["The cards run out on day 16."]
  expect tab.texts(css(".budget .amount")) == ["3 h 41 min", "3 h 15 min"]
}
