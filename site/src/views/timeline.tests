import test_tabs { css }
import ../helpers { drawn_at, open_paused, skip_quarters }

with test_tabs

test "each kind of block is drawn on its machines and over its time" {
  tab = open_paused()
  expect drawn_at(tab, ".finished[aria-label^='#101']") == "rows 0 to 7, minutes -240 to -140"
  expect drawn_at(tab, ".running[aria-label^='#104']") == "rows 0 to 7, minutes -140 to 280"
  expect drawn_at(tab, ".reserved") == "rows 0 to 13, minutes 280 to 480"
  expect drawn_at(tab, ".maintenance") == "rows 14 to 15, minutes 180 to 360"

  // Job 106 has had three of its six hours.
  expect tab.attribute(css("[aria-label^='#106'] .elapsed"), "style")?.contains("50") == true
}

test "a short job slips in ahead of the reservation, which stays where it was" {
  tab = open_paused()
  skip_quarters(tab, 1)
  expect drawn_at(tab, ".running[aria-label^='#114']") == "rows 11 to 11, minutes -5 to 115"
  expect tab.texts(css(".reserved small")) == ["Reserved for 13:40"]
  expect tab.count(css("[aria-label^='#114'] svg")) == 1
  expect tab.count(css("[aria-label^='#104'] svg")) == 0
}

test "zooming out shows the next day" {
  tab = open_paused()
  tab.click("48 h")
  expect tab.texts(css(".mark")) == ["Mon", "06:00", "12:00", "18:00", "Tue", "06:00", "12:00"]
}
