import test_tabs { css }
import ../helpers { drawn_at, open_paused, skip_quarters }

with test_tabs

test "the time that a machine stood drained stays drawn after its return" {
  tab = open_paused()
  tab.click("Drain B8")
  skip_quarters(tab, 4)
  expect drawn_at(tab, ".was-out") == "rows 15 to 15, minutes -60 to 0"
  tab.click("Drain B8")
  expect drawn_at(tab, ".was-out") == "rows 15 to 15, minutes -60 to 0"
  expect tab.texts(css(".was-out, .out")) == ["Drained"]
  skip_quarters(tab, 2)
  expect drawn_at(tab, ".was-out") == "rows 15 to 15, minutes -90 to -30"
}

test "a machine that had a job all the time that it was drained isn't drawn as drained" {
  tab = open_paused()
  tab.click("Drain A1")
  skip_quarters(tab, 4)
  tab.click("Drain A1")
  expect tab.count(css(".was-out, .out")) == 0
}

test "a drained machine's maintenance isn't drawn as drained" {
  tab = open_paused()
  tab.click("Drain B8")
  skip_quarters(tab, 14)
  expect drawn_at(tab, ".was-out") == "rows 15 to 15, minutes -210 to -30"
}
