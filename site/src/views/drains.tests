import test_tabs { css }
import ../helpers {
  drain_a1_to_a3, drawn_at, open_paused, queue, reserved, skip_quarters, withdraw,
}

with test_tabs

test "a drained machine finishes its job, and the reservation waits for another" {
  tab = open_paused()
  tab.click("Drain A1")
  expect tab.is_visible("A1 will take no more jobs. #107's reservation moves from 13:40 to 15:00.")
  expect drawn_at(tab, ".out") == "rows 0 to 0, minutes 280 to 480"
  expect tab.is_visible("#104 storm-ensemble, running on A1–A8")
  tab.click("Drain A1")
  expect tab.is_visible("A1 is back in service. #107's reservation moves from 15:00 to 13:40.")
  expect tab.count(css(".out")) == 0
}

test "a job that's too wide for what's left in service is told so" {
  tab = open_paused()
  drain_a1_to_a3(tab)
  tab.click("#107 galaxy-merger")
  expect tab.texts(css(".answer p, .outlook")) == [
    "Too many machines are drained.",
    "It needs 14 machines, and 13 are in service. It's passed over until enough return.",
    "It can't start while so many machines are drained.",
  ]
}

test "a job that drains made too wide takes the reservation back when the machines return" {
  tab = open_paused()
  drain_a1_to_a3(tab)
  expect queue(tab).starts_with("#111") and reserved(tab).starts_with("Reserved for 12:00")
  tab.click("Drain A3")
  expect tab.is_visible(
    "A3 is back in service. #111 loses its reservation for 12:00. #107 gets the reservation, for 15:00."
  )
  for name in ["A2", "A1"] { tab.click("Drain {name}") }
  expect queue(tab) == "#107 #111 #110 #113 #112" and reserved(tab) == "Reserved for 13:40"
}

test "the administrator is told when a machine's return gives a job the reservation" {
  tab = open_paused()
  withdraw(tab, [110, 111, 112, 113])
  drain_a1_to_a3(tab)
  tab.click("Drain A3")
  expect tab.is_visible("A3 is back in service. #107 gets the reservation, for 15:00.")
}

test "the time that a machine stood drained stays drawn after its return" {
  tab = open_paused()
  tab.click("Drain B8")
  skip_quarters(tab, 4)
  expect drawn_at(tab, ".was-out") == "rows 15 to 15, minutes -60 to 0"
  tab.click("Drain B8")
  expect drawn_at(tab, ".was-out") == "rows 15 to 15, minutes -60 to 0"
  expect tab.texts(css(".was-out, .out")) == ["Drained"]
  skip_quarters(tab, 2)
  expect drawn_at(tab, ".was-out") == "rows 15 to 15, minutes -90 to -30"
}

test "a machine that had a job all the time that it was drained isn't drawn as drained" {
  tab = open_paused()
  tab.click("Drain A1")
  skip_quarters(tab, 4)
  tab.click("Drain A1")
  expect tab.count(css(".was-out, .out")) == 0
}

test "a drained machine's maintenance isn't drawn as drained" {
  tab = open_paused()
  tab.click("Drain B8")
  skip_quarters(tab, 14)
  expect drawn_at(tab, ".was-out") == "rows 15 to 15, minutes -210 to -30"
}
