import test_tabs { css, wait }
import ./helpers {
  drain_a1_to_a3, drawn_at, open_paused, question, queue, reserved, skip_quarters, submit_job,
  withdraw,
}

with test_tabs

test "a drained machine finishes its job, and the reservation waits for another" {
  tab = open_paused()
  tab.click("Drain A1")
  expect tab.is_visible("A1 will take no more jobs. #107's reservation moves from 13:40 to 15:00.")
  expect drawn_at(tab, ".out") == "rows 0 to 0, minutes 280 to 480"
  expect tab.is_visible("#104 storm-ensemble, running on A1–A8")
  tab.click("Drain A1")
  expect tab.is_visible("A1 is back in service. #107's reservation moves from 15:00 to 13:40.")
  expect tab.count(css(".out")) == 0
}

test "a job that's too wide for what's left in service is told so" {
  tab = open_paused()
  drain_a1_to_a3(tab)
  tab.click("#107 galaxy-merger")
  expect tab.texts(css(".answer p, .outlook")) == [
    "Too many machines are drained.",
    "It needs 14 machines, and 13 are in service. It's passed over until enough return.",
    "It can't start while so many machines are drained.",
  ]
}

test "a job that drains made too wide takes the reservation back when the machines return" {
  tab = open_paused()
  drain_a1_to_a3(tab)
  expect queue(tab).starts_with("#111") and reserved(tab).starts_with("Reserved for 12:00")
  tab.click("Drain A3")
  expect tab.is_visible(
    "A3 is back in service. #111 loses its reservation for 12:00. #107 gets the reservation, for 15:00."
  )
  for name in ["A2", "A1"] { tab.click("Drain {name}") }
  expect queue(tab) == "#107 #111 #110 #113 #112" and reserved(tab) == "Reserved for 13:40"
}

test "a boosted job keeps the reservation from one that had it earlier, until the boost is removed" {
  tab = open_paused()
  drain_a1_to_a3(tab)
  tab.click("#111 cortex-model")
  tab.click("Boost")
  tab.click("Drain A3")
  expect queue(tab).starts_with("#111 #107") and reserved(tab).contains("Reserved for 12:00")
  tab.click("Remove boost")
  expect queue(tab).starts_with("#107 #111") and reserved(tab) == "Reserved for 15:00"
}

test "a boost takes the reservation, and removing it gives that back" {
  tab = open_paused()
  tab.click("#113 crack-growth")
  tab.click("Boost")
  tab.click("Boost it")
  expect tab.texts(css(".queue .row-link"))[..2] == ["#113 crack-growth", "#107 galaxy-merger"]
  expect tab.has_text(css(".toast"), "#107 loses its reservation for 13:40.")
  expect tab.texts(css(".queue .badge.primary")) == ["Boosted"]
  tab.click("Remove boost")
  expect tab.texts(css(".queue .row-link"))[0] == "#107 galaxy-merger"
}

// By 11:00 the gap job has taken Astronomy's usage past that of Neuroscience, whose job is #111.
test "removing a boost gives the reservation back, though usage has shifted since it was made" {
  tab = open_paused()
  submit_job(tab, width: 3, requested: 240, needed: 240)
  skip_quarters(tab, 8)
  tab.click("#113 crack-growth")
  tab.click("Boost")
  tab.click("Remove boost")
  expect tab.texts(css(".queue .row-link"))[..2] == ["#107 galaxy-merger", "#111 cortex-model"]
}

test "a boosted job that fits starts at once, and the administrator is told the cost" {
  tab = open_paused()
  tab.click("Boost")
  expect question(tab) is none
  expect tab.is_visible(
    "#110 is boosted. #110 starts now. #107's reservation moves from 13:40 to 15:00."
  )
  expect tab.texts(css(".headline")) == ["The administrator boosted it to the top."]
}

test "the administrator is told when a machine's return gives a job the reservation" {
  tab = open_paused()
  withdraw(tab, [110, 111, 112, 113])
  drain_a1_to_a3(tab)
  tab.click("Drain A3")
  expect tab.is_visible("A3 is back in service. #107 gets the reservation, for 15:00.")
}

test "withdrawing every job leaves an empty queue" {
  tab = open_paused()
  withdraw(tab, [110, 111, 112, 113, 107])
  expect tab.is_visible("Nobody is waiting.") and tab.is_visible("Waiting (0)")
  expect tab.is_visible("Select a job in the queue or on the schedule to find out.")
  expect tab.count(css(".reserved")) == 0
}

test "a message has only its ×, gets its full time, and never uncovers the one before" {
  tab = open_paused()
  tab.click("Drain B8")
  wait(5s)
  tab.click("Drain B8")
  wait(6s)
  expect tab.texts(css(".toast > *"))
    == ["B8 is back in service. #107 keeps its reservation for 13:40.", "×"]
  if each(true, false) { tab.click("Dismiss") } else { wait(2s) }
  expect tab.count(css(".toast")) == 0
}
