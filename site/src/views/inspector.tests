import test_tabs { css }
import ../helpers {
  drain_a1_to_a3, open_paused, question, queue, reserved, skip_quarters, starts, submit_job,
  withdraw,
}

with test_tabs

test "a boost's preview says when the job would start, and which jobs it would delay" {
  tab = open_paused()
  expect tab.texts(css(".preview"))
    == ["A boost would start it now, and delay #107, #111, #113 and #112."]
  tab.click("#107 galaxy-merger")
  expect tab.texts(css(".preview")) == ["A boost would start it at 13:40, and delay no job."]
  tab.click("#112 sea-ice")
  expect tab.texts(css(".preview"))
    == ["A boost would start it at 12:15, and delay #107, #111 and #113."]

  tab.click("Boost")
  expect tab.texts(css(".headline, .preview"))
    == ["It's the top job, with room reserved for 12:15."]
  expect starts(tab, "Forecast")
    == ["#112 12:15", "#107 16:15", "#111 21:15", "#110 13:40", "#113 21:15"]
}

test "a job that's too wide has no preview" {
  tab = open_paused()
  drain_a1_to_a3(tab)
  tab.click("#107 galaxy-merger")
  expect tab.is_visible("Boost") and tab.count(css(".preview")) == 0
}

test "a boost takes the reservation, and removing it gives that back" {
  tab = open_paused()
  tab.click("#113 crack-growth")
  tab.click("Boost")
  tab.click("Boost it")
  expect tab.texts(css(".queue .row-link"))[..2] == ["#113 crack-growth", "#107 galaxy-merger"]
  expect tab.has_text(css(".toast"), "#107 loses its reservation for 13:40.")
  expect tab.texts(css(".queue .badge.primary")) == ["Boosted"]
  tab.click("Remove boost")
  expect tab.texts(css(".queue .row-link"))[0] == "#107 galaxy-merger"
}

// By 11:00 the gap job has taken Astronomy's usage past that of Neuroscience, whose job is #111.
test "removing a boost gives the reservation back, though usage has shifted since it was made" {
  tab = open_paused()
  submit_job(tab, width: 3, requested: 240, needed: 240)
  skip_quarters(tab, 8)
  tab.click("#113 crack-growth")
  tab.click("Boost")
  tab.click("Remove boost")
  expect tab.texts(css(".queue .row-link"))[..2] == ["#107 galaxy-merger", "#111 cortex-model"]
}

test "a boosted job that fits starts at once, and the administrator is told the cost" {
  tab = open_paused()
  tab.click("Boost")
  expect question(tab) is none
  expect tab.is_visible(
    "#110 is boosted. #110 starts now. #107's reservation moves from 13:40 to 15:00."
  )
  expect tab.texts(css(".headline")) == ["The administrator boosted it to the top."]
}

test "a boosted job keeps the reservation from one that had it earlier, until the boost is removed" {
  tab = open_paused()
  drain_a1_to_a3(tab)
  tab.click("#111 cortex-model")
  tab.click("Boost")
  tab.click("Drain A3")
  expect queue(tab).starts_with("#111 #107") and reserved(tab).contains("Reserved for 12:00")
  tab.click("Remove boost")
  expect queue(tab).starts_with("#107 #111") and reserved(tab) == "Reserved for 15:00"
}

test "withdrawing every job leaves an empty queue" {
  tab = open_paused()
  withdraw(tab, [110, 111, 112, 113, 107])
  expect tab.is_visible("Nobody is waiting.") and tab.is_visible("Waiting (0)")
  expect tab.is_visible("Select a job in the queue or on the schedule to find out.")
  expect tab.count(css(".reserved")) == 0
}
