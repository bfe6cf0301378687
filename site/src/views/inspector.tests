import test_tabs { css }
import ../helpers {
  Asked, drain_a1_to_a3, open_paused, question, queue, reserved, starts, submit_job,
}

with test_tabs

test "a boost's preview says when the job would start, and which jobs it would delay" {
  tab = open_paused()
  expect tab.texts(css(".preview"))
    == ["A boost would start it now, and delay #107, #111, #113 and #112."]
  tab.click("#107 galaxy-merger")
  expect tab.texts(css(".preview")) == ["A boost would start it at 13:40, and delay no job."]
  tab.click("#112 sea-ice")
  expect tab.texts(css(".preview"))
    == ["A boost would start it at 12:15, and delay #107, #111 and #113."]

  tab.click("Boost")
  expect tab.texts(css(".headline, .preview"))
    == ["It's the top job, with room reserved for 12:15."]
  expect starts(tab, "Forecast")
    == ["#112 12:15", "#107 16:15", "#111 21:15", "#110 13:40", "#113 21:15"]
}

test "a job that's too wide has no preview" {
  tab = open_paused()
  drain_a1_to_a3(tab)
  tab.click("#107 galaxy-merger")
  expect tab.is_visible("Boost") and tab.count(css(".preview")) == 0
}

test "a boost that would start another job says so, and asks first" {
  tab = open_paused()
  tab.click("#113 crack-growth")
  expect tab.texts(css(".preview"))
    == ["A boost would start it at 13:40, and delay #107 and #112. #110 would start now."]
  tab.double_click("Boost")
  expect question(tab) == Asked {
    title: "Boost #113?",
    detail: "#110 starts now. #107 loses its reservation for 13:40. #113 gets the reservation, for 13:40.",
    yes: "Boost it",
  }

  tab.click("Cancel")
  expect queue(tab) == "#107 #111 #110 #113 #112" and reserved(tab) == "Reserved for 13:40"
  expect tab.count(css(".queue .badge.primary")) == 0
  tab.click("Boost")
  tab.click("Boost it")
  expect tab.is_visible("#110 call-variants, running on B4–B5")
  expect queue(tab) == "#113 #107 #111 #112" and reserved(tab) == "Boosted Reserved for 13:40"
}

test "removing a boost asks first if that would start a job" {
  tab = open_paused()
  tab.click("#112 sea-ice")
  tab.click("Boost")
  expect question(tab) is none and reserved(tab) == "Boosted Reserved for 12:15"
  submit_job(tab, name: "job", width: 3, requested: 240)
  expect queue(tab) == "#112 #107 #114 #111 #110 #113"
  tab.click("#112 sea-ice")
  tab.click("Remove boost")
  expect question(tab) == Asked {
    title: "Remove #112's boost?",
    detail: "#114 starts now. #112 loses its reservation for 12:15. #107 gets the reservation, for 13:40.",
    yes: "Remove it",
  }

  tab.click("Remove it")
  tab.click("#114 job, running on B4–B6")
  expect tab.has_text(css(".answer"), "It has until 13:00.")
}
