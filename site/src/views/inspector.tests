import test_tabs { css }
import ../helpers { drain_a1_to_a3, open_paused, starts }

with test_tabs

test "a boost's preview says when the job would start, and which jobs it would delay" {
  tab = open_paused()
  expect tab.texts(css(".preview"))
    == ["A boost would start it now, and delay #107, #111, #113 and #112."]
  tab.click("#107 galaxy-merger")
  expect tab.texts(css(".preview")) == ["A boost would start it at 13:40, and delay no job."]
  tab.click("#112 sea-ice")
  expect tab.texts(css(".preview"))
    == ["A boost would start it at 12:15, and delay #107, #111 and #113."]

  tab.click("Boost")
  expect tab.texts(css(".headline, .preview"))
    == ["It's the top job, with room reserved for 12:15."]
  expect starts(tab, "Forecast")
    == ["#112 12:15", "#107 16:15", "#111 21:15", "#110 13:40", "#113 21:15"]
}

test "a job that's too wide has no preview" {
  tab = open_paused()
  drain_a1_to_a3(tab)
  tab.click("#107 galaxy-merger")
  expect tab.is_visible("Boost") and tab.count(css(".preview")) == 0
}
