import test_tabs { css }
import ../helpers { drain_a1_to_a3, open_paused, starts, submit_job, table_rows, withdraw_selected }

with test_tabs

// By 09:00 Neuroscience has used 295 machine-minutes, Genomics 780, Materials 1,640 and Climate
// 4,320, so rank isn't the order of arrival.
test "the queue is ranked by recent usage, and says why each job waits" {
  tab = open_paused()
  expect table_rows(tab, ".queue") == [
    "1 | #107 galaxy-merger | Astronomy | 14 | 5 h | 2 h | 11:20 | 13:40 | Reserved for 13:40",
    "2 | #111 cortex-model | Neuroscience | 4 | 6 h | 40 min | 13:50 | 18:40 | Would cross maintenance 3 h would fit",
    "3 | #110 call-variants | Genomics | 2 | 8 h | 50 min | 13:50 | 15:00 | Would delay the top job 4 h 30 min would fit",
    "4 | #113 crack-growth | Materials | 8 | 3 h | 15 min | 13:50 | 18:40 | Too few machines idle",
    "5 | #112 sea-ice | Climate | 6 | 4 h | 30 min | 15:20 | 21:40 | Too few machines idle",
  ]
}

test "selecting a job marks it in the queue and on the timeline, and pauses the clock" {
  tab = open_paused()
  tab.click("Play")
  tab.click("#107 galaxy-merger")
  expect tab.texts(css(".queue [aria-current]")) == ["#107 galaxy-merger"]
  expect tab.texts(css(".block.selected b")) == ["#107 galaxy-merger"]
  expect tab.is_visible("Play")
}

test "a queue that shrinks can still be paged to its end" {
  tab = open_paused()
  for _ in 0..21 { submit_job(tab) }
  tab.type("Rows per page", "10")
  withdraw_selected(tab)
  expect tab.is_visible("Waiting (25)") and tab.is_visible("1–10 of 25")
}

test "the queue sorts by either start, and a job that's too wide is the latest" {
  tab = open_paused()
  drain_a1_to_a3(tab)
  expect starts(tab, "Likely")[1] == "#107 —" and starts(tab, "Forecast")[1] == "#107 —"
  expect tab.count(css(".block[aria-label^='#107']")) == 0

  tab.click(css(".queue th button", text: "Forecast"))
  expect starts(tab, "Forecast")
    == ["#111 12:00", "#110 12:15", "#113 18:00", "#112 21:00", "#107 —"]
  tab.click(css(".queue th button", text: "Forecast"))
  expect starts(tab, "Forecast")[..2] == ["#107 —", "#112 21:00"]
  tab.click(css(".queue th button", text: "Likely"))
  expect starts(tab, "Likely") == ["#111 10:30", "#110 10:38", "#113 13:30", "#112 15:00", "#107 —"]
}
