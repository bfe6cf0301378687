import test_tabs { becomes_true, css, wait }
import ../helpers { job_numbers, open_paused, percent_filled, select, skip_quarters, table_rows }

with test_tabs

test "every job that has started is listed with its charge, the latest first" {
  tab = open_paused()
  tab.click("Started")
  expect table_rows(tab, ".history") == [
    "#109 assemble | Genomics | Finished | 07:20 | 2 | 2 h | 1 h 20 min | 160",
    "#108 fit-scans | Neuroscience | Running | 07:15 | 1 | 5 h | 1 h 45 min | 105",
    "#104 storm-ensemble | Climate | Running | 06:40 | 8 | 7 h | 2 h 20 min | 1,120",
    "#106 phonons | Materials | Running | 06:00 | 2 | 6 h | 3 h | 360",
    "#105 spike-sort | Neuroscience | Finished | 05:30 | 2 | 2 h | 1 h 35 min | 190",
    "#103 align-reads | Genomics | Finished | 02:00 | 2 | 6 h | 5 h 10 min | 620",
    "#102 alloy-relax | Materials | Finished | 00:30 | 4 | 8 h | 5 h 20 min | 1,280",
    "#101 ocean-spinup | Climate | Finished | 00:00 | 8 | 8 h | 6 h 40 min | 3,200",
  ]
}

test "started jobs sort by their charge either way, and a row selects its job" {
  tab = open_paused()
  tab.click("Started")
  heading = css(".history th button", text: "Machine-minutes")
  tab.click(heading)
  expect job_numbers(tab, ".history") == "#108 #109 #105 #106 #103 #104 #102 #101"
  tab.click(heading)
  expect job_numbers(tab, ".history") == "#101 #102 #104 #103 #106 #105 #109 #108"
  select(tab, 103)
  expect tab.texts(css(".answer p, .receipt p"))[..3] == [
    "It finished with 50 min to spare.",
    "It got B5–B6 at 02:00, with no wait. It ended at 07:10.",
    "2 machines × 310 min = 620 machine-minutes",
  ]
}

test "each lab's charge is the sum of its jobs'" {
  tab = open_paused()
  tab.click("Charges")
  expect table_rows(tab, ".charges") == [
    "Climate | 8 | 4,320 | 4,320",
    "Materials | 2 | 1,640 | 1,640",
    "Genomics | 0 | 780 | 780",
    "Neuroscience | 1 | 295 | 295",
    "Astronomy | 0 | 0 | 0",
  ]
  expect tab.texts(css(".total"))
    == ["The labs have been charged 7,035 of the cluster's 8,640 machine-minutes, or 81%."]
}

test "a lab drops down the fair share as it uses more" {
  tab = open_paused()
  expect tab.texts(css(".fair-share li"))
    == ["Astronomy 0.0", "Neuroscience 4.9", "Genomics 13.0", "Materials 27.3", "Climate 72.0"]

  // By 11:00 Neuroscience has added 480 machine-minutes for this job, and 95 for job 108.
  tab.click("#111 cortex-model")
  tab.click("Ask for 3 h and start now")
  skip_quarters(tab, 8)
  expect tab.texts(css(".fair-share li"))[1..3] == ["Genomics 13.0", "Neuroscience 14.5"]
}

test "each lab's bar is measured against the heaviest user's" {
  tab = open_paused()
  expect percent_filled(tab, ".fair-share [data-lab=climate]") == 100
  expect percent_filled(tab, ".fair-share [data-lab=genomics]") == 18
}

test "a job that ran out of time is listed as cut off" {
  tab = open_paused()
  tab.type("Try a shorter request", "15")
  tab.click("Ask for 15 min and start now")
  skip_quarters(tab, 1)
  tab.click("Started")
  expect table_rows(tab, ".history")[1]
    == "#110 call-variants | Genomics | Cut off | 09:00 | 2 | 15 min | 15 min | 30"
}

test "started jobs can be paged to the last of them, as the old ones are forgotten" {
  set_time_limit(120s)
  tab = open_paused()
  tab.set_frame_rate(4)
  tab.click("Started")
  tab.click("1 h/s")
  wait(24s)
  tab.type("Rows per page", "10")
  for rack in ["A", "B"] {
    for number in 1..=8 {
      tab.click("Drain {rack}{number}")
      if tab.is_visible("Drain it") { tab.click("Drain it") }
    }
  }

  tab.click("1 h/s")

  // The list only goes without its pager once all that's left of it is on one page.
  expect becomes_true(48s, () => not tab.is_visible("Rows per page"))
  rows = table_rows(tab, ".history")
  tab.click("Pause")

  // Leaving the tab and coming back gives pages of 25 again.
  tab.click("Charges")
  tab.click("Started")
  expect table_rows(tab, ".history").size == rows.size
}

test "after an idle day the fair share is level, and the charges remain" {
  tab = open_paused()
  for rack in ["A", "B"] {
    for number in 1..=8 { tab.click("Drain {rack}{number}") }
  }

  tab.set_frame_rate(4)
  tab.click("1 h/s")
  wait(30s)
  tab.click("Charges")
  expect tab.texts(css(".fair-share li")).count(lab => lab.ends_with(" 0.0")) == 5
  expect table_rows(tab, ".charges") == [
    "Climate | 0 | 0 | 5,840",
    "Materials | 0 | 0 | 1,900",
    "Genomics | 0 | 0 | 780",
    "Neuroscience | 0 | 0 | 390",
    "Astronomy | 0 | 0 | 0",
  ]

  tab.click("Started")
  expect tab.is_visible("No job has run in the last 24 hours.")
}
