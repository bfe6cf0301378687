import test_tabs { css }
import ../helpers { open_paused, percent_filled, skip_quarters }
import ../rules/audit { watch }
import ../rules/events { Pace }

with test_tabs

test "a job that asks to start now is followed to its end, and is charged only for what it used" {
  tab = open_paused()
  tab.click("Ask for 4 h 30 min and start now")
  skip_quarters(tab, 2)
  expect tab.texts(css(".answer p, .receipt p")) == [
    "It slipped into a gap ahead of #107.",
    "It got B4–B5 at 09:00, after waiting 50 min. It has until 13:30.",
    "2 machines × 30 min = 60 machine-minutes",
    "Genomics pays for the 30 min used, out of 4 h 30 min requested.",
  ]

  skip_quarters(tab, 9)
  expect tab.texts(css(".answer p, .receipt b")) == [
    "It finished with 2 h to spare.",
    "It got B4–B5 at 09:00, after waiting 50 min. It ended at 11:30.",
    "300 machine-minutes",
  ]
}

test "a job that starts now with too little time is cut off, as the warning said" {
  tab = open_paused()
  tab.type("Try a shorter request", "30")
  tab.click("Ask for 30 min and start now")
  skip_quarters(tab, 3)
  expect tab.texts(css(".headline, .receipt b"))
    == ["It was cut off, 2 h short.", "60 machine-minutes"]
}

// Job 104 was promised 08:00, and job 101 made way for it at 06:40.
test "a running job can be selected on the timeline" {
  tab = open_paused()
  tab.click("#104 storm-ensemble, running on A1–A8")
  expect tab.texts(css(".headline, .receipt b"))
    == ["It started 1 h 20 min sooner than promised.", "1,120 machine-minutes"]
}

// Job 107 was promised 13:40, which the drain moves to 15:00.
test "a delay that was undone isn't counted as time saved" {
  tab = open_paused()
  for _ in 0..2 { tab.click("Drain A1") }
  tab.click("#107 galaxy-merger")
  skip_quarters(tab, 16)
  expect tab.texts(css(".answer p")) == [
    "It started 1 h 30 min sooner than promised.",
    "It got A1–B6 at 12:10, after waiting 5 h 10 min. It has until 17:10.",
  ]
}

test "a job that the administrator delayed says how late it started" {
  tab = open_paused()
  tab.click("Drain A1")
  tab.click("#107 galaxy-merger")
  skip_quarters(tab, 28)
  expect tab.texts(css(".headline"))
    == ["It started 1 h 20 min later than promised, after a change by the administrator."]
  expect tab.has_text(css(".answer"), "at 15:00, after waiting 8 h.")
}

test "a finished job's bar shows how much of its request it used" {
  tab = open_paused()
  tab.click("#109 assemble, finished on B4–B5")
  expect percent_filled(tab, ".receipt") == 67
}

test "every start is measured from the first that was reserved for the job" (
  seed: u32,
  pace: Pace,
) {
  set_time_limit(120s)
  books = watch(seed, pace)
  for run in books.running + books.finished.map(done => done.run) {
    saved = (books.promises.get(run.job.id) else run.start) - run.start
    expected = match run.entry {
      :gap(top) => "It slipped into a gap ahead of #{top}."
      _ if run.job.is_boosted() => "The administrator boosted it to the top."
      _ if saved == 0 => "It started when its turn came."
      _ if saved > 0 => "It started {length(saved)} sooner than promised."
      else =>
        "It started {length(-saved)} later than promised, after a change by the administrator."
    }

    expect how_it_started(run) == expected
  }
}
