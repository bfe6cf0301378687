import test_tabs { BrowserTab, css, wait }
import ../helpers {
  book_maintenance, drawn_at, messages, open_paused, percent_filled, skip_quarters, starts,
  submit_job, withdraw,
}

with test_tabs

const more = "Ask for 15 min more"

fn select_108(tab: BrowserTab) { tab.click("#108 fit-scans, running on B3") }

test "a running job gets 15 min more, and its block, its bar and the offers follow" {
  tab = open_paused()
  select_108(tab)
  expect tab.texts(css(".more-time p"))
    == ["That's enough, since its work really takes 3 h 20 min."]
  expect percent_filled(tab, ".receipt") == 35
  tab.click(more)
  expect tab.is_visible("#108 now asks for 5 h 15 min. #107 keeps its reservation for 13:40.")
  expect tab.is_visible("It got B3 at 07:15, with no wait. It has until 12:30.")
  expect drawn_at(tab, ".running[aria-label^='#108']") == "rows 10 to 10, minutes -105 to 210"
  expect percent_filled(tab, ".receipt") == 33
  tab.click("#112 sea-ice")
  expect tab.is_visible("No. But 1 h would start at 12:30, not 21:40.")
  expect not tab.is_visible(more)
}

// Job 110 starts at 09:00 with 2 h, and has 15 min left at 10:45.
fn open_with_110_short() -> BrowserTab {
  tab = open_paused()
  tab.type("Try a shorter request", "120")
  tab.click("Ask for 2 h and start now")
  expect tab.texts(css(".risk")) == ["Its work really takes 2 h 30 min, so it would be cut off."]
  skip_quarters(tab, 7)
  tab
}

test "a job that asks for enough more finishes" {
  tab = open_with_110_short()
  tab.click(more)
  expect tab.has_text(css(".answer"), "It has until 11:15.")
  expect tab.texts(css(".risk")) == ["Its work really takes 2 h 30 min, so it would be cut off."]
  tab.click(more)
  expect tab.has_text(css(".answer"), "It has until 11:30.")
  expect tab.texts(css(".risk")) == ["That's enough, since its work really takes 2 h 30 min."]
  skip_quarters(tab, 3)
  expect tab.texts(css(".headline, .receipt b"))
    == ["It finished just in time.", "300 machine-minutes"]
  expect not tab.is_visible(more)
}

test "a job that asks for too little more is cut off at its new request" {
  tab = open_with_110_short()
  tab.click(more)
  skip_quarters(tab, 2)
  expect tab.texts(css(".headline, .receipt b"))
    == ["It was cut off, 15 min short.", "270 machine-minutes"]
}

test "a lab doesn't pay for the added time that its job didn't use" {
  tab = open_paused()
  tab.click("#106 phonons, running on B1–B2")
  for _ in 0..2 { tab.click(more) }
  expect tab.has_text(css(".answer"), "It has until 12:30.")
  skip_quarters(tab, 9)
  expect tab.texts(css(".headline, .receipt b, .receipt .muted")) == [
    "It finished with 1 h 20 min to spare.",
    "620 machine-minutes",
    "Materials pays for the 5 h 10 min used, out of 6 h 30 min requested.",
  ]
}

test "more time may delay a job that isn't the top one" {
  tab = open_paused()
  tab.click("#112 sea-ice")
  tab.click("Ask for 1 h 15 min")
  expect starts(tab, "Forecast")[4] == "#112 12:15"
  select_108(tab)
  tab.click(more)
  expect starts(tab, "Forecast")[4] == "#112 21:40"
  tab.click("#112 sea-ice")
  expect tab.is_visible("No. But 1 h would start at 12:30, not 21:40.")
}

test "a job on a drained machine can have more, and the machine drains later" {
  tab = open_paused()
  tab.click("Drain B3")
  select_108(tab)
  tab.click(more)
  expect tab.is_visible("#108 now asks for 5 h 15 min. #107 keeps its reservation for 15:00.")
  expect drawn_at(tab, ".out") == "rows 10 to 10, minutes 210 to 480"
  expect tab.texts(css(".out")) == ["Draining"]
}

test "more time can use up a drain's delay, which the machine's return then doesn't give back" {
  tab = open_paused()
  tab.click("Drain B3")
  select_108(tab)
  for _ in 0..12 { tab.click(more) }
  expect tab.has_text(css(".answer"), "It has until 15:15.")
  expect messages(tab) == ["#108 now asks for 8 h. #107 keeps its reservation for 15:00."]
  tab.click("Drain B3")
  expect messages(tab) == ["B3 is back in service. #107 keeps its reservation for 15:00."]
}

test "a request stops at 24 h" {
  tab = open_paused()
  withdraw(tab, [110, 111])
  tab.click("Book maintenance")
  tab.click("Call off B7–B8 from 12:00 to 15:00")
  submit_job(tab, width: 1, requested: 1425)
  tab.click(more)
  expect tab.is_visible("#114 now asks for 24 h. #107 keeps its reservation for 13:40.")
  expect tab.is_visible("It got B7 at 09:00, with no wait. It has until Tue 09:00.")
  expect tab.is_disabled(more) and tab.texts(css(".limit")) == ["It has the longest request, 24 h."]
}

test "a job can't have time that would delay the top job, whether or not it started in a gap" {
  refusal = "More time would delay the top job, #107, which has room reserved for 13:40."
  tab = open_paused()
  tab.click("#104 storm-ensemble, running on A1–A8")
  expect tab.is_disabled(more) and tab.texts(css(".limit")) == [refusal]
  select_108(tab)
  for _ in 0..5 { tab.click(more) }
  expect tab.has_text(css(".answer"), "It has until 13:30.")
  expect tab.is_disabled(more) and tab.texts(css(".limit")) == [refusal]

  // With B7 and B8 to spare, the top job can do without B3.
  withdraw(tab, [110])
  tab.click("Book maintenance")
  tab.click("Call off B7–B8 from 12:00 to 15:00")
  select_108(tab)
  tab.click(more)
  expect tab.is_visible("#108 now asks for 6 h 30 min. #107 keeps its reservation for 13:40.")
}

test "a job can't have time that would cross maintenance" {
  tab = open_paused()
  book_maintenance(tab, "B3", "B3", "12:30")
  select_108(tab)
  tab.click(more)
  expect tab.is_disabled(more)
  expect tab.texts(css(".limit"))
    == ["More time would run into maintenance on B3 from 12:30 to 14:30."]
}

test "each click of a double click counts, until the job can have no more" {
  tab = open_paused()
  select_108(tab)
  for until in ["12:45", "13:15", "13:30"] {
    tab.double_click(more)
    expect tab.has_text(css(".answer"), "It has until {until}.")
  }

  // The disabled button had the focus.
  tab.press("s")
  expect tab.texts(css(".clock")) == ["Mon 09:15"]
}

test "a job can ask while the clock runs, and the clock goes on" {
  tab = open_paused()
  select_108(tab)
  tab.click("15 min/s")
  wait(1.05s)
  tab.click(more)
  wait(1s)
  expect tab.texts(css(".clock")) == ["Mon 09:30"]
  expect tab.has_text(css(".answer"), "It has until 12:30.")
}

test "the button stays under the pointer and clear of the messages, and its reason is beside it" {
  set_time_limit(120s)
  (tab, width) = (open_paused(), each(360, 1160, 1440))
  tab.resize(width, 900)
  select_108(tab)
  button = css(".more-time button")
  first = tab.bounding_box(button)
  for _ in 0..5 {
    tab.click(more)
    expect tab.bounding_box(button) == first
  }

  expect tab.bounding_box(css(".limit")).x >= first.x + first.width
  expect not tab.overflows_horizontally(css(".inspector"))
  expect not tab.bounding_box(css(".toast")).overlaps(first)
}

test "five presses in one place all count, and leave one message that's out of the way" {
  (tab, (width, height)) = (open_paused(), each((390, 800), (1440, 900)))
  tab.resize(width, height)
  select_108(tab)
  button = tab.bounding_box(more)
  tab.point_at(more, button.width / 2.0, button.height * 0.85)
  for _ in 0..5 {
    tab.pointer_down()
    tab.pointer_up()
    wait(600ms)
  }

  expect tab.has_text(css(".answer"), "It has until 13:30.")
  expect messages(tab) == ["#108 now asks for 6 h 15 min. #107 keeps its reservation for 13:40."]
  expect tab.is_disabled(more) and tab.count(css(".limit, .risk")) == 2
  message = tab.bounding_box(css(".toast"))
  covered = if width == 390 { "" } else { ", .fair-share" }
  for box in tab.bounding_boxes(css(".more-time button, .limit, .risk{covered}")) {
    expect not message.overlaps(box)
  }
}
