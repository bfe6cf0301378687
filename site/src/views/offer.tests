import test_tabs { css, wait }
import ../helpers {
  book_maintenance, book_the_evening, drain_a1_to_a3, drawn_at, messages, open_paused, question,
  queue, select, skip_quarters, starts, table_rows,
}

with test_tabs

test "starting now puts the job where it was drawn, and leaves the reservation alone" {
  tab = open_paused()
  expect tab.is_visible("Yes. Anything up to 4 h 30 min fits.")
  expect drawn_at(tab, ".fits") == "rows 11 to 12, minutes 0 to 270"
  expect drawn_at(tab, ".overrun") == "rows 11 to 12, minutes 270 to 480"
  tab.click("Ask for 4 h 30 min and start now")
  expect drawn_at(tab, ".running[aria-label^='#110']") == "rows 11 to 12, minutes 0 to 270"
  expect tab.texts(css(".reserved small")) == ["Reserved for 13:40"]
  expect tab.count(css(".fits")) == 0
}

test "starting now asks nothing and says nothing, though it uses up another job's gap" {
  tab = open_paused()
  expect tab.texts(css(".queue .why"))[1] == "Would cross maintenance 3 h would fit"
  tab.click("Ask for 4 h 30 min and start now")
  expect question(tab) is none and messages(tab).is_empty()
  expect queue(tab) == "#107 #111 #113 #112"
  expect tab.texts(css(".queue .why"))[1] == "Too few machines idle"
  select(tab, 111)
  expect tab.is_visible("It needs 4 machines, and 3 are idle.")
  expect tab.is_visible("No. But 1 h 15 min would start at 12:15, not 18:40.")
}

test "the slider tries a request, and warns when it's less than the work needs" {
  tab = open_paused()
  expect tab.value("Try a shorter request") == "480"
  tab.type("Try a shorter request", "285")
  expect tab.texts(css(".trial span, .overrun")) == ["15 min too long", "4 h 45 min is too long"]
  tab.type("Try a shorter request", "150")
  expect tab.texts(css(".trial span, .overrun")) == ["2 h 30 min fits"]
  expect tab.texts(css(".risk")) == ["That's enough, since its work really takes 2 h 30 min."]
  tab.type("Try a shorter request", "135")
  expect tab.texts(css(".risk")) == ["Its work really takes 2 h 30 min, so it would be cut off."]
  expect tab.is_visible("Ask for 2 h 15 min and start now")
}

test "one job's trial isn't carried over to the next" {
  tab = open_paused()
  tab.type("Try a shorter request", "30")
  tab.click("#111 cortex-model")
  expect tab.value("Try a shorter request") == "360"
  expect tab.is_visible("Ask for 3 h and start now")
}

test "a job that's short of machines gets no offer" {
  tab = open_paused()
  tab.click("#113 crack-growth")
  expect tab.texts(css(".offer p, .offer button"))
    == ["No. It's short of machines, and asking for less time won't free any."]
}

test "the offer to start now shrinks with the gap, until there's none" {
  tab = open_paused()
  tab.click("#111 cortex-model")
  book_maintenance(tab, "B7", "B8", "09:30")
  expect tab.is_visible("Yes. Anything up to 30 min fits.")
  tab.click("+15 min")
  expect tab.is_visible("Yes. Anything up to 15 min fits.")
  tab.click("Play")
  wait(1s)
  expect tab.is_visible("No. But 1 h 30 min would start at 12:00, not 18:40.")
  tab.click("Ask for 1 h 30 min")
  expect tab.is_visible("No. But 30 min would start at 11:30, not 12:00.")
  tab.click("Ask for 30 min")
  expect tab.is_visible("No. Even the shortest request, 15 min, is too long for the gap.")
}

test "a job that can't start now gets an offer to wait less, and the slider gives each forecast" {
  tab = open_paused()
  tab.click("#112 sea-ice")
  expect tab.texts(css(".offer p, .trial span, .offer button")) == [
    "No. But 1 h 15 min would start at 12:15, not 21:40.",
    "4 h would start at 21:40",
    "Ask for 1 h 15 min",
    "Its work really takes 2 h 50 min, so it would be cut off.",
  ]
  tab.type("Try a shorter request", "90")
  expect tab.texts(css(".trial .danger, .offer button"))
    == ["1 h 30 min would start at 21:40", "Ask for 1 h 15 min"]
  tab.type("Try a shorter request", "30")
  expect tab.texts(css(".trial .success, .offer button"))
    == ["30 min would start at 12:15", "Ask for 30 min"]
  tab.click("Ask for 30 min")
  expect starts(tab, "Forecast")[4] == "#112 12:15" and tab.has_text(css(".byline"), "for 30 min")
}

test "asking to wait less changes the request for good, and the job goes on waiting" {
  tab = open_paused()
  tab.click("#112 sea-ice")
  tab.type("Try a shorter request", "90")
  tab.click("Ask for 1 h 15 min")
  expect tab.is_visible("#112 now asks for 1 h 15 min. #107 keeps its reservation for 13:40.")
  expect table_rows(tab, ".queue")[4]
    == "5 | #112 sea-ice | Climate | 6 | 1 h 15 min | 30 min | 10:30 | 12:15 | Too few machines idle"
  expect drawn_at(tab, ".forecast[aria-label^='#112']") == "rows 8 to 13, minutes 195 to 270"
  skip_quarters(tab, 13)
  expect tab.has_text(
    css(".answer"),
    "It got B3–B8 at 10:35, after waiting 2 h 5 min. It ended at 11:50.",
  )
  expect tab.texts(css(".headline, .receipt b"))
    == ["It was cut off, 1 h 35 min short.", "450 machine-minutes"]
}

test "the top job can ask to wait less too, which moves its reservation up" {
  tab = open_paused()
  book_the_evening(tab)
  tab.click("#107 galaxy-merger")
  expect tab.is_visible("No. But 2 h 30 min would start at 15:00, not 19:30.")
  tab.click("Ask for 2 h 30 min")
  expect tab.is_visible(
    "#107 now asks for 2 h 30 min. #107's reservation moves from 19:30 to 15:00."
  )
  expect starts(tab, "Forecast") == ["#107 15:00", "#111 17:30", "#113 19:30", "#112 22:30"]
}

test "the slider starts over if a still shorter request would let the job wait less again" {
  tab = open_paused()
  book_the_evening(tab)
  tab.click("#112 sea-ice")
  tab.type("Try a shorter request", "180")
  tab.click("Ask for 1 h 15 min")
  expect tab.is_visible("No. But 45 min would start at 16:40, not 18:15.")
  expect tab.value("Try a shorter request") == "75"
  expect tab.texts(css(".trial span")) == ["1 h 15 min would start at 18:15"]
}

test "a double click takes one offer to wait less, and not the one that follows it too" {
  tab = open_paused()
  book_the_evening(tab)
  tab.click("#112 sea-ice")
  tab.double_click("Ask for 1 h 15 min")
  expect tab.texts(css(".byline")) == ["Climate · Kofi asked for 6 machines for 1 h 15 min"]
}

test "a job that's too wide gets no offer" {
  tab = open_paused()
  drain_a1_to_a3(tab)
  tab.click("#107 galaxy-merger")
  expect tab.texts(css(".offer p, .offer button, .behind, .likely"))
    == ["No. It's short of machines, and asking for less time won't free any."]
}
