import test_tabs { css, wait }
import ../helpers { drawn_at, open_paused }

with test_tabs

test "taking the offer starts the job where it was drawn, and leaves the reservation alone" {
  tab = open_paused()
  expect tab.is_visible("Yes. Anything up to 4 h 30 min fits.")
  expect drawn_at(tab, ".fits") == "rows 11 to 12, minutes 0 to 270"
  expect drawn_at(tab, ".overrun") == "rows 11 to 12, minutes 270 to 480"
  tab.click("Ask for 4 h 30 min and start now")
  expect drawn_at(tab, ".running[aria-label^='#110']") == "rows 11 to 12, minutes 0 to 270"
  expect tab.texts(css(".reserved small")) == ["Reserved for 13:40"]
  expect tab.count(css(".fits")) == 0
}

test "the slider tries a request, and warns when it's less than the work needs" {
  tab = open_paused()
  expect tab.value("Try a shorter request") == "480"
  tab.type("Try a shorter request", "285")
  expect tab.texts(css(".trial span, .overrun")) == ["15 min too long", "4 h 45 min is too long"]
  tab.type("Try a shorter request", "150")
  expect tab.texts(css(".trial span, .overrun")) == ["2 h 30 min fits"]
  expect tab.texts(css(".risk")) == ["That's enough, since its work really takes 2 h 30 min."]
  tab.type("Try a shorter request", "135")
  expect tab.texts(css(".risk")) == ["Its work really takes 2 h 30 min, so it would be cut off."]
  expect tab.is_visible("Ask for 2 h 15 min and start now")
}

test "one job's trial isn't carried over to the next" {
  tab = open_paused()
  tab.type("Try a shorter request", "30")
  tab.click("#111 cortex-model")
  expect tab.value("Try a shorter request") == "360"
  expect tab.is_visible("Ask for 3 h and start now")
}

test "a job that's short of machines gets no offer" {
  tab = open_paused()
  tab.click("#112 sea-ice")
  expect tab.texts(css(".offer p, .offer button"))
    == ["No. It's short of machines, and asking for less time won't free any."]
}

test "the offer shrinks with the gap, until there's none" {
  tab = open_paused()
  tab.click("#111 cortex-model")
  tab.click("Book maintenance")
  tab.type("Last machine", "15")
  tab.type("First machine", "14")
  tab.type("From", "09:30")
  tab.click("Book it")
  expect tab.is_visible("Yes. Anything up to 30 min fits.")
  tab.click("+15 min")
  expect tab.is_visible("Yes. Anything up to 15 min fits.")
  tab.click("Play")
  wait(1s)
  expect tab.is_visible("No. Even the shortest request, 15 min, is too long for the gap.")
}
