// Which changes ask first, what they say, and what each answer does. These are examples that were
// worked out by hand, and slips.tests draws others at random.
import test_tabs { BrowserTab, css, open_tab, wait }
import ../helpers {
  Asked, book_maintenance, drain_a1_to_a3, drawn_at, messages, open_paused, press, question, queue,
  reserved, select, skip_quarters, starts, submit_job, withdraw, withdraw_selected,
}

with test_tabs

// With #111 gone, the drain that leaves #107 too wide would let #110 start.
fn about_to_start_a_job() -> BrowserTab {
  tab = open_paused()
  withdraw(tab, [111])
  for name in ["A1", "A2"] {
    tab.click("Drain {name}")
    expect not tab.is_visible("Drain it")
  }

  tab
}

test "a drain that would start a job asks first, and changes nothing if it's declined" {
  tab = about_to_start_a_job()
  tab.click("Drain A3")
  expect tab.is_visible("Drain A3?")
    and tab.is_visible(
      "#110 starts now. #107 loses its reservation for 15:00. #113 gets the reservation, for 13:40."
    )
  if each(true, false) { tab.click("Cancel") } else { tab.press("escape") }
  expect not tab.is_visible("Drain it") and tab.attribute("Drain A3", "aria-pressed") == "false"
  expect queue(tab) == "#107 #110 #113 #112" and reserved(tab) == "Reserved for 15:00"
}

test "a job that a drain started runs on, and the reservation is taken back for after it" {
  tab = about_to_start_a_job()
  tab.click("Drain A3")
  tab.click("Drain it")
  expect tab.is_visible("#110 call-variants, running on B4–B5")
  tab.click("Drain A3")
  expect queue(tab) == "#107 #113 #112" and reserved(tab) == "Reserved for 17:00"
}

test "a second Enter on a drain's yes doesn't return the machine" {
  tab = about_to_start_a_job()
  tab.press_in("Drain A3", "enter")
  press(tab, "Drain it", :two_enters)
  expect tab.attribute("Drain A3", "aria-pressed") == "true"
  expect queue(tab) == "#113 #107 #112" and reserved(tab) == "Reserved for 13:40"
}

test "the clock stands still while a drain asks, so that what it says stays true" {
  tab = about_to_start_a_job()
  tab.click("Play")
  tab.click("Drain A3")
  for key in ["s", "p"] { tab.press(key) }
  wait(5s)
  expect tab.is_visible("Drain it")
  tab.click("Cancel")
  expect tab.texts(css(".clock")) == ["Mon 09:00"] and tab.is_visible("Play")
}

test "a drain that starts no job leaves the clock running" {
  tab = open_tab("/")
  tab.click("Drain A1")
  expect tab.count(css(".out")) == 1 and tab.is_visible("Pause")
}

test "a boost that would start another job says so, and asks first" {
  tab = open_paused()
  tab.click("#113 crack-growth")
  expect tab.texts(css(".preview"))
    == ["A boost would start it at 13:40, and delay #107 and #112. #110 would start now."]
  tab.double_click("Boost")
  expect question(tab) == Asked {
    title: "Boost #113?",
    detail: "#110 starts now. #107 loses its reservation for 13:40. #113 gets the reservation, for 13:40.",
    yes: "Boost it",
  }

  tab.click("Cancel")
  expect queue(tab) == "#107 #111 #110 #113 #112" and reserved(tab) == "Reserved for 13:40"
  expect tab.count(css(".queue .badge.primary")) == 0
  tab.click("Boost")
  tab.click("Boost it")
  expect tab.is_visible("#110 call-variants, running on B4–B5")
  expect queue(tab) == "#113 #107 #111 #112" and reserved(tab) == "Boosted Reserved for 13:40"
}

test "removing a boost asks first if that would start a job" {
  tab = open_paused()
  tab.click("#112 sea-ice")
  tab.click("Boost")
  expect question(tab) is none and reserved(tab) == "Boosted Reserved for 12:15"
  submit_job(tab, name: "job", width: 3, requested: 240)
  expect queue(tab) == "#112 #107 #114 #111 #110 #113"
  tab.click("#112 sea-ice")
  tab.click("Remove boost")
  expect question(tab) == Asked {
    title: "Remove #112's boost?",
    detail: "#114 starts now. #112 loses its reservation for 12:15. #107 gets the reservation, for 13:40.",
    yes: "Remove it",
  }

  tab.click("Remove it")
  tab.click("#114 job, running on B4–B6")
  expect tab.has_text(css(".answer"), "It has until 13:00.")
}

test "calling off asks first if that would start a job" {
  tab = open_paused()
  tab.click("Book maintenance")
  tab.click("Call off B7–B8 from 12:00 to 15:00")
  expect question(tab) == Asked {
    title: "Call off B7–B8 from 12:00 to 15:00?",
    detail: "#110 starts now. #107 keeps its reservation for 13:40.",
    yes: "Call it off",
  }

  tab.press("escape")
  expect tab.texts(css(".bookings span")) == ["Booked: B7–B8 from 12:00 to 15:00"]
  expect queue(tab) == "#107 #111 #110 #113 #112"
  tab.click("Call off B7–B8 from 12:00 to 15:00")
  tab.click("Call it off")
  expect drawn_at(tab, ".running[aria-label^='#110']") == "rows 14 to 15, minutes 0 to 480"
}

test "a double click and a yes call off one booking, and leave the next" {
  tab = open_paused()
  book_maintenance(tab, "B4", "B6", "10:00")
  submit_job(tab, width: 3, requested: 120)
  tab.click("Book maintenance")
  tab.double_click("Call off B7–B8 from 12:00 to 15:00")
  tab.click("Call it off")
  expect tab.is_visible("#110 call-variants, running on B7–B8")
  expect tab.texts(css(".bookings span")) == ["Booked: B4–B6 from 10:00 to 12:00"]
  expect queue(tab) == "#107 #114 #111 #113 #112"
}

test "a withdrawal always asks first, and stops the clock" {
  tab = open_paused()
  tab.click("#107 galaxy-merger")
  tab.click("Play")
  tab.click("Withdraw")
  expect question(tab) == Asked {
    title: "Withdraw #107?",
    detail: "#107 loses its reservation for 13:40. #111 gets the reservation, for 12:00.",
    yes: "Withdraw it",
  }

  wait(5s)
  tab.click("Cancel")
  wait(5s)
  expect queue(tab) == "#107 #111 #110 #113 #112"
  expect tab.texts(css(".clock")) == ["Mon 09:00"] and tab.is_visible("Play")
  press(tab, "Withdraw", :two_enters)
  expect queue(tab) == "#107 #111 #110 #113 #112"
  withdraw_selected(tab)
  expect queue(tab) == "#111 #110 #113 #112"
}

test "a withdrawal asks even when nothing else would change" {
  tab = open_paused()
  withdraw(tab, [110, 111, 112, 113])
  drain_a1_to_a3(tab)
  tab.click("#107 galaxy-merger")
  tab.click("Withdraw")
  expect question(tab) == Asked { title: "Withdraw #107?", detail: none, yes: "Withdraw it" }
  tab.click("Withdraw it")
  expect messages(tab) == ["#107 is withdrawn."]
}

test "a double click doesn't say yes, even when the yes appears under the pointer" {
  tab = open_paused()
  tab.resize(390, 800)
  tab.click("#107 galaxy-merger")
  tab.click("Withdraw")
  yes = tab.bounding_box("Withdraw it")
  tab.click("Cancel")
  tab.scroll_by(css(".inspector"), 0.0, tab.bounding_box("Withdraw").y - yes.y)
  button = tab.bounding_box("Withdraw")
  (x, y) = (button.x + button.width / 2.0, button.y + button.height / 2.0)
  expect yes.x < x < yes.x + yes.width and yes.y < y < yes.y + yes.height
  tab.double_click("Withdraw")
  expect question(tab)?.title == "Withdraw #107?"
  tab.click("Cancel")
  expect queue(tab) == "#107 #111 #110 #113 #112"
}

test "a withdrawal's question names every job that it would start" {
  tab = open_paused()
  for _ in 0..2 { submit_job(tab, lab: "Astronomy", width: 1, requested: 480) }
  expect queue(tab) == "#107 #114 #115 #111 #110 #113 #112"
  select(tab, 107)
  tab.click("Withdraw")
  expect question(tab) == Asked {
    title: "Withdraw #107?",
    detail: "#114 and #115 start now. #107 loses its reservation for 13:40. #111 gets the reservation, for 12:15.",
    yes: "Withdraw it",
  }

  tab.click("Withdraw it")
  expect queue(tab) == "#111 #110 #113 #112"
}

test "a too-wide job's boost asks nothing, and nor does the return that hands it the reservation" {
  tab = open_paused()
  tab.click("Drain B8")
  submit_job(tab, lab: "Astronomy", width: 16, requested: 1440)
  expect tab.texts(css(".inspector h2, .preview")) == ["#114 my-experiment"]
  tab.click("Boost")
  expect question(tab) is none
  expect messages(tab) == ["#114 is boosted. #107 keeps its reservation for 13:40."]
  tab.click("Drain B8")
  expect question(tab) is none
  expect messages(tab) == [
    "B8 is back in service. #107 loses its reservation for 13:40. #114 gets the reservation, for 15:00.",
  ]
  expect starts(tab, "Forecast")[1] == "#107 Tue 15:00"
}

test "starting over asks first, and changes nothing if it's declined" {
  tab = open_paused()
  tab.click("Drain A1")
  skip_quarters(tab, 1)
  tab.click("Start over")
  expect question(tab) == Asked {
    title: "Start over?",
    detail: "The clock goes back to Monday at 09:00, and your changes are lost.",
    yes: "Go back",
  }

  tab.click("Cancel")
  expect tab.texts(css(".clock")) == ["Mon 09:15"] and reserved(tab) == "Reserved for 15:00"
  expect tab.attribute("Drain A1", "aria-pressed") == "true"
}
