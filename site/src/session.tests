import test_tabs { BrowserTab, css, open_tab, wait }
import ./helpers {
  Asked, drain_a1_to_a3, drawn_at, messages, open_paused, press, question, queue, reserved,
  skip_quarters, submit_job, withdraw, withdraw_selected,
}

with test_tabs

test "a drained machine finishes its job, and the reservation waits for another" {
  tab = open_paused()
  tab.click("Drain A1")
  expect tab.is_visible("A1 will take no more jobs. #107's reservation moves from 13:40 to 15:00.")
  expect drawn_at(tab, ".out") == "rows 0 to 0, minutes 280 to 480"
  expect tab.is_visible("#104 storm-ensemble, running on A1–A8")
  tab.click("Drain A1")
  expect tab.is_visible("A1 is back in service. #107's reservation moves from 15:00 to 13:40.")
  expect tab.count(css(".out")) == 0
}

test "a job that's too wide for what's left in service is told so" {
  tab = open_paused()
  drain_a1_to_a3(tab)
  tab.click("#107 galaxy-merger")
  expect tab.texts(css(".answer p, .outlook")) == [
    "Too many machines are drained.",
    "It needs 14 machines, and 13 are in service. It's passed over until enough return.",
    "It can't start while so many machines are drained.",
  ]
}

test "a job that drains made too wide takes the reservation back when the machines return" {
  tab = open_paused()
  drain_a1_to_a3(tab)
  expect queue(tab).starts_with("#111") and reserved(tab).starts_with("Reserved for 12:00")
  tab.click("Drain A3")
  expect tab.is_visible(
    "A3 is back in service. #111 loses its reservation for 12:00. #107 gets the reservation, for 15:00."
  )
  for name in ["A2", "A1"] { tab.click("Drain {name}") }
  expect queue(tab) == "#107 #111 #110 #113 #112" and reserved(tab) == "Reserved for 13:40"
}

test "a boosted job keeps the reservation from one that had it earlier, until the boost is removed" {
  tab = open_paused()
  drain_a1_to_a3(tab)
  tab.click("#111 cortex-model")
  tab.click("Boost")
  tab.click("Drain A3")
  expect queue(tab).starts_with("#111 #107") and reserved(tab).contains("Reserved for 12:00")
  tab.click("Remove boost")
  expect queue(tab).starts_with("#107 #111") and reserved(tab) == "Reserved for 15:00"
}

// With #111 gone, the drain that leaves #107 too wide would let #110 start.
fn about_to_start_a_job() -> BrowserTab {
  tab = open_paused()
  withdraw(tab, [111])
  for name in ["A1", "A2"] {
    tab.click("Drain {name}")
    expect not tab.is_visible("Drain it")
  }

  tab
}

test "a drain that would start a job asks first, and changes nothing if it's declined" {
  tab = about_to_start_a_job()
  tab.click("Drain A3")
  expect tab.is_visible("Drain A3?")
    and tab.is_visible(
      "#110 starts now. #107 loses its reservation for 15:00. #113 gets the reservation, for 13:40."
    )
  if each(true, false) { tab.click("Cancel") } else { tab.press("escape") }
  expect not tab.is_visible("Drain it") and tab.attribute("Drain A3", "aria-pressed") == "false"
  expect queue(tab) == "#107 #110 #113 #112" and reserved(tab) == "Reserved for 15:00"
}

test "a job that a drain started runs on, and the reservation is taken back for after it" {
  tab = about_to_start_a_job()
  tab.click("Drain A3")
  tab.click("Drain it")
  expect tab.is_visible("#110 call-variants, running on B4–B5")
  tab.click("Drain A3")
  expect queue(tab) == "#107 #113 #112" and reserved(tab) == "Reserved for 17:00"
}

test "a second Enter on a drain's yes doesn't return the machine" {
  tab = about_to_start_a_job()
  tab.press_in("Drain A3", "enter")
  press(tab, "Drain it", :two_enters)
  expect tab.attribute("Drain A3", "aria-pressed") == "true"
  expect queue(tab) == "#113 #107 #112" and reserved(tab) == "Reserved for 13:40"
}

test "the clock stands still while a drain asks, so that what it says stays true" {
  tab = about_to_start_a_job()
  tab.click("Play")
  tab.click("Drain A3")
  for key in ["s", "p"] { tab.press(key) }
  wait(5s)
  expect tab.is_visible("Drain it")
  tab.click("Cancel")
  expect tab.texts(css(".clock")) == ["Mon 09:00"] and tab.is_visible("Play")
}

test "a drain that starts no job leaves the clock running" {
  tab = open_tab("/")
  tab.click("Drain A1")
  expect tab.count(css(".out")) == 1 and tab.is_visible("Pause")
}

test "a boost takes the reservation, and removing it gives that back" {
  tab = open_paused()
  tab.click("#113 crack-growth")
  tab.click("Boost")
  tab.click("Boost it")
  expect tab.texts(css(".queue .row-link"))[..2] == ["#113 crack-growth", "#107 galaxy-merger"]
  expect tab.has_text(css(".toast"), "#107 loses its reservation for 13:40.")
  expect tab.texts(css(".queue .badge.primary")) == ["Boosted"]
  tab.click("Remove boost")
  expect tab.texts(css(".queue .row-link"))[0] == "#107 galaxy-merger"
}

// By 11:00 the gap job has taken Astronomy's usage past that of Neuroscience, whose job is #111.
test "removing a boost gives the reservation back, though usage has shifted since it was made" {
  tab = open_paused()
  submit_job(tab, width: 3, requested: 240, needed: 240)
  skip_quarters(tab, 8)
  tab.click("#113 crack-growth")
  tab.click("Boost")
  tab.click("Remove boost")
  expect tab.texts(css(".queue .row-link"))[..2] == ["#107 galaxy-merger", "#111 cortex-model"]
}

test "a boosted job that fits starts at once, and the administrator is told the cost" {
  tab = open_paused()
  tab.click("Boost")
  expect question(tab) is none
  expect tab.is_visible(
    "#110 is boosted. #110 starts now. #107's reservation moves from 13:40 to 15:00."
  )
  expect tab.texts(css(".headline")) == ["The administrator boosted it to the top."]
}

test "the administrator is told when a machine's return gives a job the reservation" {
  tab = open_paused()
  withdraw(tab, [110, 111, 112, 113])
  drain_a1_to_a3(tab)
  tab.click("Drain A3")
  expect tab.is_visible("A3 is back in service. #107 gets the reservation, for 15:00.")
}

test "withdrawing every job leaves an empty queue" {
  tab = open_paused()
  withdraw(tab, [110, 111, 112, 113, 107])
  expect tab.is_visible("Nobody is waiting.") and tab.is_visible("Waiting (0)")
  expect tab.is_visible("Select a job in the queue or on the schedule to find out.")
  expect tab.count(css(".reserved")) == 0
}

test "a withdrawal always asks first, and stops the clock" {
  tab = open_paused()
  tab.click("#107 galaxy-merger")
  tab.click("Play")
  tab.click("Withdraw")
  expect question(tab) == Asked {
    title: "Withdraw #107?",
    detail: "#107 loses its reservation for 13:40. #111 gets the reservation, for 12:00.",
    yes: "Withdraw it",
  }

  wait(5s)
  tab.click("Cancel")
  wait(5s)
  expect queue(tab) == "#107 #111 #110 #113 #112"
  expect tab.texts(css(".clock")) == ["Mon 09:00"] and tab.is_visible("Play")
  press(tab, "Withdraw", :two_enters)
  expect queue(tab) == "#107 #111 #110 #113 #112"
  withdraw_selected(tab)
  expect queue(tab) == "#111 #110 #113 #112"
}

test "a message has only its ×, gets its full time, and never uncovers the one before" {
  tab = open_paused()
  tab.click("Drain B8")
  wait(5s)
  tab.click("Drain B8")
  wait(6s)
  expect tab.texts(css(".toast > *"))
    == ["B8 is back in service. #107 keeps its reservation for 13:40.", "×"]
  if each(true, false) { tab.click("Dismiss") } else { wait(2s) }
  expect tab.count(css(".toast")) == 0
}

test "a double click doesn't say yes, even when the yes appears under the pointer" {
  tab = open_paused()
  tab.resize(390, 800)
  tab.click("#107 galaxy-merger")
  tab.click("Withdraw")
  yes = tab.bounding_box("Withdraw it")
  tab.click("Cancel")
  tab.scroll_by(css(".inspector"), 0.0, tab.bounding_box("Withdraw").y - yes.y)
  button = tab.bounding_box("Withdraw")
  (x, y) = (button.x + button.width / 2.0, button.y + button.height / 2.0)
  expect yes.x < x < yes.x + yes.width and yes.y < y < yes.y + yes.height
  tab.double_click("Withdraw")
  expect question(tab)?.title == "Withdraw #107?"
  tab.click("Cancel")
  expect queue(tab) == "#107 #111 #110 #113 #112"
}

test "a withdrawal asks even when nothing else would change" {
  tab = open_paused()
  withdraw(tab, [110, 111, 112, 113])
  drain_a1_to_a3(tab)
  tab.click("#107 galaxy-merger")
  tab.click("Withdraw")
  expect question(tab) == Asked { title: "Withdraw #107?", detail: none, yes: "Withdraw it" }
  tab.click("Withdraw it")
  expect messages(tab) == ["#107 is withdrawn."]
}
