import test_tabs { css, open_tab, wait }
import ./helpers { draft_maintenance, open_paused, reserved, select, submit_job }

with test_tabs

test "the example in README.md runs as shown, however long the clock ran first" {
  tab = open_tab("/")
  wait(each(1s, 40s))
  for button in ["Pause", "Start over", "Go back"] { tab.click(button) }
  expect tab.texts(css(".clock")) == ["Mon 09:00"] and tab.is_visible("Play")
  select(tab, 110)
  expect tab.is_visible("It would delay the top job.")
  expect tab.is_visible("Would a shorter request start now?")
  expect tab.is_visible("Yes. Anything up to 4 h 30 min fits.")
  tab.click("Ask for 4 h 30 min and start now")
  expect tab.texts(css(".answer p")) == [
    "It slipped into a gap ahead of #107.",
    "It got B4–B5 at 09:00, after waiting 50 min. It has until 13:30.",
  ]
  expect reserved(tab) == "Reserved for 13:40"
}

test "the clock runs at the chosen speed, and stops when it's paused" {
  tab = open_tab("/")
  wait(5.2s)
  expect tab.texts(css(".clock")) == ["Mon 09:10"]
  tab.click("Pause")
  wait(5s)
  expect tab.texts(css(".clock")) == ["Mon 09:10"]
  tab.click("15 min/s")
  wait(2.05s)
  expect tab.texts(css(".clock")) == ["Mon 09:40"]
}

test "a step pauses the clock" {
  tab = open_tab("/")
  tab.click("+15 min")
  wait(5s)
  expect tab.texts(css(".clock")) == ["Mon 09:15"] and tab.is_visible("Play")
}

test "the keys step the clock and go round the queue" {
  tab = open_paused()
  tab.press("j")
  expect tab.texts(css(".inspector h2")) == ["#113 crack-growth"]
  for _ in 0..4 { tab.press("k") }
  expect tab.texts(css(".inspector h2")) == ["#112 sea-ice"]
  tab.press("s")
  tab.press("p")
  expect tab.texts(css(".clock")) == ["Mon 09:15"] and tab.is_visible("Pause")
  tab.press("?")
  expect tab.is_visible("Step 15 minutes")
}

test "starting over undoes the administrator's changes" {
  tab = open_paused()
  tab.click("Drain B8")
  tab.click("+15 min")
  expect tab.count(css(".out")) == 1
  tab.click("Start over")
  tab.click("Go back")
  expect tab.texts(css(".clock")) == ["Mon 09:00"] and tab.count(css(".out")) == 0
}

test "starting over goes back to the first job that was selected, with its own request" {
  tab = open_paused()
  select(tab, 111)
  tab.type("Try a shorter request", "30")
  tab.click("Start over")
  tab.click("Go back")
  expect tab.texts(css(".inspector h2")) == ["#110 call-variants"]
  expect tab.value("Try a shorter request") == "480"
}

test "the inspector leads on from a job that has started to the top of the queue" {
  tab = open_paused()
  tab.click("Ask for 4 h 30 min and start now")
  tab.click("Next in line")
  expect tab.texts(css(".inspector h2")) == ["#107 galaxy-merger"]
}

test "the page and its queue fit a phone, a tablet and a small laptop" {
  tab = open_paused()
  for width in [360, 800, 1160] {
    tab.resize(width, 800)
    expect not tab.overflows_horizontally(css("html"))
    expect not tab.overflows_horizontally(css(".queue"))
  }
}

test "a job with a long name doesn't push the queue's reasons off a phone" {
  tab = open_paused()
  tab.resize(360, 800)
  submit_job(tab, name: "protein_folding_batch_02")
  expect not tab.overflows_horizontally(css(".queue"))
}

test "the widest name fits in each panel that shows it" {
  set_time_limit(120s)
  (tab, widest) = (open_paused(), "W".repeat(24))
  tab.resize(each(360, 1160), 800)

  // The first of these starts on B4, and the second is boosted to the top.
  for width in [1, 14] { submit_job(tab, name: widest, width: width, requested: 240) }
  tab.click("Boost")
  draft_maintenance(tab, "B4", "B4", "09:00")
  for (name, place) in [("#115 {widest}", ".inspector h2"), ("#110 call-variants", ".detail")] {
    tab.click(css(".row-link", text: name))
    expect tab.has_text(css(place), widest) and tab.has_text(css(".verdict"), widest)
    for panel in ["html", ".queue", ".inspector", "#booking"] {
      expect not tab.overflows_horizontally(css(panel))
    }
  }
}

test "the page survives random use" {
  set_time_limit(120s)
  open_paused().run_random_steps(150)
}
