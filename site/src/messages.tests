// The one message that follows a change: how long it stays, and what it may cover.
import test_tabs { BrowserTab, css, wait }
import ./helpers { drain_a1_to_a3, open_paused, submit_job }

with test_tabs

test "a message has only its ×, gets its full time, and never uncovers the one before" {
  tab = open_paused()
  tab.click("Drain B8")
  wait(5s)
  tab.click("Drain B8")
  wait(6s)
  expect tab.texts(css(".toast > *"))
    == ["B8 is back in service. #107 keeps its reservation for 13:40.", "×"]
  if each(true, false) { tab.click("Dismiss") } else { wait(2s) }
  expect tab.count(css(".toast")) == 0
}

fn expect_messages_out_of_the_way(tab: BrowserTab) {
  messages = tab.bounding_boxes(css(".toast"))
  expect messages.size == 1 and messages.all(message => 0.0 <= message.y <= 900.0 - message.height)
  for box in tab.bounding_boxes(css(".queue, .inspector button, .switch, .controls")) {
    expect not messages.any(message => message.overlaps(box))
  }
}

test "messages keep off the queue and the selected job's buttons, however long the queue is" {
  set_time_limit(120s)
  tab = open_paused()
  tab.resize(1440, 900)
  drain_a1_to_a3(tab)
  for _ in 0..each(0, 21) { submit_job(tab) }
  expect tab.is_visible("Boost") and tab.is_visible("Withdraw")
  expect_messages_out_of_the_way(tab)
  tab.scroll_by(css("html"), 0.0, 5000.0)
  expect tab.bounding_box(css("h1")).y < 0.0
  expect_messages_out_of_the_way(tab)
}
