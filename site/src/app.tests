import test_tabs { css, open_tab, wait }

with test_tabs

test "the clock runs at the chosen speed, and stops when it's paused" {
  tab = open_tab("/")
  wait(5.2s)
  expect tab.texts(css(".clock")) == ["Mon 09:10"]
  tab.click("Pause")
  wait(5s)
  expect tab.texts(css(".clock")) == ["Mon 09:10"]
  tab.click("15 min/s")
  wait(2.05s)
  expect tab.texts(css(".clock")) == ["Mon 09:40"]
}

test "a step pauses the clock" {
  tab = open_tab("/")
  tab.click("+15 min")
  wait(5s)
  expect tab.texts(css(".clock")) == ["Mon 09:15"] and tab.is_visible("Play")
}
