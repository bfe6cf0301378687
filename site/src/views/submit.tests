import test_tabs { css }
import ../helpers { open_paused, skip_quarters, submit_job, withdraw }

with test_tabs

test "a submitted job is selected, and waits behind its lab's older job" {
  tab = open_paused()
  submit_job(tab, name: " thesis ", lab: "Genomics", width: 3)
  expect tab.texts(css(".inspector h2, .byline, .place h3, .place li")) == [
    "#114 thesis",
    "Genomics · Priya asked for 3 machines for 8 h",
    "Ranked 4 of 6",
    "Holds the reservation: #107",
    "From a lab that has used less than Genomics: #111",
    "Submitted earlier: #110",
  ]
}

test "a short job goes straight into the gap, and ends when its work does" {
  tab = open_paused()
  submit_job(tab, requested: 60, needed: 15)
  expect tab.is_visible("It got B4–B5 at 09:00, with no wait. It has until 10:00.")
  skip_quarters(tab, 1)
  expect tab.is_visible("It finished with 45 min to spare.")
}

test "a short job takes the lowest machines, even if a long one then has to wait for them" {
  tab = open_paused()
  withdraw(tab, [112, 113, 110, 111, 107])
  submit_job(tab, width: 2, requested: 180)
  expect tab.texts(css(".answer p")) == [
    "It started when its turn came.",
    "It got B4–B5 at 09:00, with no wait. It has until 12:00.",
  ]

  submit_job(tab, width: 3, requested: 480)
  expect tab.texts(css(".headline")) == ["It's the top job, with room reserved for 12:00."]
  expect tab.is_visible("Yes. Anything up to 3 h fits.")
}

test "a job needs a name, and canceling submits nothing" {
  tab = open_paused()
  tab.click("Submit a job")
  tab.type("Name", "  ")
  expect tab.is_disabled("Submit")
  tab.press_in("Name", "enter")
  tab.click("Cancel")
  expect tab.is_visible("Waiting (5)")
}

test "a visitor may submit a job that needs more machines than are in service" {
  tab = open_paused()
  tab.click("Drain A1")
  submit_job(tab, width: 16)
  expect tab.texts(css(".inspector h2, .headline"))
    == ["#114 my-experiment", "Too many machines are drained."]
}
