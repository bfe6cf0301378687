import test_tabs { css }
import ../helpers { book_the_evening, open_paused, starts, submit_job }

with test_tabs

test "the page opens on a job that would delay the top one" {
  tab = open_paused()
  expect tab.texts(css(".byline")) == ["Genomics · Priya asked for 2 machines for 8 h"]
  expect tab.texts(css(".answer p")) == [
    "It would delay the top job.",
    "It needs 2 machines, and 5 are idle. But its 8 h would last until 17:00, and #107 galaxy-merger has reserved 3 of them from 13:40. Maintenance takes 2 more before 17:00.",
  ]
  expect tab.texts(css(".obstacles li")) == [
    "A1–B3 Running #104, #106, #108",
    "B4–B6 Idle until the reservation at 13:40",
    "B7–B8 Idle until maintenance at 12:00",
  ]
  expect tab.texts(css(".machine-strip .held")) == ["B4", "B5", "B6"]
}

test "a job that maintenance blocks is told so" {
  tab = open_paused()
  tab.click("#111 cortex-model")
  expect tab.texts(css(".answer p")) == [
    "It would run into maintenance.",
    "It needs 4 machines, and 5 are idle. But its 6 h would last until 15:00, and maintenance takes 2 of them before then.",
  ]
}

test "a job that's short of machines is told who's ahead of it" {
  tab = open_paused()
  tab.click("#112 sea-ice")
  expect tab.texts(css(".answer p"))
    == ["Too few machines are idle.", "It needs 6 machines, and 5 are idle."]
  expect tab.texts(css(".place h3, .place li")) == [
    "Ranked 5 of 5",
    "Holds the reservation: #107",
    "From a lab that has used less than Climate: #111, #110, #113",
  ]
}

test "the top job is told its reserved start" {
  tab = open_paused()
  tab.click("#107 galaxy-merger, reserved on A1–B6")
  expect tab.texts(css(".headline")) == ["It's the top job, with room reserved for 13:40."]
  expect tab.texts(css(".machine-strip .free")) == ["B4", "B5", "B6"]
}

// B7 and B8 come out of maintenance at 15:00. The top job doesn't need them, and #111 needs more.
test "a waiting job is told when it's forecast to start" {
  tab = open_paused()
  expect tab.texts(css(".outlook"))
    == ["As it is, it would start at 15:00, if no other job arrived and each used all its hours."]
  tab.click("#107 galaxy-merger")
  expect tab.texts(css(".outlook"))
    == ["It will start by 13:40. Only the administrator can delay it."]
}

test "a job is told when a boost has gone ahead of it" {
  tab = open_paused()
  for name in ["#112 sea-ice", "#107 galaxy-merger"] {
    tab.click(name)
    tab.click("Boost")
  }

  tab.click("#113 crack-growth")
  expect tab.texts(css(".place li"))[..2]
    == ["Holds the reservation: #107", "Boosted by the administrator: #112"]
}

test "a job is told when the one that gave way to a boost is still ahead of it" {
  tab = open_paused()
  tab.click("#112 sea-ice")
  tab.click("Boost")
  tab.click("#113 crack-growth")
  expect tab.texts(css(".place li"))[..2]
    == ["Holds the reservation: #112", "Had to give up the reservation: #107"]
}

// Without A1, #107 needs 14 of the 15 machines at 15:00. B7 and B8 are back from maintenance by
// then, so it can spare one of B4 to B6 for as long as anyone likes.
test "a job isn't told that it would delay the top job when that could use other machines" {
  tab = open_paused()
  tab.click("Drain A1")
  submit_job(tab, width: 1)
  expect tab.texts(css(".headline")) == ["It slipped into a gap ahead of #107."]
  expect tab.texts(css(".reserved small"))[0] == "Reserved for 15:00"
}

test "a job is given a likelier start, unless that's the same as its forecast" {
  tab = open_paused()
  tab.click("#112 sea-ice")
  expect tab.texts(css(".likely")) == ["Jobs tend to end early, so around 15:20 is more likely."]
  book_the_evening(tab)
  tab.click("#107 galaxy-merger")
  expect starts(tab, "Likely")[0] == "#107 19:30" and starts(tab, "Forecast")[0] == "#107 19:30"
  expect tab.count(css(".likely")) == 0
}

test "a job is told which machines it would get and after what, and each number selects its job" {
  tab = open_paused()
  expect tab.texts(css(".behind")) == ["It would get B7–B8, after maintenance."]
  tab.click("#111 cortex-model")
  expect tab.texts(css(".behind")) == ["It would get A1–A4, after #104 and #107."]
  tab.click("#112 sea-ice")
  expect tab.texts(css(".behind")) == ["It would get A5–B2, after #106, #104, #107 and #113."]
  (number, name) = each(("#106", "#106 phonons"), ("#113", "#113 crack-growth"))
  tab.click(css(".behind button", text: number))
  expect tab.texts(css(".inspector h2")) == [name]
}

test "maintenance comes after the jobs that the top job is behind" {
  tab = open_paused()
  book_the_evening(tab)
  tab.click("#107 galaxy-merger")
  expect tab.texts(css(".behind"))
    == ["It would get A1–B6, after #106, #108, #104, #113, #110, #111 and maintenance."]
}
