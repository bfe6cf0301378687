import test_tabs { css }
import ../helpers {
  Hand, draft_maintenance, drawn_at, messages, open_paused, press, question, skip_quarters,
}

with test_tabs

// At 16:00 #107 can use B7 and B8, which leaves two idle machines for #110.
test "the form suggests the first free time, and says what booking it would do" {
  tab = open_paused()
  tab.click("Book maintenance")
  expect tab.texts(css(".verdict")) == [
    "No running job is in the way. #110 starts now. #107's reservation moves from 13:40 to 16:00.",
  ]
  expect tab.texts(css(".reserved small")) == ["Reserved for 13:40"]
  tab.click("Book it")
  expect drawn_at(tab, ".maintenance[aria-label*='A1']") == "rows 0 to 7, minutes 300 to 420"
  expect tab.texts(css(".reserved small"))[0] == "Reserved for 16:00"
  expect not tab.is_visible("Book it")
}

test "time that a running job was given is refused, and a later time is offered" {
  tab = open_paused()
  draft_maintenance(tab, "A1", "A8", "13:30")
  expect tab.texts(css(".verdict")) == ["#104 storm-ensemble was given A1–A8 until 13:40."]
  expect tab.is_disabled("Book it")
  tab.click("Move it to 14:00")
  expect not tab.is_disabled("Book it")
}

test "closing the form books nothing, and it opens again with its machines and length" {
  tab = open_paused()
  draft_maintenance(tab, "B7", "B8", "23:00")
  tab.type("For", "3 h")
  tab.click("48 h")
  expect drawn_at(tab, ".draft", hours: 48) == "rows 14 to 15, minutes 840 to 1020"
  tab.click("Close")
  expect tab.count(css(".draft")) == 0 and tab.count(css(".maintenance")) == 1
  expect messages(tab).is_empty()

  tab.click("Maintenance on B7–B8 from 12:00 to 15:00")
  expect tab.is_visible("Machines: B7–B8")
  expect tab.texts(css("#booking option:checked")) == ["09:00", "3 h"]
  tab.type("From", "23:00")
  tab.click("Book it")
  expect messages(tab) == [
    "Maintenance is booked on B7–B8 from 23:00 to Tue 02:00. #107 keeps its reservation for 13:40.",
  ]
}

test "the same maintenance can't be booked twice, and can be canceled" {
  tab = open_paused()
  tab.click("Book maintenance")
  tab.click("Book it")
  tab.click("Book maintenance")
  expect tab.is_visible("That's already booked.") and tab.is_disabled("Book it")
  tab.click("Call off A1–A8 from 14:00 to 16:00")
  expect tab.texts(css(".bookings span")) == ["Booked: B7–B8 from 12:00 to 15:00"]

  // The booking let #110 start, so #107 still needs B7 and B8. It's drawn on both sides of #110.
  expect tab.texts(css(".reserved small")) == ["Reserved for 15:00", "Reserved for 15:00"]
}

test "maintenance that's called off while under way ends then, and its past stays drawn" {
  tab = open_paused()
  skip_quarters(tab, 16)
  tab.click("Book maintenance")
  tab.click("Call off B7–B8 from 12:00 to 15:00")
  tab.click("Call it off")
  expect tab.is_visible("Maintenance on B7–B8 from 12:00 to 13:00")
  expect drawn_at(tab, ".maintenance") == "rows 14 to 15, minutes -60 to 0"
  expect drawn_at(tab, ".running[aria-label^='#110']") == "rows 14 to 15, minutes 0 to 480"
  expect tab.count(css(".bookings li")) == 0
}

test "maintenance that's called off at its first minute leaves nothing on the timeline" {
  tab = open_paused()
  skip_quarters(tab, 12)
  expect tab.count(css(".maintenance")) == 1
  tab.click("Book maintenance")
  tab.click("Call off B7–B8 from 12:00 to 15:00")
  tab.click("Call it off")
  expect tab.count(css(".maintenance")) == 0
}

test "a draft that the clock has overtaken is refused" {
  tab = open_paused()
  draft_maintenance(tab, "B8", "B8", "09:00")
  expect not tab.is_disabled("Book it")
  skip_quarters(tab, 1)
  expect tab.is_visible("That time has passed.") and tab.is_disabled("Book it")
}

test "a double click or a second Enter calls off only the booking that was chosen" {
  tab = open_paused()
  tab.click("Book maintenance")
  tab.click("Book it")
  expect tab.is_visible("#110 call-variants, running on B5–B6")
  tab.click("Book maintenance")
  press(tab, "Call off B7–B8 from 12:00 to 15:00", each(Hand.double_click, Hand.two_enters))
  expect tab.texts(css(".bookings span")) == ["Booked: A1–A8 from 14:00 to 16:00"]
  expect tab.is_visible("Maintenance on B7–B8 is canceled. #107 keeps its reservation for 16:00.")
  expect question(tab) is none

  tab.click("Call off A1–A8 from 14:00 to 16:00")
  expect tab.is_visible(
    "Maintenance on A1–A8 is canceled. #107's reservation moves from 16:00 to 13:40."
  )
}
