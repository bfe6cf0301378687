import test_tabs { BrowserTab, css }
import ../helpers { drawn_at, open_paused }

with test_tabs

// The timeline runs from 05:00 to 17:00.
fn point_at(tab: BrowserTab, row: Int, hours: F64) {
  box = tab.bounding_box(css(".sketch"))
  tab.point_at(
    css(".sketch"),
    (hours - 5.0) / 12.0 * box.width,
    (F64(row) + 0.5) / 16.0 * box.height,
  )
}

test "a drag in any direction sets the draft, until the pointer is let go" {
  tab = open_paused()
  tab.click("Book maintenance")
  point_at(tab, 13, 11.2)
  tab.pointer_down()
  point_at(tab, 11, 10.1)
  tab.pointer_up()
  point_at(tab, 2, 15.2)
  expect drawn_at(tab, ".draft") == "rows 11 to 13, minutes 60 to 150"
  tab.click("Book it")
  expect tab.is_visible("Maintenance on B4–B6 from 10:00 to 11:30")
}

test "a drag stops at the present, and one over a running job is marked as refused" {
  tab = open_paused()
  tab.click("Book maintenance")
  point_at(tab, 11, 9.7)
  tab.pointer_down()
  point_at(tab, 10, 6.0)
  tab.pointer_up()
  expect drawn_at(tab, ".draft.refused") == "rows 10 to 11, minutes 0 to 60"
  expect tab.texts(css(".verdict")) == ["#108 fit-scans was given B3 until 12:15."]
}
