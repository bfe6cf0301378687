import test_tabs { BoundingBox, BrowserTab, css, role }
import ../helpers { book_the_evening, drawn_at, open_paused, skip_quarters }

with test_tabs

test "each kind of block is drawn on its machines and over its time" {
  tab = open_paused()
  expect drawn_at(tab, ".finished[aria-label^='#101']") == "rows 0 to 7, minutes -240 to -140"
  expect drawn_at(tab, ".running[aria-label^='#104']") == "rows 0 to 7, minutes -140 to 280"
  expect drawn_at(tab, ".reserved") == "rows 0 to 13, minutes 280 to 480"
  expect drawn_at(tab, ".maintenance") == "rows 14 to 15, minutes 180 to 360"

  // Job 106 has had three of its six hours.
  expect tab.attribute(css("[aria-label^='#106'] .elapsed"), "style")?.contains("50") == true
}

test "a short job slips in ahead of the reservation, which stays where it was" {
  tab = open_paused()
  skip_quarters(tab, 1)
  expect drawn_at(tab, ".running[aria-label^='#114']") == "rows 11 to 11, minutes -5 to 115"
  expect tab.texts(css(".reserved small")) == ["Reserved for 13:40"]
  expect tab.count(css("[aria-label^='#114'] svg")) == 1
  expect tab.count(css("[aria-label^='#104'] svg")) == 0
}

test "zooming out shows the next day" {
  tab = open_paused()
  tab.click("48 h")
  expect tab.texts(css(".mark")) == ["Mon", "06:00", "12:00", "18:00", "Tue", "06:00", "12:00"]
}

test "each waiting job is drawn where and when it's forecast to run, until that's switched off" {
  tab = open_paused()
  tab.click("48 h")
  expect drawn_at(tab, ".reserved", hours: 48) == "rows 0 to 13, minutes 280 to 580"
  expect [110, 111, 113, 112].map(id => drawn_at(tab, ".forecast[aria-label^='#{id}']", hours: 48))
    == [
      "rows 14 to 15, minutes 360 to 840", "rows 0 to 3, minutes 580 to 940",
      "rows 4 to 11, minutes 580 to 760", "rows 4 to 9, minutes 760 to 1000",
    ]
  expect tab.count(css(".forecast")) == 4
  expect tab.attribute(css(".forecast[aria-label^='#113']"), "data-lab") == "materials"
  tab.click("#113 crack-growth, forecast on A5–B4")
  expect tab.texts(css(".inspector h2")) == ["#113 crack-growth"]

  tab.click(role(:switch, "Forecast"))
  expect tab.count(css(".forecast")) == 0
  expect drawn_at(tab, ".reserved", hours: 48) == "rows 0 to 13, minutes 280 to 580"
}

test "the reservation is drawn on the machines that the top job is forecast to get" {
  tab = open_paused()
  book_the_evening(tab)
  tab.click("24 h")
  expect drawn_at(tab, ".reserved", hours: 24) == "rows 0 to 13, minutes 630 to 930"
  tab.click(role(:switch, "Forecast"))
  expect tab.count(css(".reserved")) == 2
  for held in ["A1–B4", "B7–B8"] {
    expect tab.is_visible("#107 galaxy-merger, reserved on {held}")
  }
}

type Showing = whole | part | nothing

// How much of each of these is in sight, between the line that holds it and its block's borders.
fn showing(tab: BrowserTab, blocks: Str, item: Str) -> List<Showing> {
  areas = tab.bounding_boxes(css("{blocks}:has({item})"))
  lines = tab.bounding_boxes(css("{blocks} :has(> {item})"))
  boxes = tab.bounding_boxes(css("{blocks} {item}"))
  expect areas.size == boxes.size and lines.size == boxes.size
  List.filled_by(boxes.size, at => {
    (box, area) = (boxes[at], areas[at])
    inside = BoundingBox { ..area, x: area.x + 2.0, width: area.width - 4.0 }
    if not box.overlaps(lines[at]) or not box.overlaps(inside) { return Showing.nothing }
    if encloses(lines[at], box) and encloses(inside, box) { :whole } else { :part }
  })
}

// This allows for the browser's rounding.
fn encloses(outer: BoundingBox, inner: BoundingBox) -> Bool {
  outer.x - 0.1 <= inner.x
    and outer.y - 0.1 <= inner.y
    and inner.x + inner.width <= outer.x + outer.width + 0.1
    and inner.y + inner.height <= outer.y + outer.height + 0.1
}

test "at 48 hours no block shows part of a number, and a number comes before the gap icon" {
  set_time_limit(120s)
  tab = open_paused()
  skip_quarters(tab, 60)
  tab.click("48 h")
  tab.resize(1440, 900)
  block = ".area:has([aria-label='#110 call-variants, finished on B7–B8'])"
  expect tab.texts(css("{block} .id")) == ["#110"] and showing(tab, block, ".id") == [:whole]
  expect showing(tab, block, "svg") == [:nothing]
  expect showing(tab, ".area:has([aria-label^='#106'])", "svg") == [:whole]
  expect not showing(tab, ".area", ".id").has(:part)
  tab.resize(390, 844)
  expect not showing(tab, ".area", ".id").has(:part)
}

// A block shows its title or its caption only if it shows its whole number.
fn expect_no_scraps(tab: BrowserTab) {
  for words in [".title", "small"] {
    blocks = ".area:has([data-lab] {words})"
    numbers = showing(tab, blocks, ".id")
    expect numbers.size == tab.count(css(blocks))
    for at, shown in showing(tab, blocks, words) {
      expect numbers[at] == :whole or shown == :nothing
    }
  }
}

test "on Tuesday at 00:00 no two jobs overlap, and each shows its whole number or no text" {
  set_time_limit(120s)
  tab = open_paused()
  skip_quarters(tab, 60)
  tab.click("48 h")
  for (width, height) in [(1440, 900), (390, 844)] {
    tab.resize(width, height)
    blocks = tab.bounding_boxes(css(".block[data-lab]"))
    for at, block in blocks { expect not blocks[..at].any(other => other.overlaps(block)) }
    expect_no_scraps(tab)
    captions = showing(tab, ".area", "small")
    expect captions.any(shown => shown != :nothing) and captions.has(:nothing)
  }
}

test "the outline of a shorter request shows no text if it has no room for its number" {
  tab = open_paused()
  tab.click("48 h")
  tab.resize(1440, 900)
  expect showing(tab, ".area:has(.fits)", ".id") == [:whole]
  tab.resize(390, 844)
  expect showing(tab, ".area", ".words") == [:nothing]
}

test "no number is cut short or partly covered, at any zoom or width" {
  set_time_limit(480s)
  tab = open_paused()
  (drains, quarters) = each((0, 9), (0, 35), (3, 0))

  // With three drained, the reservation begins on a machine that a shorter request would get.
  for machine in 1..=drains { tab.click("Drain A{machine}") }
  skip_quarters(tab, quarters)
  for _ in 0..3 {
    tab.press("j")
    for zoom in ["12 h", "24 h", "48 h"] {
      tab.click(zoom)
      for width in [360, 390, 600, 900, 1440] {
        tab.resize(width, 900)
        expect not showing(tab, ".area", ".id").has(:part)
        expect_no_scraps(tab)
        if tab.count(css(".outline")) > 0 { expect_nothing_under_the_trial(tab) }
      }
    }
  }
}

fn expect_nothing_under_the_trial(tab: BrowserTab) {
  outlines = tab.bounding_boxes(css(".outline"))
  shown = showing(tab, ".area:has(.block)", ".id")
  for at, box in tab.bounding_boxes(css(".block .id")) {
    expect shown[at] == :nothing or not outlines.any(outline => outline.overlaps(box))
  }
}
