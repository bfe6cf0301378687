import test_tabs { BrowserTab, css, open_tab }

// The page as it opens, on Monday at 09:00. simulation/opening.stet has its jobs.
pub fn open_paused() -> BrowserTab {
  tab = open_tab("/")
  tab.click("Pause")
  tab
}

pub fn skip_quarters(tab: BrowserTab, count: Int) {
  for _ in 0..count { tab.click("+15 min") }
}

pub type Hand = click | double_click | two_enters

pub fn press(tab: BrowserTab, target: Str, hand: Hand) {
  match hand {
    :click => tab.click(target)
    :double_click => tab.double_click(target)
    :two_enters => {
      tab.press_in(target, "enter")
      tab.press("enter")
    }
  }
}

// The title, the detail and the buttons of the question that's being asked, if there is one.
pub fn question(tab: BrowserTab) -> List<Text> {
  tab.texts(css("dialog.confirm :is(h2, p, .confirm-buttons button)"))
}

// Submits a job for Astronomy, which is named "job".
pub fn submit(tab: BrowserTab, width: Int, hours: Int) {
  tab.click("Submit a job")
  tab.type("Name", "job")
  tab.type("Machines needed", "{width}")
  tab.type("Time to ask for", "{hours * 60}")
  tab.click("Submit")
}

// Books A1–A8 from 17:30 for 2 h, which starts #110 and moves #107's reservation to 19:30.
pub fn book_the_evening(tab: BrowserTab) {
  tab.click("Book maintenance")
  tab.type("From", "17:30")
  tab.click("Book it")
}

// Measures where something is drawn with this many hours in view, in rows and in minutes from now.
pub fn drawn_at(tab: BrowserTab, selector: Str, hours: Int = 12) -> Text {
  style = tab.attribute(css(".area:has({selector})"), "style") else panic("an area has a style")
  from = share_of(hours * 60, style, "left") - hours * 20
  first = share_of(16, style, "top")
  last = first + share_of(16, style, "height") - 1
  "rows {first} to {last}, minutes {from} to {from + share_of(hours * 60, style, "width")}"
}

pub fn percent_filled(tab: BrowserTab, selector: Str) -> Int {
  style = tab.attribute(css("{selector} .bar i"), "style") else panic("a bar has a style")
  share_of(100, style, "width")
}

fn share_of(whole: Int, style: Str, property: Str) -> Int {
  rest = style.cut_text("{property}:").1 else panic("the style lacks a property")
  percent = rest.cut('%').0.trim().to_float() else panic("that isn't a percentage")
  (percent * F64(whole) / 100.0).round().to_int() else panic("that isn't a finite number")
}

pub fn table_rows(tab: BrowserTab, selector: Str) -> List<Text> {
  cells = tab.texts(css("{selector} tbody tr > *"))
  cells.chunks(tab.count(css("{selector} thead th"))).map(row => row.join(" | "))
}

// Each job's number down the queue, and its time in the column "Likely" or "Forecast".
pub fn starts(tab: BrowserTab, heading: Str) -> List<Text> {
  column = tab.texts(css(".queue thead th")).find(heading) else panic("there's no such column")
  tab.texts(css(".queue tbody tr > *"))
    .chunks(tab.count(css(".queue thead th")))
    .map(row => "{row[1].cut(' ').0} {row[column]}")
}

pub fn queue(tab: BrowserTab) -> Text {
  tab.texts(css(".queue .row-link")).map(name => "{name.cut(' ').0}").join(" ")
}

pub fn reserved(tab: BrowserTab) -> Text { tab.texts(css(".queue .why"))[0] }

pub fn messages(tab: BrowserTab) -> List<Text> { tab.texts(css(".toast > span")) }
