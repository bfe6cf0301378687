// The steps that page tests share, and their ways of reading the page back.
import test_tabs { BrowserTab, css, open_tab }
import ./rules/machines { Machine, all_machines }

// The page as it opens, on Monday at 09:00. simulation/opening.stet has its jobs.
pub fn open_paused() -> BrowserTab {
  tab = open_tab("/")
  tab.click("Pause")
  tab
}

pub fn skip_quarters(tab: BrowserTab, count: Int) {
  for _ in 0..count { tab.click("+15 min") }
}

pub type Hand = click | double_click | two_enters

pub fn press(tab: BrowserTab, target: Str, hand: Hand) {
  match hand {
    :click => tab.click(target)
    :double_click => tab.double_click(target)
    :two_enters => {
      tab.press_in(target, "enter")
      tab.press("enter")
    }
  }
}

pub data Asked { title: Text, detail: Text?, yes: Text }

// The question that's being asked, if there is one. Its other button has to be "Cancel".
pub fn question(tab: BrowserTab) -> Asked? {
  match tab.texts(css("dialog.confirm :is(h2, p, .confirm-buttons button)")) {
    [] => none
    [title, "Cancel", yes] => Asked { title, detail: none, yes }
    [title, detail, "Cancel", yes] => Asked { title, detail, yes }
    else => panic("a question has a title, at most one detail, and two buttons")
  }
}

// Whatever isn't given stays as the form has it: Astronomy's "my-experiment", which asks for 2
// machines for 8 h and really takes 2 h. Times are in minutes.
pub fn submit_job(
  tab: BrowserTab,
  name: Str? = none,
  lab: Str? = none,
  width: Int? = none,
  requested: Int? = none,
  needed: Int? = none,
) {
  tab.click("Submit a job")
  if name is some(text) { tab.type("Name", text) }
  if lab is some(title) { tab.type("Lab to charge", title) }
  if width is some(count) { tab.type("Machines needed", "{count}") }
  if requested is some(time) { tab.type("Time to ask for", "{time}") }
  if needed is some(time) { tab.type("Time it really takes", "{time}") }
  tab.click("Submit")
}

// Selects a job by its row in the table that's showing.
pub fn select(tab: BrowserTab, id: Int) { tab.click(css(".row-link", showing: "#{id} ")) }

pub fn withdraw(tab: BrowserTab, ids: [Int]) {
  for id in ids {
    select(tab, id)
    withdraw_selected(tab)
  }
}

pub fn withdraw_selected(tab: BrowserTab) {
  tab.click("Withdraw")
  tab.click("Withdraw it")
}

// This leaves 13 machines in service, so the top job, #107, is too wide.
pub fn drain_a1_to_a3(tab: BrowserTab) {
  for name in ["A1", "A2", "A3"] { tab.click("Drain {name}") }
}

// Opens the form and fills it in, but doesn't book anything.
pub fn draft_maintenance(tab: BrowserTab, first: Str, last: Str, from: Str) {
  tab.click("Book maintenance")

  // Neither end of the slider can pass the other, so the first is moved out of the way.
  tab.type("First machine", "0")
  tab.type("Last machine", "{machine_named(last)}")
  tab.type("First machine", "{machine_named(first)}")
  tab.type("From", from)
}

fn machine_named(name: Str) -> Machine {
  all_machines().first_where(machine => machines.name(machine) == name)
    else panic("no such machine")
}

// The form opens with a length of 2 h.
pub fn book_maintenance(tab: BrowserTab, first: Str, last: Str, from: Str) {
  draft_maintenance(tab, first, last, from)
  tab.click("Book it")
}

// Books A1–A8 from 17:30 for 2 h, which starts #110 and moves #107's reservation to 19:30.
pub fn book_the_evening(tab: BrowserTab) { book_maintenance(tab, "A1", "A8", "17:30") }

// Measures where something is drawn with this many hours in view, in rows and in minutes from now.
pub fn drawn_at(tab: BrowserTab, selector: Str, hours: Int = 12) -> Text {
  style = tab.attribute(css(".area:has({selector})"), "style") else panic("an area has a style")
  from = share_of(hours * 60, style, "left") - hours * 20
  first = share_of(16, style, "top")
  last = first + share_of(16, style, "height") - 1
  "rows {first} to {last}, minutes {from} to {from + share_of(hours * 60, style, "width")}"
}

pub fn percent_filled(tab: BrowserTab, selector: Str) -> Int {
  style = tab.attribute(css("{selector} .bar i"), "style") else panic("a bar has a style")
  share_of(100, style, "width")
}

fn share_of(whole: Int, style: Str, property: Str) -> Int {
  rest = style.cut_text("{property}:").1 else panic("the style lacks a property")
  percent = rest.cut('%').0.trim().to_float() else panic("that isn't a percentage")
  (percent * F64(whole) / 100.0).round().to_int() else panic("that isn't a finite number")
}

fn table_cells(tab: BrowserTab, selector: Str) -> List<List<Text>> {
  cells = tab.texts(css("{selector} tbody tr > *"))
  cells.chunks(tab.count(css("{selector} thead th"))).map(row => row.list())
}

pub fn table_rows(tab: BrowserTab, selector: Str) -> List<Text> {
  table_cells(tab, selector).map(row => row.join(" | "))
}

// Each job's number down the queue, and its time in the column "Likely" or "Forecast".
pub fn starts(tab: BrowserTab, heading: Str) -> List<Text> {
  column = tab.texts(css(".queue thead th")).find(heading) else panic("there's no such column")
  table_cells(tab, ".queue").map(row => "{row[1].cut(' ').0} {row[column]}")
}

pub fn job_numbers(tab: BrowserTab, selector: Str) -> Text {
  tab.texts(css("{selector} .row-link")).map(name => "{name.cut(' ').0}").join(" ")
}

pub fn queue(tab: BrowserTab) -> Text { job_numbers(tab, ".queue") }

pub fn reserved(tab: BrowserTab) -> Text { tab.texts(css(".queue .why"))[0] }

pub fn messages(tab: BrowserTab) -> List<Text> { tab.texts(css(".toast > span")) }
