// The simulated clock counts whole minutes from midnight on the first Monday.

pub const hour = 60
pub const day = 24 * hour

const weekdays = ["Mon", "Tue", "Wed", "Thu", "Fri", "Sat", "Sun"]

pub type Minute = Int where 0 <= it <= 1 << 48

// A span includes `from` and leaves out `to`, so one may begin at the minute that another ends.
pub data Span { from: Int, to: Int }

pub fn Span.overlaps(self, other: Span) -> Bool {
  claim if @from < @to and other.from < other.to {
    result == any minute: Int { @has(minute) and other.has(minute) }
  }

  @from < other.to and other.from < @to
}

pub fn Span.has(self, minute: Int) -> Bool { @from <= minute < @to }

// What's left of it before and after the other.
pub fn Span.without(self, other: Span) -> List<Span> {
  claim every minute: Int {
    (any part in result { part.has(minute) }) == (@has(minute) and not other.has(minute))
  }

  [
    Span { from: @from, to: min(@to, other.from) },
    Span { from: max(@from, other.to), to: @to },
  ].filter(part => part.from < part.to)
}

pub fn weekday(minute: Int) -> Str { weekdays[minute / day % 7] }

pub fn time_of_day(minute: Int) -> Text {
  "{(minute % day / hour).zero_pad(2)}:{(minute % hour).zero_pad(2)}"
}

// Names the day too, unless it's the day of `now`.
pub fn moment(minute: Int, now: Int) -> Text {
  if minute / day == now / day { return time_of_day(minute) }
  days_ahead = minute / day - now / day
  named = "{weekday(minute)} {time_of_day(minute)}"
  if days_ahead < 7 { named } else { "{named} (in {days_ahead} days)" }
}

pub fn length(minutes: Int) -> Text {
  if minutes < hour { return "{minutes} min" }
  if minutes % hour == 0 { return "{minutes / hour} h" }
  "{minutes / hour} h {minutes % hour} min"
}

expect Span { from: 0, to: 61 }.overlaps(Span { from: 60, to: 90 })
expect not Span { from: 0, to: 60 }.overlaps(Span { from: 60, to: 90 })
expect moment(545, 0) == "09:05" and moment(day, day - 1) == "Tue 00:00"
expect moment(7 * day + 30, 6 * day) == "Mon 00:30"
expect length(45) == "45 min" and length(120) == "2 h" and length(135) == "2 h 15 min"
expect moment(8 * day, 600) == "Tue 00:00 (in 8 days)"
