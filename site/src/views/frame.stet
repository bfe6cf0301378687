// The geometry of the timeline, which has time across it and a row for each machine.
import ../rules/minutes { Span, hour }

pub table Zoom | hours: Int | hours_between_marks: Int {
  close        | 12         | 1
  day          | 24         | 2
  wide         | 48         | 6
}

// The time that's in view.
pub data Frame { span: Span, mark_every: Int }

// The present stays a third of the way across, and the schedule slides past it.
pub fn Frame.new(now: Int, zoom: Zoom) -> Frame {
  from = now - zoom.hours * hour / 3
  Frame {
    span: Span { from, to: from + zoom.hours * hour },
    mark_every: zoom.hours_between_marks * hour,
  }
}

// How far through `span` this minute is, from 0 to 100.
pub fn percent_through(span: Span, minute: Int) -> F64 {
  F64(minute.clamp(span.from, span.to) - span.from) * 100.0 / F64(span.to - span.from)
}

pub fn Frame.x(self, minute: Int) -> F64 { percent_through(@span, minute) }

// The hours that get a line and a label. There are none from before the clock began.
pub fn Frame.marks(self) -> List<Int> {
  first = max(@span.from, 0).ceil_div(@mark_every)
  List.filled_by(@span.to.ceil_div(@mark_every) - first, index => (first + index) * @mark_every)
}

expect Frame(540, :close).span == Span { from: 300, to: 1020 }
expect [0, 480, 2000].map(minute => Frame(540, :close).x(minute)) == [0.0, 25.0, 100.0]
expect Frame(540, :wide).marks() == [0, 360, 720, 1080, 1440, 1800, 2160]
