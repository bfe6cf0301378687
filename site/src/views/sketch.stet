// While maintenance is being booked, this covers the timeline, and a drag across it sets the draft.
import ../rules/machines { Machine, Stretch, machine_count }
import ../rules/minutes { Span }
import ../session
import ./booking { next_slot, slot }
import ./frame { Frame }
import ./timeline { Area }

// One machine's half hour, beginning at `from`.
data Cell { machine: Machine, from: Int }

pub view Sketch(frame: Frame) {
  var anchor: Cell? = none

  fn stretch_to(corner: Cell) {
    start = @anchor else return
    booking.set_draft(
      Stretch {
        first: min(start.machine, corner.machine),
        last: max(start.machine, corner.machine),
      },
      Span { from: min(start.from, corner.from), to: max(start.from, corner.from) + slot },
    )
  }

  <Area frame={frame} rows={booking.draft.machines} span={booking.draft.span}>
    <div class="draft" class.refused={not booking.can_book}></div>
  </Area>
  <div
    class="sketch"
    aria-hidden="true"
    on.pointerdown={
      if event.button != 0 { return }
      @anchor = cell_under(event, frame, session.now)
      stretch_to(cell_under(event, frame, session.now))
    }
    on.pointermove={stretch_to(cell_under(event, frame, session.now))}
    on.pointerup={@anchor = none}
    on.pointercancel={@anchor = none}
  ></div>
}

// A pointer that's off the timeline, or over the past, counts as on the nearest cell that's ahead.
fn cell_under(pointer: PointerEvent, frame: Frame, now: Int) -> Cell {
  extent = frame.span.to - frame.span.from
  offset = (pointer.x / pointer.width * F64(extent)).floor().to_int_clamped(0, extent - 1)
  row = (pointer.y / pointer.height * F64(machine_count)).floor()
  Cell {
    machine: row.to_int_clamped(0, machine_count - 1),
    from: max((frame.span.from + offset) / slot * slot, next_slot(now)),
  }
}
