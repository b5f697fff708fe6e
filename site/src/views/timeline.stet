// The strip over the pool, where drips are timed and the scanning line is moved by hand.
import ../rules/mosaic { column_count }
import ../rules/water { Drip }
import ../state/drips
import ../state/gestures
import ../state/overtones
import ../state/studio
import ../state/tools
import ../state/transport
import ./pointer { is_plain_press }

pub view Timeline() {
  <div class="timeline">
    <DripLane/>
    <input
      type="range"
      aria-label="Scanning line's column"
      min="1"
      max={column_count}
      value={transport.column + 1}
      on.input={overtones.scrub_to(value - 1)}
    />
  </div>
}

// Which pointer holds which drip, and where they both were when the drag began.
data Grip { pointer: Int, index: Int, from: F64, falls_at: Int }

// Each drip hangs over the column where the line sets it off.
view DripLane() {
  var grip: Grip? = none

  fn choose(index: Int) {
    tools.choose(:drip)
    drips.choose(index)
  }

  fn press(event: PointerEvent, index: Int, drip: Drip) {
    if @grip is not none { return }
    choose(index)
    if is_plain_press(event) {
      @grip = Grip { pointer: event.id, index, from: event.client_x, falls_at: drip.falls_at }
    }
  }

  fn drag(event: PointerEvent) {
    held = @grip else return
    if held.pointer != event.id { return }
    columns = (event.client_x - held.from) / event.width * F64(column_count)
    drips.fall_at((F64(held.falls_at) + columns).round().to_int_clamped(0, column_count - 1))
  }

  fn release(event: PointerEvent) {
    if @grip?.pointer == event.id { end_drag() }
  }

  fn end_drag() {
    @grip = none
    gestures.finish()
  }

  // A held marker keeps its pointer, so that leaves the lane only if Undo takes the marker away.
  <div
    class="lane"
    on.pointermove={drag(event)}
    on.pointerup={release(event)}
    on.pointercancel={release(event)}
    on.pointerleave={release(event)}
  >
    for index, drip in studio.piece.drips key index {
      <button
        class="plain drop"
        style.left="{(F64(drip.falls_at) + 0.5) * 100.0 / F64(column_count)}%"
        aria-label="Drip {index + 1} falls at column {drip.falls_at + 1}"
        aria-pressed={index == drips.chosen_index}
        on.click={choose(index)}
        on.pointerdown={press(event, index, drip)}
        on.pointermove={}
        on.blur={if @grip?.index == index { end_drag() }}
      >
        "{index + 1}"
      </button>
    }
  </div>
}
