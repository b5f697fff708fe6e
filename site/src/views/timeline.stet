// The strip over the pool, where drips are timed and the scanning line is moved by hand.
import ../rules/mosaic { column_count }
import ../state/drips
import ../state/overtones
import ../state/studio
import ../state/tools
import ../state/transport
import ./pointer { is_plain_press }

pub view Timeline() {
  <div class="timeline">
    <DripLane/>
    <input
      type="range"
      aria-label="Scanning line's column"
      min="1"
      max={column_count}
      value={transport.column + 1}
      on.input={overtones.scrub_to(value - 1)}
    />
  </div>
}

// Each drip hangs over the column where the line sets it off.
view DripLane() {
  // The drag's start, and the column that the drip fell at then.
  var grip: (F64, Int)? = none

  fn choose(index: Int) {
    tools.choose(:drip)
    drips.choose(index)
  }

  fn drag(event: PointerEvent) {
    (from, falls_at) = @grip else return
    columns = (event.client_x - from) / event.width * F64(column_count)
    drips.fall_at((F64(falls_at) + columns).round().to_int_clamped(0, column_count - 1))
  }

  fn let_go() {
    @grip = none
    studio.finish_gesture()
  }

  <div
    class="lane"
    on.pointermove={drag(event)}
    on.pointerup={let_go()}
    on.pointercancel={let_go()}
  >
    for index, drip in studio.piece.drips key index {
      <button
        class="plain drop"
        style.left="{(F64(drip.falls_at) + 0.5) * 100.0 / F64(column_count)}%"
        aria-label="Drip {index + 1} falls at column {drip.falls_at + 1}"
        aria-pressed={index == drips.chosen_index}
        on.click={choose(index)}
        on.pointerdown={
          choose(index)
          if is_plain_press(event) { @grip = (event.client_x, drip.falls_at) }
        }
        on.pointermove={}
      >
        "{index + 1}"
      </button>
    }
  </div>
}
