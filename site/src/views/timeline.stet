// The strip over the pool, where the scanning line is moved by hand.
import ../rules/mosaic { column_count }
import ../state/transport

pub view Timeline() {
  <div class="timeline">
    <input
      type="range"
      aria-label="Scanning line's column"
      min="1"
      max={column_count}
      value={transport.column + 1}
      on.input={
        transport.seek(value - 1)
        transport.sound_briefly()
      }
    />
  </div>
}
