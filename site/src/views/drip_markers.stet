// The drips, as they're drawn over the pool.
import ../rules/mosaic { column_count }
import ../rules/pitch { row_count }
import ../rules/water { Drip }
import ../state/drips
import ../state/studio
import ../state/tools
import ../state/transport

// A falling drop is seen for this many columns before it lands.
const columns_to_fall = 2.5

pub view DripMarkers() {
  for index, drip in studio.piece.drips key index {
    if tools.tool == :drip {
      <Marker drip={drip} number={index + 1} is_chosen={index == drips.chosen_index}/>
    } else if tools.tool == :select {
      <Marker
        drip={drip}
        number={index + 1}
        is_chosen={studio.selection?.holds_drip(index) == true}
      />
    }
    if transport.is_playing and not transport.is_stilled { <FallingDrop drip={drip}/> }
  }
}

fn center_of(drip: Drip) -> (F64, F64) {
  (F64(drip.spot.column) + 0.5, F64(row_count - drip.spot.row) - 0.5)
}

// A thread joins where a drip lands to when it falls, on the strip above.
view Marker(drip: Drip, number: Int, is_chosen: Bool) {
  (x, y) = center_of(drip)

  <g class="marker" class.chosen={is_chosen}>
    <line x1={F64(drip.falls_at) + 0.5} y1="0" x2={x} y2={y}/>
    <circle cx={x} cy={y} r="1"/>
    <text x={x} y={y}>"{number}"</text>
  </g>
}

// It's seen from above, so it shrinks and sharpens as it falls.
view FallingDrop(drip: Drip) {
  (x, y) = center_of(drip)
  height = (F64(column_count) - drip.age_at(transport.time)) / columns_to_fall

  if height < 1.0 {
    <circle
      class="falling"
      cx={x}
      cy={y}
      r={0.3 + 1.6 * height * height}
      opacity={0.9 * (1.0 - height)}
    />
  }
}
