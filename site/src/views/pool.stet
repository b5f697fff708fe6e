// The pool: what's drawn over its picture, and how the pointer and the keys work in it.
import ../rules/area { Area }
import ../rules/mosaic { Spot, column_count }
import ../rules/pitch { frequency, letter_of, name_of, row_count }
import ../rules/sightline { tones_at }
import ../rules/water { in_tiles }
import ../state/studio
import ../state/tools
import ../state/transport
import ../state/tuning
import ./drip_markers { DripMarkers }
import ./floor_canvas { FloorCanvas }
import ./pointer { is_plain_press }
import ./selection_bar { SelectionSummary }

pub view Pool() {
  // Only the first pointer to come down draws, so a second finger can't scribble a line to itself.
  var held_pointer: Int? = none

  fn press(event: PointerEvent) {
    if not is_plain_press(event) or @held_pointer is not none { return }
    @held_pointer = event.id
    press_tool(event)
  }

  fn move(event: PointerEvent) {
    if @held_pointer is none or @held_pointer == event.id { move_tool(event) }
  }

  fn release(event: PointerEvent) {
    if @held_pointer == event.id { end_drag() }
  }

  fn end_drag() {
    @held_pointer = none
    tools.release()
  }

  <div
    id="pool"
    class="pool"
    role="application"
    aria-label="The pool. The arrow keys move, and Enter uses the tool."
    tabindex="0"
    on.pointerdown={press(event)}
    on.pointermove={move(event)}
    on.pointerup={release(event)}
    on.pointercancel={release(event)}
    on.pointerleave={tools.leave()}
    on.keydown={use_key(event)}
    on.blur={
      end_drag()
      tools.leave()
    }
  >
    <FloorCanvas/>
    <svg viewBox="0 0 {column_count} {row_count}" aria-hidden="true">
      <ScanningLine/>
      if studio.selection is some(held) { <Outline area={held.area()}/> }
      <DripMarkers/>
      if tools.cursor is some(spot) { <Cursor spot={spot}/> }
    </svg>
  </div>
}

// Only these two and `use_key` may use a tool, so that the views which draw the ripples can't.
fn press_tool(event: PointerEvent) {
  tools.press(Spot.nearest(column_under(event), row_under(event)))
}

fn move_tool(event: PointerEvent) { tools.move_to(column_under(event), row_under(event)) }

// A pointer that's dragging may be outside the pool, and more than a pool away is as far as any.
fn column_under(event: PointerEvent) -> Int {
  across = (event.x / event.width * F64(column_count)).floor()
  across.to_int_clamped(-column_count, 2 * column_count)
}

fn row_under(event: PointerEvent) -> Int {
  down = (event.y / event.height * F64(row_count)).floor()
  row_count - 1 - down.to_int_clamped(-row_count, 2 * row_count)
}

fn use_key(event: KeyEvent) {
  if event.ctrl or event.meta or event.alt { return }

  // The page's shortcuts step a selection.
  if studio.selection is not none and event.key.starts_with("Arrow") and not event.shift { return }
  match event.key {
    "ArrowLeft" => tools.nudge(-1, 0, event.shift)
    "ArrowRight" => tools.nudge(1, 0, event.shift)
    "ArrowUp" => tools.nudge(0, 1, event.shift)
    "ArrowDown" => tools.nudge(0, -1, event.shift)
    "Enter" => tools.press_at_cursor()
    // The page's shortcuts leave Space to a control that was reached with Tab, as the pool may be.
    " " => if not event.repeat { transport.toggle() }
    else => return
  }

  event.prevent_default()
  event.stop_propagation()
}

view Outline(area: Area) {
  <rect
    class="selection"
    x={area.left}
    y={row_count - 1 - area.top}
    width={area.width()}
    height={area.height()}
  />
}

view Cursor(spot: Spot) {
  <g class="cursor" transform="translate(0 {row_count - 1 - spot.row})">
    <rect class="row-guide" width={column_count} height="1"/>
    <rect x={spot.column} width="1" height="1" rx="0.2"/>
  </g>
}

// Each bead on the line is a tone, at the height of its pitch.
view ScanningLine() {
  live tones = tones_at(transport.time, studio.piece.mosaic, transport.water)

  <g class="scanner" transform="translate({in_tiles(transport.time)} 0)">
    <line class="halo" y2={row_count}/>
    <line y2={row_count}/>
    for row, tone in @tones key row {
      if tone is some(heard) {
        <circle
          cy={F64(row_count) - in_tiles(heard.height)}
          r={0.06 + 0.07 * F64(heard.brightness)}
        />
      }
    }
  </g>
}

// The rows of C and F are named, up the pool's left edge. A scale's rows are marked there too,
// since tiles may hide the floor.
pub view PitchScale() {
  <div class="pitches" aria-hidden="true">
    for row in [0, 7, 12, 19, 24, 31, 36, 43] {
      <span style.bottom="{percent_up(row)}%">{name_of(row)}</span>
    }
    for row in 0..row_count {
      if tuning.scale.mode != :any_note and tuning.scale.has(row) {
        <i class.key={letter_of(row) == tuning.scale.key} style.bottom="{percent_up(row)}%"></i>
      }
    }
  </div>
}

fn percent_up(row: Int) -> F64 { F64(row * 2 + 1) * 50.0 / F64(row_count) }

// Says what the tool does or holds, and where it is.
pub view Caption() {
  <p class="caption">
    <span>
      if studio.selection is none { {tools.tool.hint} }
      <SelectionSummary/>
    </span>
    <span class="place" aria-live="polite">
      if tools.cursor is some(spot) {
        "Column {spot.column + 1} · {name_of(spot.row)} · {frequency(F64(spot.row)).to_fixed(0)} Hz"
      }
    </span>
  </p>
}
