// The tool in the artist's hand, and what it does to the pool.
import ../rules/mosaic { Brightness, Glaze, Spot, Tile, column_count, spots_between }
import ../rules/pitch { Row, row_count }
import ../rules/scale { every_row }
import ./drips
import ./gestures
import ./overtones
import ./selecting
import ./studio
import ./transport
import ./tuning

pub table Tool | label: Str | shortcut: Literal | hint: Str {
  tile         | "Tile"     | "t"               | "Drag to lay tiles. Higher rows are higher tones, and brighter tiles are louder."
  hold         | "Hold"     | "h"               | "Drag sideways to hold one flat tone, however your hand wanders."
  erase        | "Erase"    | "e"               | "Drag to lift tiles from the floor."
  drip         | "Drip"     | "d"               | "Click where a drip should land, or drag one. While it plays, a new drip falls at once."
  select       | "Select"   | "v"               | "Drag out a rectangle to select it, and then drag it from inside to move it."
}

pub var tool = Tool.tile
pub var brush = Tile { brightness: 5, glaze: :gold }

// The spot that the pointer or the arrow keys are on. It's a place on the floor whatever the water
// is doing, so that a ripple never decides where a tile goes.
var pointed: Spot? = none

// The rows that the tool reaches.
live reach = if @tool is :tile | :hold { tuning.scale } else { every_row }

// The spot that the tool would act on.
pub live cursor = @pointed?.in_scale(@reach)

// The last spot of the stroke that's under way.
var stroke: Spot? = none

pub live is_in_stroke = @stroke is not none

pub fn choose(chosen: Tool) {
  release()
  @tool = chosen
  if chosen != :select { studio.let_go() }
  if chosen == :drip { transport.unsettle() }
}

pub fn choose_brightness(brightness: Brightness) {
  @brush.brightness = brightness
  take_up_tiles()
}

pub fn choose_glaze(glaze: Glaze) {
  @brush.glaze = glaze
  take_up_tiles()
}

fn take_up_tiles() {
  if @tool != :hold { choose(:tile) }
}

pub fn press(spot: Spot) {
  release()
  if @tool == :drip and not drips.choose_or_add(spot) { return }
  if @tool == :select { selecting.press(spot) }
  @stroke = spot
  move_to(spot.column, spot.row)
}

// Only a selection can be dragged past a wall. Any other stroke stops there.
pub fn move_to(column: Int, row: Int) {
  // The Drip tool never lays or lifts a tile.
  claim if old @tool == :drip { lay never called and selecting.drag_to never called }

  spot = Spot.nearest(column, row)
  @pointed = spot
  if @tool != :drip { transport.settle() }
  last = @stroke else return
  match @tool {
    :tile => lay(last, spot, @brush)
    :hold => lay(last, Spot { ..spot, row: last.row }, @brush)
    :erase => lay(last, spot, none)
    :drip => drag_drip(last, spot)
    :select => selecting.drag_to(column, row)
  }
}

fn lay(from: Spot, to: Spot, tile: Tile?) {
  studio.draw(spots_between(from, to), tile)
  @stroke = to
  @pointed = to
  overtones.examine(to.column)
}

// A press that only chooses a drip may be a little off its middle, and mustn't move it.
fn drag_drip(from: Spot, to: Spot) {
  if to != from { drips.move_to(to) }
  @stroke = to
}

pub fn release() {
  @stroke = none
  gestures.finish()
}

pub fn leave() { @pointed = none }

const middle = Spot { column: column_count / 2, row: row_count / 2 }

// Where the arrow keys and Enter start from.
fn start_of_keys() -> Spot { @cursor else middle.in_scale(@reach) }

// Moves the cursor by a spot, and with `is_dragging` uses the tool on the way.
pub fn nudge(right: Int, up: Int, is_dragging: Bool) {
  from = start_of_keys()
  if is_dragging and @tool == :select {
    to = Spot.nearest(from.column + right, from.row + up)
    @pointed = to
    return selecting.stretch(from, to)
  }

  if is_dragging { press(from) }
  move_to(from.column + right, next_row(from.row, up))
  if is_dragging { release() }
}

// The cursor stays where it is if the tool reaches no further row that way.
fn next_row(row: Row, up: Int) -> Row {
  match up {
    1 => @reach.above(row) else row
    -1 => @reach.below(row) else row
    else => row
  }
}

pub fn press_at_cursor() {
  press(start_of_keys())
  release()
}
