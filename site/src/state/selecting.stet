// What the artist does with a selection. The selection itself is part of the studio's draft.
import widgets/toasts
import ../rules/area { Area, Shift, whole_pool }
import ../rules/mosaic { Spot }
import ../rules/piece { most_drips }
import ../rules/selection { Selection }
import ./gestures
import ./studio
import ./tools
import ./transport

pub var with_drips = true

// A drag draws a rectangle from a corner, or carries the selection by a spot that's inside it.
type Grip = corner(Spot) | inside(Spot, Shift)

var grip: Grip? = none

// These two are the parts of a drag in the pool, which `tools.release` finishes.
pub fn press(spot: Spot) {
  @grip = match studio.selection {
    some(held) if held.area().has(spot) => Grip.inside(spot, held.shift)
    else => Grip.corner(spot)
  }
}

// The pointer may be past a wall.
pub fn drag_to(column: Int, row: Int) {
  match @grip else return {
    :corner(corner) => studio.select(Area.between(corner, Spot.nearest(column, row)), @with_drips)
    :inside(from, shift) => studio.move_selection(shift.plus(Shift {
      columns: column - from.column,
      rows: row - from.row,
    }))
  }
}

// The keys draw a rectangle a spot at a time, so one that has a corner at `from` is carried on.
pub fn stretch(from: Spot, to: Spot) {
  corner = studio.selection?.area().corner_opposite(from) else from
  take_up_tool()
  studio.select(Area.between(corner, to), @with_drips)
}

// Choosing the tool also ends any drag that's under way.
fn take_up_tool() {
  tools.choose(:select)
  transport.settle()
}

pub fn select_all() {
  take_up_tool()
  studio.select(whole_pool, @with_drips)
}

pub fn set_with_drips(is_on: Bool) {
  @with_drips = is_on
  area = studio.selection?.area() else return
  take_up_tool()
  studio.select(area, is_on)
}

pub fn let_go() {
  tools.release()
  studio.let_go()
}

pub table Step | label: Str       | shortcut: Literal | columns: Int | rows: Int {
  left         | "Left a column"  | "left"            | -1           | 0
  right        | "Right a column" | "right"           | 1            | 0
  up           | "Up a row"       | "up"              | 0            | 1
  down         | "Down a row"     | "down"            | 0            | -1
  octave_up    | "Up an octave"   | "pageup"          | 0            | 12
  octave_down  | "Down an octave" | "pagedown"        | 0            | -12
}

pub fn take_step(step: Step) {
  held = studio.selection else return
  shift = held.shift.plus(Shift { columns: step.columns, rows: step.rows })
  if not held.source.allows(shift) { return }
  take_up_tool()
  gestures.in_one_step(() => studio.move_selection(shift))
}

// This is the tab's own, and not the system's clipboard.
var copied: Selection? = none

pub live can_paste = @copied is not none

pub fn copy_held() {
  @copied = studio.selection else return
  toasts.show("Copied. Paste lays it at the line.", duration: 2s)
}

pub fn delete() {
  take_up_tool()
  gestures.in_one_step(() => studio.delete_selection())
}

pub fn cut() {
  copy_held()
  delete()
}

pub fn paste() {
  original = @copied else return
  lay_copy(original, original.shift_to_column(transport.column))
}

pub fn repeat() {
  held = studio.selection else return
  lay_copy(held, held.shift.plus(Shift { columns: held.source.width() }))
}

fn lay_copy(original: Selection, shift: Shift) {
  if not original.source.allows(shift) { return }
  take_up_tool()
  gestures.in_one_step(() => studio.lay_copy(original, shift, @with_drips))

  wanted = original.count().drips
  if studio.selection?.count().drips == wanted { return }
  drips = if wanted == 1 { "drip was" } else { "{wanted} drips were" }
  reason = if @with_drips { "the pool takes {most_drips} drips" } else { "With drips is off" }
  toasts.show("The copy's {drips} left out, since {reason}.")
}
