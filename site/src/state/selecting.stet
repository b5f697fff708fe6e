// What the artist does with a selection. The selection itself is part of the studio's draft.
import ../rules/area { Area, whole_pool }
import ../rules/mosaic { Spot }
import ./studio
import ./tools
import ./transport

pub var with_drips = true

// The corner that the latest drag began from.
var anchor: Spot? = none

// These two are the parts of a drag in the pool.
pub fn press(spot: Spot) { @anchor = spot }

pub fn drag_to(spot: Spot) {
  corner = @anchor else return
  studio.select(Area.between(corner, spot), @with_drips)
}

// Ends any drag, so that what follows is a step by itself.
fn begin() {
  tools.choose(:select)
  transport.settle()
}

pub fn select_all() {
  begin()
  studio.select(whole_pool, @with_drips)
}

pub fn set_with_drips(is_on: Bool) {
  @with_drips = is_on
  area = studio.selection?.area() else return
  begin()
  studio.select(area, is_on)
}

pub fn let_go() {
  tools.release()
  studio.let_go()
}
