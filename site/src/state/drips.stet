// Scheduling drips, and the one that's being worked on.
import widgets/toasts
import ../rules/mosaic { ColumnIndex, Spot, column_count }
import ../rules/piece { most_drips }
import ../rules/water { Drip, Weight }
import ./gestures
import ./studio
import ./transport

// Undo can take the chosen drip away, so this may be past the end of the list.
pub var chosen_index = 0

pub live chosen = studio.piece.drips.get(@chosen_index)

// A new drip falls this many columns before the line gets to it, so that its ripple is heard.
const columns_of_warning = 4

// A paused line is put this far after a drip's fall, to show its ripple.
const columns_to_spread = 7

pub fn choose(index: Int) {
  @chosen_index = index
  show_ripple()
}

fn show_ripple() {
  drip = @chosen else return
  transport.set_stilled(false)
  if not transport.is_playing {
    transport.seek((drip.falls_at + columns_to_spread) % column_count)
  }
}

// Begins a drag by choosing the drip at a spot, or adding one there. Returns false if there's no
// room for another.
pub fn choose_or_add(spot: Spot) -> Bool {
  if studio.piece.drip_near(spot, @chosen_index) is some(index) {
    choose(index)
    return true
  }

  if studio.piece.drips.size == most_drips {
    toasts.show("The pool takes {most_drips} drips. Remove one to add another.")
    return false
  }

  falls_at = if transport.is_playing {
    transport.column
  } else {
    max(spot.column - columns_of_warning, 0)
  }

  drip = Drip { spot, falls_at, weight: @chosen?.weight else :medium }
  studio.adjust(piece => piece.add_drip(drip))
  choose(studio.piece.drips.size - 1)
  true
}

fn adjust(make_change: fn(edit Drip)) {
  var drip = copy @chosen else return
  make_change(edit drip)
  index = @chosen_index
  studio.adjust(piece => piece.replace_drip(index, drip))
  show_ripple()
}

// These two are parts of a drag, which its control finishes.
pub fn move_to(spot: Spot) { adjust(drip => drip.spot = spot) }

pub fn fall_at(column: ColumnIndex) { adjust(drip => drip.falls_at = column) }

// Unlike `in_one_step`, this joins a drag that was left unfinished, so one Undo takes back both.
pub fn weigh(weight: Weight) {
  adjust(drip => drip.weight = weight)
  gestures.finish()
}

pub fn remove_chosen() {
  if @chosen is none { return }
  index = @chosen_index
  gestures.in_one_step(() => studio.adjust(piece => piece.remove_drip(index)))
  @chosen_index = max(index - 1, 0)
}
