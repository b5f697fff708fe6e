// The tiles that are on offer for the examined note.
import ../rules/mosaic { column_count }
import ../rules/offer { Style, offer_for, offers_between }
import ../rules/scale { every_row }
import ./gestures
import ./overtones
import ./studio
import ./tuning

pub table Scope | label: Str {
  column        | "Column"
  note          | "Whole note"
  pool          | "Every note"
}

pub var style = Style.fuller
pub var scope = Scope.note
pub var is_outlined = true

live span = match @scope {
  :column => (overtones.examined, overtones.examined + 1)
  :note => (overtones.run.start, overtones.run.end)
  :pool => (0, column_count)
}

pub live in_column = offer_for(overtones.column, @style, tuning.scale)
pub live tiles = offers_between(studio.piece.mosaic, @span.0, @span.1, @style, tuning.scale)

// Whether there'd be something to offer, but for the scale.
pub live is_all_outside_scale = @tiles.is_empty()
  and tuning.scale.mode != :any_note
  and not offers_between(studio.piece.mosaic, @span.0, @span.1, @style, every_row).is_empty()

pub fn choose_style(chosen: Style) { @style = chosen }

pub fn choose_scope(chosen: Scope) { @scope = chosen }

pub fn set_outlined(is_on: Bool) { @is_outlined = is_on }

pub fn accept() {
  (start, end) = @span
  gestures.in_one_step(() => studio.take_offers(start, end, @style))
  overtones.examine(overtones.examined)
}
