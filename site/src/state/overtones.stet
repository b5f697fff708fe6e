// The note in each column, and the one that's being examined.
import ../rules/harmony { note_of, runs_of }
import ../rules/mosaic { ColumnIndex }
import ./studio
import ./transport

pub live notes = studio.piece.mosaic.columns.map(note_of)
pub live runs = runs_of(@notes)

// This stays put while the piece plays, so that a note can be worked on as it goes round.
pub var examined: ColumnIndex = transport.column

pub live column = studio.piece.mosaic.columns[@examined]
pub live note = @notes[@examined]
pub live run = @runs.first_where(it => it.has(@examined)) else panic("the runs cover every column")

pub fn show(index: ColumnIndex) { @examined = index }

// Shows a column, and lets it be heard.
pub fn examine(index: ColumnIndex) {
  @examined = index
  transport.audition(index)
}

// Examines a column that the line has been moved to, with the water as it is there.
pub fn scrub_to(index: ColumnIndex) {
  @examined = index
  transport.seek(index)
  transport.sound_briefly()
}
