// The strip under the pool, which names the note in each run of columns.
import ../rules/harmony { Run }
import ../rules/mosaic { column_count }
import ../rules/pitch { name_of }
import ../state/overtones
import ../state/transport

pub view NoteStrip() {
  <div class="notes" role="group" aria-label="Notes">
    for run in overtones.runs key run.start {
      if run.note is some(note) { <NoteButton run={run} name={name_of(note)}/> }
    }
    <i style.left="{percent(overtones.examined)}%"></i>
  </div>
}

view NoteButton(run: Run, name: Str) {
  label = if run.end - run.start == 1 {
    "{name} in column {run.end}"
  } else {
    "{name} in columns {run.start + 1} to {run.end}"
  }

  <button
    class="plain"
    class.sounding={transport.is_playing and run.has(transport.column)}
    class.narrow={run.end - run.start == 1}
    style.left="{percent(run.start)}%"
    style.width="{percent(run.end - run.start)}%"
    aria-label={label}
    aria-pressed={run.has(overtones.examined)}
    data-tip={label}
    on.click={overtones.examine(run.start)}
  >
    {name}
  </button>
}

fn percent(columns: Int) -> F64 { F64(columns) * 100.0 / F64(column_count) }
