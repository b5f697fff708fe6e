// The selection's buttons, and what the page says about it.
import icons { Icon }
import ../rules/pitch { name_of }
import ../rules/selection { Count, Selection }
import ../state/library
import ../state/selecting
import ../state/studio
import ../state/tools

pub view SelectionBar() {
  live is_empty = studio.selection is none

  <div class="selection-bar" class.idle={tools.tool != :select} role="group" aria-label="Selection">
    <div class="choosing">
      <button on.click={selecting.select_all()}>"Select all"</button>
      <label>
        <input
          type="checkbox"
          role="switch"
          checked={selecting.with_drips}
          on.change={selecting.set_with_drips(checked)}
        />
        "With drips"
      </label>
      <button aria-label="Let go" data-tip="Let go" disabled={@is_empty} on.click={selecting.let_go()}>
        <Icon name={icons.x}/><span class="word">"Let go"</span>
      </button>
    </div>
  </div>
}

pub view SelectionSummary() {
  <span class="summary" role="status">
    if studio.selection is some(held) { "{extent_of(held)}: {both_of(held.count())}." }
  </span>
}

fn extent_of(selection: Selection) -> Text {
  area = selection.area()
  (left, right) = (area.left + 1, area.right + 1)
  (bottom, top) = (name_of(area.bottom), name_of(area.top))
  columns = if left == right { "Column {left}" } else { "Columns {left} to {right}" }
  if bottom == top { "{columns}, {bottom}" } else { "{columns}, {bottom} to {top}" }
}

fn both_of(count: Count) -> Text {
  "{library.tiles(count.tiles)} and {count.drips.with_noun("drip", "drips")}"
}
