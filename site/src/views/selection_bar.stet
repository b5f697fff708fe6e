// The selection's buttons, and what the page says about it.
import icons { Icon }
import ../rules/pitch { name_of }
import ../rules/selection { Count, Selection }
import ../rules/words { drips, tiles }
import ../state/selecting { Step }
import ../state/studio
import ../state/tools

pub view SelectionBar() {
  live is_empty = studio.selection is none

  <div class="selection-bar" class.idle={tools.tool != :select} role="group" aria-label="Selection">
    <div class="choosing">
      <button on.click={selecting.select_all()}>"Select all"</button>
      <label>
        <input
          type="checkbox"
          role="switch"
          checked={selecting.with_drips}
          on.change={selecting.set_with_drips(checked)}
        />
        "With drips"
      </label>
      <Edit label="Let go" is_disabled={@is_empty} on.press={selecting.let_go()}>
        <Icon name={icons.x}/>
      </Edit>
    </div>
    <div class="steps">
      for step in Step.all {
        <button
          aria-label={step.label}
          data-tip={step.label}
          disabled={@is_empty}
          on.click={selecting.take_step(step)}
        >
          <StepIcon step={step}/>
        </button>
      }
    </div>
    <div class="edits">
      <button disabled={@is_empty} on.click={selecting.repeat()}>"Repeat"</button>
      <Edit label="Cut" is_disabled={@is_empty} on.press={selecting.cut()}>
        <Icon name={icons.scissors}/>
      </Edit>
      <Edit label="Copy" is_disabled={@is_empty} on.press={selecting.copy_held()}>
        <Icon name={icons.files}/>
      </Edit>
      <Edit label="Paste" is_disabled={not selecting.can_paste} on.press={selecting.paste()}>
        <Icon name={icons.clipboard_paste}/>
      </Edit>
      <Edit label="Delete" is_disabled={@is_empty} on.press={selecting.delete()}>
        <Icon name={icons.trash_2}/>
      </Edit>
    </div>
  </div>
}

// A finger gets no tooltip, so a narrow screen shows the label too.
view Edit(label: Str, is_disabled: Bool, children: view(), on.press) {
  <button aria-label={label} data-tip={label} disabled={is_disabled} on.click={on.press()}>
    children()
    <span class="word">{label}</span>
  </button>
}

view StepIcon(step: Step) {
  match step {
    :left => <Icon name={icons.chevron_left}/>
    :right => <Icon name={icons.chevron_right}/>
    :up => <Icon name={icons.chevron_up}/>
    :down => <Icon name={icons.chevron_down}/>
    :octave_up => <Icon name={icons.chevrons_up}/>
    :octave_down => <Icon name={icons.chevrons_down}/>
  }
}

pub view SelectionSummary() {
  <span class="summary" role="status">
    if studio.selection is some(held) {
      "{extent_of(held)}: {both_of(held.count())}."
      if left_out(held.count_past_wall()) is some(words) { " " <em>"{words} past the wall."</em> }
    }
  </span>
}

fn extent_of(selection: Selection) -> Text {
  area = selection.area()
  (left, right) = (area.left + 1, area.right + 1)
  (bottom, top) = (name_of(area.bottom), name_of(area.top))
  columns = if left == right { "Column {left}" } else { "Columns {left} to {right}" }
  if bottom == top { "{columns}, {bottom}" } else { "{columns}, {bottom} to {top}" }
}

fn both_of(count: Count) -> Text { "{tiles(count.tiles)} and {drips(count.drips)}" }

fn left_out(count: Count) -> Text? {
  verb = if count.tiles + count.drips == 1 { "is" } else { "are" }
  match (count.tiles, count.drips) {
    (0, 0) => none
    (_, 0) => "{tiles(count.tiles)} {verb}"
    (0, _) => "{drips(count.drips)} {verb}"
    else => "{both_of(count)} {verb}"
  }
}
