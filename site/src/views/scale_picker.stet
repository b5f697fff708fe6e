// Choosing a scale and its key. These are menus, since a closed select would take the letters that
// are the page's shortcuts.
import icons { Icon }
import widgets/menus { PickedWith }
import ../rules/pitch { letters }
import ../rules/scale { Mode }
import ../state/tuning

pub view ScalePicker() {
  <div class="scale-picker">
    <menus.Menu id="key" popup_label="Keys">
      view label() { <Choice title="Key" chosen={letters[tuning.scale.key]}/> }
      for index, letter in letters key index {
        <menus.RadioItem
          checked={tuning.scale.key == index}
          on.click={
            tuning.choose_key(index)
            return_to_pool(value)
          }
        >
          {letter}
        </menus.RadioItem>
      }
    </menus.Menu>
    <menus.Menu id="scale" popup_label="Scales">
      view label() { <Choice title="Scale" chosen={tuning.scale.mode.label}/> }
      for mode in Mode.all {
        <menus.RadioItem
          checked={tuning.scale.mode == mode}
          on.click={
            tuning.choose_mode(mode)
            return_to_pool(value)
          }
        >
          {mode.label}
        </menus.RadioItem>
      }
    </menus.Menu>
  </div>
}

view Choice(title: Str, chosen: Str) {
  <span class="choice"><small>{title}</small>" {chosen}"</span>
  <Icon name={icons.chevron_down}/>
}

// Otherwise the up and down arrows would open the menu again, and not step a selection.
fn return_to_pool(picked_with: PickedWith) {
  if picked_with == :pointer { Window.focus("pool") }
}
