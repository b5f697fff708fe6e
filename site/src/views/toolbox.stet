// The tools, and the tiles to lay with them.
import icons { Icon }
import ../rules/colors { parts_of }
import ../rules/mosaic { Glaze, Tile, brightest }
import ../state/tools { Tool }

pub view Toolbox() {
  <div class="toolbox" class.selecting={tools.tool == :select}>
    <div class="tools" role="group" aria-label="Tool">
      for tool in Tool.all {
        <button class="ghost" aria-pressed={tools.tool == tool} on.click={tools.choose(tool)}>
          <ToolIcon tool={tool}/>
          {tool.label}
        </button>
      }
    </div>
    <div class="swatches" role="group" aria-label="Loudness">
      <small aria-hidden="true">"Loudness"</small>
      for brightness in reverse 1..=brightest {
        <Swatch
          tile={Tile { ..tools.brush, brightness }}
          is_chosen={tools.brush.brightness == brightness}
          label="Loudness {brightness}"
          on.choose={tools.choose_brightness(brightness)}
        />
      }
    </div>
    <div class="swatches glazes" role="group" aria-label="Glaze">
      <small aria-hidden="true">"Glaze"</small>
      for glaze in Glaze.all {
        <Swatch
          tile={Tile { brightness: 4, glaze }}
          is_chosen={tools.brush.glaze == glaze}
          label="Glaze: {glaze.name}"
          on.choose={tools.choose_glaze(glaze)}
        />
      }
    </div>
  </div>
}

view ToolIcon(tool: Tool) {
  match tool {
    :tile => <Icon name={icons.paintbrush}/>
    :hold => <Icon name={icons.move_horizontal}/>
    :erase => <Icon name={icons.eraser}/>
    :drip => <Icon name={icons.droplet}/>
    :select => <Icon name={icons.square_dashed}/>
  }
}

view Swatch(tile: Tile, is_chosen: Bool, label: Str, on.choose) {
  (red, green, blue) = parts_of(tile)

  <button
    class="plain swatch"
    style.background-color="rgb({red} {green} {blue})"
    aria-label={label}
    aria-pressed={is_chosen}
    data-tip={label}
    data-tip-side="right"
    on.click={on.choose()}
  ></button>
}
