// The keyboard's shortcuts.
import browser
import widgets/menus
import widgets/shortcuts { Command }
import ../rules/mosaic { Brightness, brightest }
import ./gestures
import ./overtones
import ./selecting { Step }
import ./studio
import ./tools { Tool }
import ./transport

pub type Order =
  | play
  | rewind
  | still
  | tool(Tool)
  | loudness(Brightness)
  | scale
  | key
  | undo
  | redo
  | help

pub const commands: List<Command<Order>> = [
  Command { id: Order.play, label: "Play or pause", keys: "space" },
  Command { id: Order.rewind, label: "Back to the start", keys: "0" },
  Command { id: Order.still, label: "Still water", keys: "s" },
  Command { id: Order.scale, label: "Choose a scale", keys: "c" },
  Command { id: Order.key, label: "Choose its key", keys: "k" },
  Command { id: Order.undo, label: "Undo", keys: "mod+z" },
  Command { id: Order.redo, label: "Redo", keys: "mod+shift+z" },
  Command { id: Order.help, label: "Help", keys: "?" },
]
  + Tool.all.map(tool => Command { id: Order.tool(tool), label: tool.label, keys: tool.shortcut })
  + List.filled_by(brightest, i => Command {
    id: Order.loudness(i + 1),
    label: "Loudness {i + 1}",
    keys: "{i + 1}",
  })

pub type Edit = all | drips | paste | step(Step) | repeat | cut | copy_held | delete | let_go

const edits_at_any_time: List<Command<Edit>> = [
  Command { id: Edit.all, label: "Select all", keys: "mod+a" },
  Command { id: Edit.drips, label: "With drips", keys: "w" },
  Command { id: Edit.paste, label: "Paste", keys: "mod+v" },
]

const edits_of_held: List<Command<Edit>> = [
  Command { id: Edit.copy_held, label: "Copy", keys: "mod+c" },
  Command { id: Edit.cut, label: "Cut", keys: "mod+x" },
  Command { id: Edit.repeat, label: "Repeat", keys: "r" },
  Command { id: Edit.delete, label: "Delete", keys: "delete" },
  Command { id: Edit.delete, label: "Delete", keys: "backspace" },
  Command { id: Edit.let_go, label: "Let go", keys: "escape" },
]

const steps: List<Command<Edit>> =
  Step.all.map(step => Command { id: Edit.step(step), label: step.label, keys: step.shortcut })

pub const edits = edits_at_any_time + edits_of_held + steps

// The browser keeps the keys that have nothing to act on, and a slider keeps its arrows.
fn edits_in_force() -> List<Command<Edit>> {
  if studio.selection is none { return edits_at_any_time }
  if is_focus_in("[type=range]") { edits_at_any_time + edits_of_held } else { edits }
}

var listener = shortcuts.Listener()

// Someone who reached a control with Tab expects Space to press it. After a click, it plays. The
// pool has nothing to press, so its own `use_key` plays either way.
var is_tabbing = false

pub fn note_pointer() { @is_tabbing = false }

pub fn press(event: KeyEvent) {
  if event.key == "Tab" { @is_tabbing = true }
  if is_focus_in("[role=menu]") or (event.key == " " and @is_tabbing) { return }
  if @listener.press(event, edits_in_force()) is some(it) {
    if not event.repeat or it is :step(_) { make_edit(it) }
    return
  }

  order = @listener.press(event, commands) else return
  if not event.repeat or order is :undo | :redo { obey(order) }
  if order == :tool(:select) { Window.focus("pool") }
}

fn is_focus_in(selector: Literal) -> Bool { document.active_element?.closest(selector) is not none }

fn make_edit(it: Edit) {
  match it {
    :all => selecting.select_all()
    :drips => selecting.set_with_drips(not selecting.with_drips)
    :paste => selecting.paste()
    :step(step) => selecting.take_step(step)
    :repeat => selecting.repeat()
    :cut => selecting.cut()
    :copy_held => selecting.copy_held()
    :delete => selecting.delete()
    :let_go => selecting.let_go()
  }

  if it is :all | :paste and studio.selection is not none { Window.focus("pool") }
}

pub var is_help_open = false

pub fn close_help() { @is_help_open = false }

pub fn obey(order: Order) {
  match order {
    :play => transport.toggle()
    :rewind => transport.seek(0)
    :still => transport.set_stilled(not transport.is_stilled)
    :tool(tool) => tools.choose(tool)
    :loudness(brightness) => tools.choose_brightness(brightness)
    :scale => menus.open_menu("scale")
    :key => menus.open_menu("key")
    :undo => gestures.undo()
    :redo => gestures.redo()
    :help => @is_help_open = true
  }
}
