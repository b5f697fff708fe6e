// The keyboard's shortcuts.
import browser
import widgets/shortcuts { Command }
import ../rules/mosaic { Brightness, brightest }
import ./overtones
import ./studio
import ./tools { Tool }
import ./transport

pub type Order = play | rewind | still | tool(Tool) | loudness(Brightness) | undo | redo | help

pub const commands: List<Command<Order>> = [
  Command { id: Order.play, label: "Play or pause", keys: "space" },
  Command { id: Order.rewind, label: "Back to the start", keys: "0" },
  Command { id: Order.still, label: "Still water", keys: "s" },
  Command { id: Order.undo, label: "Undo", keys: "mod+z" },
  Command { id: Order.redo, label: "Redo", keys: "mod+shift+z" },
  Command { id: Order.help, label: "Help", keys: "?" },
]
  + Tool.all.map(tool => Command { id: Order.tool(tool), label: tool.label, keys: tool.shortcut })
  + List.filled_by(brightest, i => Command {
    id: Order.loudness(i + 1),
    label: "Loudness {i + 1}",
    keys: "{i + 1}",
  })

var listener = shortcuts.Listener()

// Someone who reached a control with Tab expects Space to press it. After a click, it plays.
var is_tabbing = false

pub fn note_pointer() { @is_tabbing = false }

pub fn press(event: KeyEvent) {
  if event.key == "Tab" { @is_tabbing = true }
  if is_in_menu() or (event.key == " " and @is_tabbing) { return }
  order = @listener.press(event, commands) else return
  if not event.repeat or order is :undo | :redo { obey(order) }
}

fn is_in_menu() -> Bool { document.active_element?.closest("[role=menu]") is not none }

pub var is_help_open = false

pub fn close_help() { @is_help_open = false }

pub fn obey(order: Order) {
  match order {
    :play => transport.toggle()
    :rewind => transport.seek(0)
    :still => transport.set_stilled(not transport.is_stilled)
    :tool(tool) => tools.choose(tool)
    :loudness(brightness) => tools.choose_brightness(brightness)
    :undo => studio.step_back()
    :redo => studio.step_forward()
    :help => @is_help_open = true
  }
}
