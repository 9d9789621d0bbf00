// The keyboard's shortcuts.
import widgets/shortcuts { Command, Listener }
import ./controls
import ./hand { Tool }
import ./session
import ./take_back

pub type Order =
  | pick(Tool)
  | take_back
  | light
  | next_sheet
  | same_sheet
  | toggle_oxygen
  | toggle_lamp
  | help

pub const commands: List<Command<Order>> = [
  Command { id: :pick(:drill), label: "Drill", keys: "1" },
  Command { id: :pick(:water), label: "Water", keys: "2" },
  Command { id: :pick(:awl), label: "Air holes", keys: "3" },
  Command { id: :pick(:cloth), label: "Cloth", keys: "4" },
  Command { id: :take_back, label: "Take back the latest stroke", keys: "z" },
  Command { id: :light, label: "Light an ember somewhere", keys: "e" },
  Command { id: :next_sheet, label: "Next sheet", keys: "n" },
  Command { id: :same_sheet, label: "Start this sheet again", keys: "r" },
  Command { id: :toggle_oxygen, label: "Show the oxygen", keys: "o" },
  Command { id: :toggle_lamp, label: "Dim the lamp", keys: "l" },
  Command { id: :help, label: "Help", keys: "?" },
]

var listener = Listener()

pub fn hear(event: KeyEvent) {
  order = @listener.press(event, commands) else return
  if event.repeat { return }
  match order {
    :pick(tool) => controls.pick(tool)
    :take_back => take_back.ask()
    :light => session.ask_for_ember()
    :next_sheet => session.choose(session.wanted_plan.next())
    :same_sheet => session.choose(session.wanted_plan)
    :toggle_oxygen => controls.toggle_oxygen()
    :toggle_lamp => controls.toggle_lamp()
    :help => controls.show_help(true)
  }
}
