// What the viewer has switched on, and the tool that they've picked. These outlast any one sheet.
import ./hand { Tool }
import ./session

pub var tool = Tool.drill
pub var shows_oxygen = false
pub var is_lamp_low = false
pub var shows_help = false

pub fn pick(wanted: Tool) {
  @tool = wanted
  session.drop_reason()
}

pub fn toggle_oxygen() { @shows_oxygen = not @shows_oxygen }

pub fn toggle_lamp() { @is_lamp_low = not @is_lamp_low }

pub fn show_help(is_shown: Bool) { @shows_help = is_shown }
