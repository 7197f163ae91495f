// The keyboard's shortcuts.
import widgets/shortcuts { Command }
import ./game
import ./tools { Tool }

pub type Shortcut = pick_up(Tool) | drop_unfinished | hurry

pub live commands = all_commands().filter(command => applies(command.id))

var listener = shortcuts.Listener()

fn all_commands() -> List<Command<Shortcut>> {
  [
    Command { id: :pick_up(:bottle(:green)), label: "Green dye", keys: "1" },
    Command { id: :pick_up(:bottle(:pink)), label: "Pink dye", keys: "2" },
    Command { id: :pick_up(:bottle(:blue)), label: "Blue dye", keys: "3" },
    Command { id: :pick_up(:bottle(:amber)), label: "Amber dye", keys: "4" },
    Command { id: :pick_up(:dam), label: "Dam a stream", keys: "d" },
    Command { id: :pick_up(:drill), label: "Bore a test hole", keys: "b" },
    Command { id: :pick_up(:pencil(:passage)), label: "Sketch an open passage", keys: "o" },
    Command { id: :pick_up(:pencil(:pool)), label: "Sketch a pool", keys: "p" },
    Command { id: :pick_up(:pencil(:gravel)), label: "Sketch gravel", keys: "g" },
    Command { id: :pick_up(:junction), label: "Pin a junction", keys: "j" },
    Command { id: :drop_unfinished, label: "Drop an unfinished line or pin", keys: "escape" },
    Command { id: :hurry, label: "Hurry time along", keys: "h" },
  ]
}

fn applies(shortcut: Shortcut) -> Bool {
  if shortcut is :pick_up(tool) { tools.is_available(tool) } else { true }
}

pub fn press(event: KeyEvent) {
  shortcut = @listener.press(event, @commands) else return
  match shortcut {
    :pick_up(tool) => tools.pick_up(tool)
    :drop_unfinished => tools.drop_unfinished()
    :hurry => game.toggle_hurry()
  }
}
