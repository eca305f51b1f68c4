// The keyboard's way to score, for someone with a laptop or a video of the match.
import widgets/shortcuts { Command }
import ./matches
import ./rules/side { Names, Side }

pub type KeyAction = award(Side) | fault | undo

pub fn commands(names: Names) -> List<Command<KeyAction>> {
  [
    Command {
      id: KeyAction.award(:player),
      label: "Point for {names.as_shown(:player)}",
      keys: "1",
    },
    Command {
      id: KeyAction.award(:opponent),
      label: "Point for {names.as_shown(:opponent)}",
      keys: "2",
    },
    Command { id: KeyAction.fault, label: "Note a fault", keys: "f" },
    Command { id: KeyAction.undo, label: "Take it back", keys: "u" },
  ]
}

pub helper scoring_keys(names: Names, on.undo) {
  var listener = shortcuts.Listener()

  pub fn press(key: KeyEvent) {
    if key.repeat or matches.open_tab != :score { return }
    pressed = @listener.press(key, commands(names)) else return
    match pressed {
      :award(side) => matches.change_open(it => it.card.award(side))
      :fault => matches.change_open(it => it.card.fault())
      :undo => on.undo()
    }
  }
}
