// The keyboard's shortcuts.
import widgets/shortcuts { Command }

import ./notice
import ./pencil
import ./plan
import ./play
import ./sending
import ./trail { March }

pub type Shortcut = march(March) | take_one_off | scout | draw | stop_drawing

pub const commands: List<Command<Shortcut>> = [
  Command { id: :march(1), label: "March 1", keys: "1" },
  Command { id: :march(2), label: "March 2", keys: "2" },
  Command { id: :march(3), label: "March 3", keys: "3" },
  Command { id: :march(4), label: "March 4", keys: "4" },
  Command { id: :take_one_off, label: "Take one off", keys: "backspace" },
  Command { id: :scout, label: "Send a scout", keys: "s" },
  Command { id: :draw, label: "Draw a rope or slide", keys: "d" },
  Command { id: :stop_drawing, label: "Stop drawing", keys: "escape" },
]

var listener = shortcuts.Listener()

pub fn press(event: KeyEvent) {
  if play.game.is_over() { return }

  shortcut = @listener.press(event, commands) else return
  match shortcut {
    :march(march) => plan.add_march(march)
    :take_one_off => plan.remove_last_march()
    :scout => sending.send_scout()
    :draw => pencil.toggle()
    :stop_drawing => {
      pencil.put_away()

      // Escape also dismisses any refusal, whether it's the pencil's or the planner's.
      notice.clear()
    }
  }
}
