// What each key does.
import widgets/shortcuts { Command }
import ./aiming
import ./help
import ./session

pub type Action = previous_sock | next_sock | fish_out | pause | mute | help

pub const commands: List<Command<Action>> = [
  Command { id: Action.previous_sock, label: "Pick the previous sock", keys: "a" },
  Command { id: Action.next_sock, label: "Pick the next sock", keys: "d" },
  Command { id: Action.fish_out, label: "Fish out", keys: "f" },
  Command { id: Action.pause, label: "Pause or resume", keys: "p" },
  Command { id: Action.mute, label: "Mute or unmute", keys: "m" },
  Command { id: Action.help, label: "Show these instructions", keys: "?" },
]

var listener = shortcuts.Listener()

pub fn press(event: KeyEvent) {
  is_arrow = event.key.starts_with("Arrow") and not (event.alt or event.ctrl or event.meta)
  if is_arrow and session.current.phase == :running {
    event.prevent_default()
    aiming.hold(event)
  }

  // A click on the wall, or on a disabled button, leaves nothing with the focus.
  if event.key == " " and event.target_is_self and session.is_playing { press_space(event) }

  command = @listener.press(event, commands) else return

  // A key that's held runs along the basket, but does anything else just once.
  if event.repeat and command is not (:previous_sock | :next_sock) { return }
  match command {
    :previous_sock => session.pick_along(-1)
    :next_sock => session.pick_along(1)
    :fish_out => session.fish_out()
    :pause => session.toggle_pause()
    :mute => session.toggle_mute()
    :help => help.open()
  }
}

pub fn press_space(event: KeyEvent) {
  event.prevent_default()
  if not event.repeat { session.toss(aiming.current) }
}
