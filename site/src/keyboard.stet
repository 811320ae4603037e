// What each key does.
import widgets/shortcuts { Command }
import ./arrows { Arrow }
import ./dials
import ./help
import ./session

pub type Action = previous_sock | next_sock | fish_out | pause | mute | help

pub const commands: List<Command<Action>> = [
  Command { id: Action.previous_sock, label: "Pick the previous sock", keys: "a" },
  Command { id: Action.next_sock, label: "Pick the next sock", keys: "d" },
  Command { id: Action.fish_out, label: "Fish out", keys: "f" },
  Command { id: Action.pause, label: "Pause or resume", keys: "p" },
  Command { id: Action.mute, label: "Mute or unmute", keys: "m" },
  Command { id: Action.help, label: "Show these instructions", keys: "?" },
]

var listener = shortcuts.Listener()

pub fn press(event: KeyEvent) {
  if Arrow.for_key(event.key) is some(arrow) { press_arrow(arrow, event) }

  // A click on the wall, or on a disabled button, leaves nothing with the focus.
  if event.key == " " and event.target_is_self and session.is_playing { press_space(event) }

  command = @listener.press(event, commands) else return

  // A key that's held runs along the basket, but does anything else just once.
  if event.repeat and command is not (:previous_sock | :next_sock) { return }
  match command {
    :previous_sock => session.pick_along(-1)
    :next_sock => session.pick_along(1)
    :fish_out => session.fish_out()
    :pause => session.toggle_pause()
    :mute => session.toggle_mute()
    :help => help.open()
  }
}

pub fn release(event: KeyEvent) {
  if Arrow.for_key(event.key) is some(arrow) { dials.release(arrow, event.time_stamp) }
}

// Outside a game, or with Alt, Ctrl or Meta, an arrow is left to the browser.
fn press_arrow(arrow: Arrow, event: KeyEvent) {
  if session.current.phase != :running or event.alt or event.ctrl or event.meta { return }
  event.prevent_default()
  dials.press(arrow, event.time_stamp)
}

pub fn press_space(event: KeyEvent) {
  event.prevent_default()
  if not event.repeat { session.toss(dials.current) }
}
