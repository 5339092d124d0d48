// The keyboard's shortcuts, and the help that lists them.
import widgets/shortcuts { Command }
import ./desk
import ./drafting
import ./narrowing
import ./rules/neighbors { Side }
import ./screen

pub type Action = next | previous | neighbor(Side) | search | rank | mark | clear | help

pub const commands: List<Command<Action>> = [
  Command { id: :next, label: "Next row", keys: "j" },
  Command { id: :previous, label: "Previous row", keys: "k" },
  Command { id: :neighbor(:below), label: "One mark less", keys: "left" },
  Command { id: :neighbor(:above), label: "One mark more", keys: "right" },
  Command { id: :rank, label: "Type the answer you’re marking", keys: "t" },
  Command { id: :mark, label: "Mark it, or go back to the form", keys: "m" },
  Command { id: :search, label: "Search", keys: "/" },
  Command { id: :clear, label: "Clear the filters", keys: "c" },
  Command { id: :help, label: "Help", keys: "?" },
]

var listener = shortcuts.Listener()
pub var shows_help = false

pub fn show_help(is_shown: Bool) { @shows_help = is_shown }

pub fn press(event: KeyEvent) {
  chosen = @listener.press(event, commands) else return
  match chosen {
    :next => desk.move_by(1)
    :previous => desk.move_by(-1)
    :neighbor(side) => if desk.boundary?.neighbor(side) is some(answer) { desk.open(answer.id) }
    :search => {
      screen.show_facets(true)
      Window.focus("search")
    }
    :rank => {
      // On a small screen, whatever is open covers the field. A form is only put aside.
      screen.show_facets(false)
      if screen.is_small { desk.close() }
      Window.focus("match")
    }
    :mark => {
      screen.show_facets(false)
      if drafting.draft is none { drafting.mark_typed_answer() } else { drafting.show() }
    }
    :clear => narrowing.clear_filters()
    :help => show_help(true)
  }
}
