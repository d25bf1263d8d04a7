// Runs the view with no terminal, for tests to type into.
import extra/term_ui as ui
import extra/tui { Frame }
import ./app { App, Cursor, Page }
import ./meeting { Meeting }
import ./view

// What a terminal sends for each key. Tab and Enter are written as \t and \r.
pub const up = "\x1b[A"
pub const down = "\x1b[B"
pub const right = "\x1b[C"
pub const left = "\x1b[D"
pub const home = "\x1b[H"
pub const end = "\x1b[F"
pub const page_up = "\x1b[5~"
pub const page_down = "\x1b[6~"
pub const delete = "\x1b[3~"
pub const back_tab = "\x1b[Z"
pub const escape = "\x1b"
pub const backspace = "\x7f"
pub const shift_right = "\x1b[1;2C"
pub const keypad_5 = "\x1b[E"
pub const ctrl_c = "\x03"
pub const ctrl_h = "\x08"
pub const ctrl_j = "\n"
pub const ctrl_l = "\x0c"

// In a dialog, this erases the line.
pub const ctrl_u = "\x15"

// Returns what a terminal sends for this key with Alt.
pub fn alt(key: Str) -> Text { "{escape}{key}" }

// Returns what a terminal sends when this is pasted.
pub fn paste(text: Str) -> Text { "\x1b[200~{text}\x1b[201~" }

// What generated tests choose their keys from.
pub const any_keys = [
  "\t",
  back_tab,
  up,
  down,
  left,
  right,
  escape,
  "\r",
  backspace,
  page_down,
  "Ann\r",
  "句\r",
  paste("Dev\nEve"),
  paste("From Ann\n1o: Fine.\nFrom Ben\n2s"),
  "0",
  "1",
  "2",
  "9",
  "a",
  "b",
  "c",
  "d",
  "e",
  "m",
  "n",
  "o",
  "p",
  "r",
  "s",
  "t",
  "u",
  "v",
  "w",
  "x",
  "y",
]

pub type Desk { pub state: App, pub session: ui.Session }

pub fn Desk.new(take circle: Meeting, size: (Int, Int) = (80, 24)) -> Desk {
  Desk { state: App.new(circle), session: ui.Session.new(size) }
}

pub fn Desk.frame(edit self) -> Frame {
  @session.render((edit provider) => with ui.View = edit provider { view.show(edit @state) })
}

// Returns the text on the screen after these keys. An Esc among them is a key of its own, as it is
// at a person's speed, and not the Alt of the next one.
pub fn Desk.press(edit self, keys: Str) -> ignorable Text {
  @session.send_keys(keys, uses_alt: false)
  @frame().text()
}

// Returns all that says where the next key would go.
pub fn Desk.position(self) -> (Cursor, Size?) { (@state.cursor, @state.chosen_poem()) }

// Returns how many times Tab has to be pressed to reach this page.
pub fn Desk.tabs_to(self, page: Page) -> Int {
  (Int(page) - Int(@state.cursor.page)).floor_mod(Page.all.size)
}

pub fn Desk.turn_to(edit self, page: Page) {
  for _ in 0..@tabs_to(page) { @press("\t") }
  expect @state.cursor.page == page
}

// Starts on this page, having reached it with Tab.
pub fn Desk.on_page(page: Page, take circle: Meeting, size: (Int, Int) = (80, 24)) -> Desk {
  var user = Desk(circle, size)
  user.turn_to(page)
  user
}

pub fn Desk.names(self) -> List<Text> { @state.circle.members.map(member => "{member.name}") }
pub fn Desk.poems(self) -> List<Text> { @state.circle.poems.map(poem => "{poem.text}") }
