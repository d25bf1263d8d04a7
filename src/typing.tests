// Types on the Picks page beside a plain model of its rule: a pick goes to just the poem that was
// typed, or else the secretary is told until they dismiss it.
import unicode
import ./desk { Desk, back_tab, down, escape, right }
import ./meeting { Meeting, Pick }
import ./samples { twelve_poems }

const backspace = "\x7f"
const characters = ["1", "2", "9", " ", ",", "+", "７"]

const commands = [
  "o",
  "s",
  "x",
  "c",
  "d",
  "u",
  "\r",
  backspace,
  escape,
  down,
  right,
  "\t{back_tab}",
]

const keys = characters.map(key => Text(key)) + commands.map(key => Text(key))

type Typist { user: Desk, entry: Text = "", failed: List<Text> = [] }

// No. 2 is revealed, and Ann Ito has no ordinary pick left.
fn Typist.new() -> Typist {
  var circle = twelve_poems()
  for poem in 3..7 { circle.set_pick(poem, 0, :ordinary) }
  circle.reveal_author(1, :unclaimed)
  var user = Desk.on_page(:picks, circle)
  user.state.cursor.member = 0
  Typist { user }
}

fn Typist.press(edit self, key: Str) {
  var expected = copy @user.state.circle
  cursor = @user.state.cursor
  reader = "{expected.members[cursor.member].name}"
  typed = copy @entry
  @entry.clear()
  trimmed = unicode.trim_where(typed, char => char is ',' or char.is_space())
  if not commands.has(key) {
    @entry = typed + key
  } else if key == backspace {
    @entry = typed
    _ = @entry.pop()
  } else if key is "o" | "s" | "x" {
    number = if trimmed == "" { "{cursor.poem + 1}" } else { Text(trimmed) }
    if not enter(edit expected, number, cursor.member, key) {
      @failed.push("{reader}'s \"{number}{key}\"")
    }
  } else if key != escape {
    if key == "d" and not @failed.is_empty() { @failed.remove(0) }
    if trimmed != "" { @failed.push("{reader}'s \"{trimmed}\"") }
  }

  // A c may open a dialog, which would take the keys that follow.
  screen = @user.press(if key == "c" { "c{escape}" } else { Text(key) })
  expect key == "u" or @user.state.circle == expected
  expect @entry == "" or screen.contains("\"{@entry}\"".first_bytes(40))
  if @failed.first() is some(oldest) {
    expect screen.contains(" {@failed.size.with_noun("entry", "entries")} failed")
    expect screen.contains(oldest.first_bytes(40))
  } else {
    expect not screen.contains("failed")
  }
}

// Returns false if the pick can't be made.
fn enter(edit circle: Meeting, number: Str, reader: Size, key: Str) -> Bool {
  poem = List.filled_by(12, id => Size(id)).first_where(id => {
    number.ends_with("{id + 1}") and number.trim_suffix("{id + 1}").bytes.all(byte => byte == '0')
  }) else return false

  pick = Pick.all.first_where(kind => kind.name.starts_with(key))
  circle.set_pick(poem, reader, pick) catch _ { return false }
  true
}

fn type_and_dismiss(typed: [Text]) {
  var typist = Typist.new()
  for key in typed { typist.press(key) }
  typist.press("o")
  while not typist.failed.is_empty() { typist.press("d") }
}

test "after any two keys, a pick is entered as typed or kept as failed" {
  type_and_dismiss([each("1", "9", " ", "o"), each(keys), each(keys)])
}

test "so it is after any number of keys" (choices: List<u8>) {
  type_and_dismiss(choices.map(choice => keys[choice % keys.size]))
}

fn try_between_digits(stray: Text) {
  type_and_dismiss([stray])
  type_and_dismiss([stray, "1"])
  type_and_dismiss(["1", stray])
  type_and_dismiss(["1", stray, "1"])
}

test "so it is with any character of the keyboard" {
  for byte in 32..127 {
    if byte != 'q' { try_between_digits("{Char(u8(byte))}") }
  }

  try_between_digits(each("\u{3000}", "、", "句", "٣", "²", "\u{301}"))
}

test "a paste, or a character with Alt, isn't passed over" {
  var user = Desk.on_page(:picks, twelve_poems())
  user.session.send_keys(each("\x1b7o", "1\x1bo2o", "\x1b[200~3o7o\x1b[201~\r"))
  expect user.press("").contains("1 entry failed") and user.state.circle == twelve_poems()
  expect user.press("\x1b[200~11\x1b[201~s").contains("★ 11")
}
