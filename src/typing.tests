// Types on the Picks page beside a plain model of its rule: a pick goes to just the poem that was
// typed, or else the secretary is told until they dismiss it.
import unicode
import extra/tui
import ./desk {
  Desk, alt, back_tab, backspace, ctrl_h, ctrl_u, down, escape, home, keypad_5, paste, right,
}
import ./meeting { Meeting, Pick }
import ./samples { two_anns_and_ben }

const characters = ["1", "2", "9", " ", ",", "+", "７"]

const commands = [
  "o",
  "s",
  "x",
  "c",
  "d",
  "u",
  "\r",
  backspace,
  ctrl_h,
  escape,
  down,
  right,
  "\t{back_tab}",
]

// These have no use on the page. The library doesn't know the last.
const idle_keys = [home, ctrl_u, keypad_5]

const keys = characters.map(key => Text(key))
  + commands.map(key => Text(key))
  + idle_keys.map(key => Text(key))

// `is_lost` is true from an entry that names no poem until one is typed or moved to.
type Typist { user: Desk, entry: Text = "", is_lost: Bool = false, failed: List<Text> = [] }

// No. 2 is revealed, and Ann Ito has no ordinary pick left.
fn Typist.new() -> Typist {
  var circle = two_anns_and_ben()
  for poem in 3..7 { circle.set_pick(poem, 0, :ordinary) }
  circle.reveal_author(1, :unclaimed)
  var user = Desk.on_page(:picks, circle)
  user.state.cursor.member = 0
  Typist { user }
}

fn Typist.press(edit self, key: Str) {
  var expected = copy @user.state.circle
  cursor = @user.state.cursor
  reader = "{expected.members[cursor.member].name}"
  typed = copy @entry
  @entry.clear()
  trimmed = unicode.trim_where(typed, char => char is ',' or char.is_space())
  is_backspace = key == backspace or key == ctrl_h
  if commands.has(key) and trimmed != "" {
    @is_lost = poem_named(trimmed) is none or (is_backspace and @is_lost)
  }

  if key == "\r" or key == down or key == right { @is_lost = false }
  number = if trimmed == "" and not @is_lost { "{cursor.poem + 1}" } else { Text(trimmed) }
  if idle_keys.has(key) {
    @entry = if trimmed == "" { typed } else { typed + "?" }
  } else if not commands.has(key) {
    @entry = typed + key
  } else if is_backspace {
    @entry = typed
    _ = @entry.pop()
  } else if key is "o" | "s" | "x" {
    if not enter(edit expected, number, cursor.member, key) {
      @failed.push("{reader}'s \"{number}{key}\"")
    }
  } else if key != escape {
    if key == "d" and not @failed.is_empty() { @failed.remove(0) }
    if trimmed != "" { @failed.push("{reader}'s \"{trimmed}\"") }
  }

  var screen = @user.press(key)
  if key == "c"
      and poem_named(number) is some(poem)
      and expected.entered_pick(poem, cursor.member) is not none {
    expect screen.contains("Remark on No. {poem + 1} by")
    screen = @user.press(escape)
  }

  expect @user.state.question is none
  expect key == "u" or @user.state.circle == expected
  expect @entry == "" or screen.contains("\"{@entry}\"".first_bytes(40))
  if @failed.first() is some(oldest) {
    expect screen.contains(" {@failed.size.with_noun("entry", "entries")} failed")
    expect screen.contains(oldest.first_bytes(40))
  } else {
    expect not screen.contains("failed")
  }
}

fn poem_named(number: Str) -> Size? {
  List.filled_by(12, id => Size(id)).first_where(id => {
    number.ends_with("{id + 1}") and number.trim_suffix("{id + 1}").bytes.all(byte => byte == '0')
  })
}

// Returns false if the pick can't be made.
fn enter(edit circle: Meeting, number: Str, reader: Size, key: Str) -> Bool {
  poem = poem_named(number) else return false
  pick = Pick.all.first_where(kind => kind.name.starts_with(key))
  circle.set_pick(poem, reader, pick) catch _ { return false }
  true
}

fn type_and_dismiss(typed: [Text]) {
  var typist = Typist.new()
  for key in typed { typist.press(key) }
  typist.press("o")
  while not typist.failed.is_empty() { typist.press("d") }
}

test "after any two keys, a pick is entered as typed or kept as failed" {
  type_and_dismiss([each("1", "9", " ", "o", "+"), each(keys), each(keys)])
}

test "so it is after any number of keys" (choices: List<u8>) {
  type_and_dismiss(choices.map(choice => keys[choice % keys.size]))
}

fn try_between_digits(stray: Text) {
  type_and_dismiss([stray])
  type_and_dismiss([stray, "1"])
  type_and_dismiss(["1", stray])
  type_and_dismiss(["1", stray, "1"])
}

test "so it is with any character of the keyboard" {
  for byte in 32..127 {
    if byte != 'q' { try_between_digits("{Char(u8(byte))}") }
  }

  try_between_digits(each("\u{3000}", "、", "句", "٣", "²", "\u{301}"))
}

test "a paste, or a character with Alt, isn't passed over" {
  var user = Desk.on_page(:picks, two_anns_and_ben())
  user.session.send_keys(each("{alt("7")}o", "1{alt("o")}2o", "{paste("3o7o")}\r"))
  expect user.press("").contains("1 entry failed") and user.state.circle == two_anns_and_ben()
  expect user.press("{paste("11")}s").contains("★ 11")
}

const named_keys: List<tui.Key> = [
  :enter,
  :tab,
  :backspace,
  :escape,
  :up,
  :down,
  :left,
  :right,
  :home,
  :end,
  :page_up,
  :page_down,
  :insert,
  :delete,
  :function(1),
  :function(12),
]

// The keys that quit, suspend or redraw are left to do that.
test "no other key is passed over between two digits" {
  mods = each(tui.Mods.all)
  for key in named_keys + List.filled_by(95, at => tui.Key.char(Char(u8(32 + at)))) {
    if key is :char('q') and mods is :plain { continue }
    if key is :char('c' | 'z' | 'l') and mods is :ctrl { continue }
    var user = Desk(two_anns_and_ben())
    user.press("1")
    user.session.send_event(:key(key, mods))
    user.press("2o")
    expect user.state.circle.members.all(member => not member.picks.has(11))
  }
}
