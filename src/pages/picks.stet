// The page for entering each reader's picks.
import extra/term_ui as ui
import ../app { App }
import ../meeting { Meeting, Pick }
import ./pick_table
import ./widgets

const rows_in_a_leap = 10

pub fn show(edit state: App) {
  if not state.circle.is_shuffled {
    return ui.text("Shuffle the poems first, on the Poems page.")
  }

  if state.circle.members.is_empty() {
    return ui.text("Add the readers first, on the Members page.")
  }

  ui.text("Type a poem's number or use the arrows, and then press o or s.")
  ui.canvas((edit frame) => pick_table.draw(edit frame, state.circle, state.cursor))
  ui.separator()
  if state.typed_number.is_empty() {
    ui.label(widgets.numbered_poem(state.circle, state.cursor.poem))
  } else if typed_poem(state) is some(poem) {
    ui.label(widgets.numbered_poem(state.circle, poem), style: widgets.strong)
  } else {
    ui.label("There's no poem {state.typed_number}.", style: widgets.alarm)
  }

  ui.label(sheet_summary(state.circle, state.cursor.member))
  handle_keys(edit state)
}

// Returns a reader's picks by number, to check against the sheet that they handed in.
fn sheet_summary(circle: Meeting, reader: Size) -> Text {
  member = circle.members[reader]
  var summary = "{member.name}:"
  for kind in Pick.all {
    poems = member.picks.keys().filter(poem => member.picks[poem] == kind).sorted()
    summary.add("  {widgets.mark(kind)}")
    for poem in poems { summary.add(" {poem + 1}") }
    left = circle.picks_left(reader, kind)
    if left > 0 { summary.add(" ({left} left)") }
  }

  summary
}

fn handle_keys(edit state: App) {
  if ui.is_pressed(:char('o'), help: "ordinary") { enter(edit state, :ordinary) }
  if ui.is_pressed(:char('s'), help: "special") { enter(edit state, :special) }
  if ui.is_pressed(:char('x'), help: "clear") or ui.is_pressed(:delete) { enter(edit state, none) }
  if ui.is_pressed(:enter, help: "next reader") { next_reader(edit state) }
  if ui.is_pressed(:up) { move(edit state, -1, 0) }
  if ui.is_pressed(:down) { move(edit state, 1, 0) }
  if ui.is_pressed(:left) { move(edit state, 0, -1) }
  if ui.is_pressed(:right) { move(edit state, 0, 1) }
  if ui.is_pressed(:page_up) { move(edit state, -rows_in_a_leap, 0) }
  if ui.is_pressed(:page_down) { move(edit state, rows_in_a_leap, 0) }
  if ui.is_pressed(:escape) { state.typed_number.clear() }
  if ui.is_pressed(:backspace) {
    _ = state.typed_number.pop()
    follow_number(edit state)
  }

  for digit in "0123456789".chars {
    if ui.is_pressed(:char(digit)) {
      state.typed_number.push_char(digit)
      follow_number(edit state)
    }
  }
}

fn follow_number(edit state: App) {
  if typed_poem(state) is some(poem) { state.cursor.poem = poem }
}

fn typed_poem(state: App) -> Size? {
  number = try state.typed_number.to_int()
  if 1 <= number <= state.circle.poems.size { number - 1 } else { none }
}

// The cursor stops at the table's edges.
fn move(edit state: App, down: Int, right: Int) {
  state.typed_number.clear()
  state.cursor.poem = (state.cursor.poem + down).clamp(0, state.circle.poems.size - 1)
  state.cursor.member = (state.cursor.member + right).clamp(0, state.circle.members.size - 1)
}

fn next_reader(edit state: App) {
  if state.cursor.member == state.circle.members.size - 1 {
    state.notice = :news("That was the last reader.")
  }

  move(edit state, -state.cursor.poem, 1)
}

fn enter(edit state: App, pick: Pick?) {
  // On the way to a wrong number such as 99, the cursor has stopped at 9, which nobody picked.
  if not state.typed_number.is_empty() and typed_poem(state) is none {
    state.notice = :problem("There's no poem {state.typed_number}, so nothing was entered.")
  } else {
    cursor = state.cursor
    state.change(:set_pick(cursor.poem, cursor.member, pick))
  }

  state.typed_number.clear()
}
