// The page for entering each reader's picks.
import extra/term_ui as ui
import extra/tui { Style }
import ../app { App, EntryProblem }
import ../meeting { Meeting, Pick }
import ../messages { MessageProblem }
import ./pick_table
import ./remark_dialog
import ./widgets { CommonCommand }

const rows_in_a_leap = 10

pub fn show(edit state: App) {
  oldest_failure(state)
  if step_before_table(state.circle) is some(advice) {
    ui.text(advice)
    return handle_dismissal(edit state)
  }

  show_table(state)
  handle_commands(edit state)
  handle_dismissal(edit state)
  take_other_keys(edit state)
  if state.question is some(:remark(poem)) { remark_dialog.show(edit state, poem) }
}

// Returns what has to be done before there's a table, if anything.
fn step_before_table(circle: Meeting) -> Text? {
  if not circle.is_shuffled { return "Shuffle the poems first, on the Poems page." }
  if circle.members.is_empty() { return "Add the readers first, on the Members page." }
  none
}

fn oldest_failure(state: App) {
  oldest = state.failed_entries.first() else return
  count = widgets.failure_count(state)
  match oldest {
    :pick(reader, typed, problem) => {
      ui.label("{count} The oldest is {reader}'s \"{typed}\".", style: widgets.alarm)
      ui.label(explain_entry(problem), style: widgets.alarm)
    }
    :message(refused) => {
      ui.label(
        "{count} The oldest is a message, at its line {refused.line + 1}.",
        style: widgets.alarm,
      )
      if refused.sender is some(name) {
        ui.label("That's in {name}'s sheet.", style: widgets.alarm)
      }

      ui.label(explain_message(refused.problem), style: widgets.alarm)
    }
  }
}

fn explain_entry(problem: EntryProblem) -> Text {
  match problem {
    :unfinished => "It was left unfinished, with no o or s."
    :no_such_poem => "There's no such poem."
    :no_poem_chosen => "No poem was chosen."
    :none_left(kind) => "No {kind.name} pick was left."
    :refused(refusal) => refusal.message
  }
}

fn explain_message(problem: MessageProblem) -> Text {
  match problem {
    :no_sender => "A message has to begin with From and a member's name."
    :no_single_member => "What follows From isn't the whole name of just one member."
    :second_sheet => "That member has two sheets in the message."
    :no_picks => "That sheet has no picks."
    :not_picks => "A line has picks such as 3o 12s, or else one pick, a colon and a remark."
    :not_a_remark => "A colon needs a remark after it, with no tabs or control characters."
    :not_claims => "A Mine line has just that word, a space and poem numbers."
    :claims_no_poem => "A Mine line has a number that isn't a poem's."
    :no_such_poem(number) => "There's no poem {number}."
    :both_kinds(poem) => "The sheet gives No. {poem + 1} both kinds of pick."
    :second_remark(poem) => "The sheet gives No. {poem + 1} two remarks."
    :beyond_allowance(kind) => "The sheet goes beyond the allowance of {kind.name} picks."
    :alters_revealed(poem) =>
      "The sheet would add, drop or change a pick on No. {poem + 1}, which is revealed."
    :refused(refusal) => refusal.message
  }
}

fn show_table(state: App) {
  if state.failed_entries.is_empty() {
    ui.text("Type a poem's number or use the arrows, and then press o or s.")
  }

  ui.canvas(
    (edit frame) => pick_table.draw(edit frame, state.circle, state.cursor, state.chosen_poem())
  )
  ui.separator()
  show_entry(state)
  ui.label(sheet_summary(state.circle, state.cursor.member))
}

fn show_entry(state: App) {
  typed = if state.entry.is_empty() { "" } else { "\"{state.entry}\"  " }
  if state.chosen_poem() is some(poem) {
    style = Style { bold: not state.entry.is_empty() }
    ui.label("{typed}{widgets.numbered_poem(state.circle, poem)}", style: style)
  } else if state.has_begun_entry() {
    ui.label("There's no poem \"{state.entry}\".", style: widgets.alarm)
  } else {
    ui.label("{typed}No poem is chosen. Type a number or use the arrows.", style: widgets.caution)
  }
}

// Returns a reader's picks by number, to check against the sheet that they handed in.
fn sheet_summary(circle: Meeting, reader: Size) -> Text {
  member = circle.members[reader]
  var summary = "{member.name}:"
  for kind in Pick.all {
    poems = member.picks.keys().filter(poem => member.picks[poem] == kind).sorted()
    summary.add("  {widgets.mark(kind)}")
    for poem in poems { summary.add(" {poem + 1}") }
    left = circle.picks_left(reader, kind)
    if left > 0 { summary.add(" ({left} left)") }
  }

  summary
}

fn handle_commands(edit state: App) {
  if ui.is_pressed(:char('o'), help: "ordinary") { state.enter_pick(:ordinary) }
  if ui.is_pressed(:char('s'), help: "special") { state.enter_pick(:special) }
  if ui.is_pressed(:char('x'), help: "clear") or ui.is_pressed(:delete) { state.enter_pick(none) }
  if ui.is_pressed(:char('c'), help: "remark") { remark_dialog.open(edit state) }
  if ui.is_pressed(:enter, help: "next reader") { next_reader(edit state) }
  if ui.is_pressed(:up) { state.move_in_table(-1, 0) }
  if ui.is_pressed(:down) { state.move_in_table(1, 0) }
  if ui.is_pressed(:left) { state.move_in_table(0, -1) }
  if ui.is_pressed(:right) { state.move_in_table(0, 1) }
  if ui.is_pressed(:page_up) { state.move_in_table(-rows_in_a_leap, 0) }
  if ui.is_pressed(:page_down) { state.move_in_table(rows_in_a_leap, 0) }
  if ui.is_pressed(:escape) { state.drop_entry() }
  if ui.is_pressed(:backspace) or ui.is_pressed(:char('h'), mods: :ctrl) { state.shorten_entry() }
}

fn handle_dismissal(edit state: App) {
  if ui.is_pressed(:char('d'), help: if state.failed_entries.is_empty() { "" } else { "dismiss" }) {
    state.dismiss_failure()
    state.leave_entry()
  }
}

// This comes after the page's commands, since it takes the keys that get this far. One that was
// passed over would join the digits on either side of it.
fn take_other_keys(edit state: App) {
  ui.on_event(event => {
    match event {
      :key(:char(char), :plain) if CommonCommand.all.any(command => command.key == char) =>
        return false
      :key(:char(char), :plain) => state.extend_entry("{char}")
      :key(:char(_), mods) if mods.has_alt => state.extend_entry("?")
      // The library quits, suspends and redraws at these.
      :key(:char('c' | 'z' | 'l'), :ctrl) => return false
      :key(_, _) | :unknown(_) if state.has_begun_entry() => state.extend_entry("?")
      :paste(text) => state.extend_entry(text)
      else => return false
    }

    true
  })
}

fn next_reader(edit state: App) {
  if state.cursor.member == state.circle.members.size - 1 {
    state.notice = :news("That was the last reader.")
  }

  state.move_in_table(-state.cursor.poem, 1)
}
