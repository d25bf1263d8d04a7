// The page for the meeting's title, its allowances and who's there.
import extra/term_ui as ui
import ../app { App }
import ../meeting { Member, Pick }
import ./preview
import ./widgets

pub fn show(edit state: App) {
  allowance = state.circle.allowance
  ui.text(
    "Picks allowed for each member: {allowance.ordinary} ordinary and {allowance.special} special."
  )
  ui.panel("Members ({state.circle.members.size})", height: :fill, padding: (1, 0), () => {
    if state.circle.members.is_empty() {
      ui.text("Press a to add everyone who has a poem or picks to hand in.", style: widgets.muted)
    }

    members = state.circle.members
    state.cursor.member =
      ui.list("members", members.size, state.cursor.member, id => member_row(members[id]))
  })

  handle_keys(edit state)
  show_question(edit state)
  preview.handle_paste(edit state, :names)
}

fn member_row(member: Member) {
  ui.row(gap: 1, () => {
    ui.label(member.name, width: :fill)
    if member.is_absent { ui.label("absent") }
  })
}

fn handle_keys(edit state: App) {
  if ui.is_pressed(:char('a'), help: "add") { state.ask(:new_member) }
  member = state.cursor.member
  if member < state.circle.members.size {
    if ui.is_pressed(:char('e'), help: "rename") {
      state.ask(:member_name, state.circle.members[member].name)
    }

    is_absent = state.circle.members[member].is_absent
    if ui.is_pressed(:char('m'), help: if is_absent { "present" } else { "absent" }) {
      state.change(:set_absence(member, not is_absent))
    }

    if ui.is_pressed(:char('x'), help: "remove") { state.change(:remove_member(member)) }
  }

  if ui.is_pressed(:char('t'), help: "title") { state.ask(:title, state.circle.title) }
  if ui.is_pressed(:char('o'), help: "ordinary") { state.ask(:allowance(:ordinary)) }
  if ui.is_pressed(:char('s'), help: "special") { state.ask(:allowance(:special)) }
}

fn show_question(edit state: App) {
  if state.question is some(:new_member) { ask_for_new_member(edit state) }
  if state.question is some(:allowance(kind)) { ask_for_allowance(edit state, kind) }
  if state.question is some(:member_name)
      and widgets.ask_for_line(edit state, "Rename") is some(name) {
    member = state.cursor.member
    state.settle(:rename_member(member, name))
  }

  if state.question is some(:title) and widgets.ask_for_line(edit state, "Title") is some(title) {
    state.settle(:set_title(title))
  }
}

// The dialog stays open for the next name, until an empty one is entered.
fn ask_for_new_member(edit state: App) {
  title = "Member {state.circle.members.size + 1}"
  name = widgets.ask_for_line(edit state, title, "A name, or just Enter to finish") else return
  if name.is_empty() {
    state.question = none
  } else if state.change(:add_member(name)) {
    state.answer.clear()
    state.cursor.member = state.circle.members.size - 1
  }
}

fn ask_for_allowance(edit state: App, kind: Pick) {
  title = "How many {kind.name} picks may each member make?"
  typed =
    widgets.ask_for_line(edit state, title, "Now {state.circle.allowance.limit(kind)}") else return
  if typed.trim().to_int() is some(number) and Size.of(number) is some(limit) {
    state.settle(:set_allowance(kind, limit))
  } else {
    state.notice = :problem("Type a number of picks, such as 0, 1 or 5.")
  }
}
