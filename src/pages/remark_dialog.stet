// The dialog in which the current reader's remark on the chosen poem is edited.
import ../app { App }
import ./widgets

// Opens the dialog, or says that there's no pick to remark on.
pub fn open(edit state: App) {
  state.leave_entry()
  poem = state.chosen_poem() else {
    state.notice = :problem("No poem is chosen, so there's no remark to open.")
    return
  }

  member = state.circle.members[state.cursor.member]
  if member.picks.has(poem) {
    state.ask(:remark(poem), member.remarks.get(poem) else "")
  } else {
    state.notice = :problem("{member.name} has no pick on No. {poem + 1}.")
  }
}

pub fn show(edit state: App, poem: Size) {
  reader = state.cursor.member
  title = "Remark on No. {poem + 1} by {state.circle.members[reader].name}"
  typed = widgets.ask_for_line(edit state, title, "A remark, or just Enter for none") else return
  state.settle(:set_remark(poem, reader, typed))
}
