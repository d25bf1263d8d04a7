// The frame around the pages, and the keys that work on all of them.
import extra/term_ui as ui
import extra/tui { Style }
import ./app { App, Page }
import ./pages/booklet
import ./pages/discussion
import ./pages/members
import ./pages/picks
import ./pages/poems
import ./pages/widgets { CommonCommand }

// This runs again after every key or timer, so change the state only inside a handler, such as
// `if ui.is_pressed(…)` or `if ui.every(…)`.
pub fn show(edit state: App) {
  ui.intercept_keys(event => {
    state.notice = none
    if state.question is not none { return false }
    match event {
      :key(:tab, mods) => state.turn_page(if mods.has_shift { -1 } else { 1 })
      :paste(text) if state.is_message(text) => state.enter_message(text)
      else => return false
    }

    true
  })

  header(state)
  ui.column(height: :fill, padding: (1, 0), () => match state.cursor.page {
    :members => members.show(edit state)
    :poems => poems.show(edit state)
    :picks => picks.show(edit state)
    :discussion => discussion.show(edit state)
    :booklet => booklet.show(edit state)
  })

  // These come after the page, so that they're last in the list of keys.
  for command in CommonCommand.all {
    if not ui.is_pressed(:char(command.key), help: command.name) { continue }
    match command {
      :undo => state.undo()
      :quit => ui.quit()
    }
  }

  if state.question is some(:undo_shuffle) { confirm_undoing_shuffle(edit state) }
  footer(state)
}

fn confirm_undoing_shuffle(edit state: App) {
  widgets.dialog(edit state, "Undo the shuffle?", (edit inner) => {
    ui.text("The poems will lose their numbers for good.\nYou'll have to take back any sheets.")
    if ui.is_pressed(:char('y'), help: "undo the shuffle") { inner.undo_without_asking() }
  })
}

fn header(state: App) {
  ui.row(() => {
    for page in Page.all {
      is_open = page == state.cursor.page
      ui.label(" {page.title} ", style: Style { reverse: is_open, bold: is_open })
    }

    ui.label(" (Tab) ", style: widgets.muted)
    ui.label("{state.circle.title} ", style: widgets.strong, align: :right, width: :fill)
  })

  // This is at the top, where no dialog covers it.
  if state.save_problem is some(problem) {
    ui.label(" NOT SAVED: {problem}", style: widgets.alarm)
  } else {
    ui.separator()
  }
}

// An open dialog shows the notice and the keys itself.
fn footer(state: App) {
  ui.column(padding: (1, 0), () => {
    if state.question is none and state.notice is some(notice) {
      widgets.show_notice(notice)
    } else {
      ui.label("")
    }

    if state.question is none { ui.key_help() } else { ui.label("") }

    // This is at the bottom, where no dialog covers it.
    if not state.stale_papers.is_empty() {
      warnings = state.stale_papers.map(paper => "{paper.name}.txt is out of date.")
      ui.label(warnings.join(" "), style: widgets.alarm)
    }
  })
}
