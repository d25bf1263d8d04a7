// The page for typing in the unsigned poems, and shuffling them.
import extra/term_ui as ui
import ../app { App }
import ./preview
import ./widgets

pub fn show(edit state: App) {
  ui.text(
    if state.circle.is_shuffled {
      "The poems are shuffled. Write the sheet for members to choose from."
    } else {
      "Type in the poems, with no names. When they're all in, shuffle them."
    }
  )

  ui.panel("Poems ({state.circle.poems.size})", height: :fill, padding: (1, 0), () => {
    poems = state.circle.poems
    state.cursor.poem = ui.list("poems", poems.size, state.cursor.poem, poem => {
      text = poems[poem].text
      ui.row(gap: 1, () => {
        number = if state.circle.is_shuffled { "{poem + 1}." } else { "·" }
        ui.label(number, align: :right, width: :fixed("{poems.size}.".size))
        ui.text(text, width: :fill)
      })
    })
  })

  handle_keys(edit state)
  show_question(edit state)
  preview.handle_paste(edit state, :poems)
}

fn handle_keys(edit state: App) {
  if state.circle.is_shuffled {
    if ui.is_pressed(:char('w'), help: "write sheet.txt") { state.paper_to_write = :sheet }
    if ui.is_pressed(:char('r'), help: "reopen") { state.ask(:reopen) }
  } else {
    if ui.is_pressed(:char('a'), help: "add") { state.ask(:new_poem) }
    if ui.is_pressed(:char('s'), help: "shuffle") { shuffle(edit state) }
  }

  poem = state.cursor.poem
  if poem >= state.circle.poems.size { return }
  if ui.is_pressed(:char('e'), help: "correct") {
    state.ask(:poem_text, state.circle.poems[poem].text)
  }

  if not state.circle.is_shuffled and ui.is_pressed(:char('x'), help: "remove") {
    state.change(:remove_poem(poem))
  }
}

fn shuffle(edit state: App) {
  seed = Random.below(Int.max_value())
  if state.change(:shuffle(seed)) { state.cursor.poem = 0 }
}

fn show_question(edit state: App) {
  if state.question is some(:new_poem) { ask_for_new_poem(edit state) }
  if state.question is some(:poem_text) { ask_for_correction(edit state) }
  if state.question is some(:reopen) { confirm_reopening(edit state) }
}

// The dialog stays open for the next poem, until an empty one is entered.
fn ask_for_new_poem(edit state: App) {
  hint = "first line / second / third, or just Enter to finish"
  text = widgets.ask_for_line(edit state, "New poem", hint) else return
  if text.is_empty() {
    state.question = none
  } else if state.change(:add_poem(text)) {
    state.answer.clear()
    state.cursor.poem = state.circle.poems.size - 1
  }
}

fn ask_for_correction(edit state: App) {
  text = widgets.ask_for_line(edit state, "Correct the poem") else return
  poem = state.cursor.poem
  state.settle(:correct_poem(poem, text))
}

fn confirm_reopening(edit state: App) {
  widgets.dialog(edit state, "Reopen for more poems?", (edit inner) => {
    ui.text("The poems will get new numbers, so take back any sheets that were handed out.")
    if ui.is_pressed(:char('y'), help: "reopen") { inner.settle(:reopen) }
  })
}
