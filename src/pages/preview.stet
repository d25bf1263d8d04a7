// The dialog that shows what a paste would add to the members or the poems.
import extra/term_ui as ui
import ../app { Addition, App }
import ../pasted
import ./widgets

pub fn handle_paste(edit state: App, kind: Addition) {
  ui.on_event(event => {
    :paste(text) = event else return false
    state.ask(:preview(is_by_line: kind is :names), text)
    true
  })

  if state.question is some(:preview(is_by_line)) { show(edit state, kind, is_by_line) }
}

fn show(edit state: App, kind: Addition, is_by_line: Bool) {
  texts = if is_by_line { pasted.lines_of_text(state.answer) } else { pasted.poems(state.answer) }
  widgets.dialog(edit state, "Add {texts.size.with_noun(kind.one, kind.many)}?", (edit inner) => {
    widgets.paragraphs("preview", texts.map(text => "· {text}"), max_rows: 8)
    if ui.is_pressed(:enter, help: "add") { add(edit inner, kind, texts) }
    help = if is_by_line { "split at blank lines" } else { "one poem for each line" }
    if kind is :poems and ui.is_pressed(:char('l'), help: help) {
      inner.question = :preview(not is_by_line)
    }
  })
}

// If they're refused, the preview stays open.
fn add(edit state: App, kind: Addition, texts: [Text]) {
  if not state.add_all(kind, texts) { return }
  state.question = none
  if texts.is_empty() { return }
  match kind {
    :names => state.cursor.member = state.circle.members.size - 1
    :poems => state.cursor.poem = state.circle.poems.size - 1
  }
}
