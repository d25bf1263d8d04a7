// The page that shows the booklet as it will be written.
import extra/term_ui as ui
import ../app { App }
import ../papers

pub fn show(edit state: App) {
  text = papers.booklet(state.circle) catch refusal { return ui.text(refusal.message) }
  lines = text.lines()
  ui.panel("Booklet", height: :fill, padding: (1, 0), () => {
    ui.scroll_list("booklet", lines.size, row => ui.text(lines[row]))
  })

  if ui.is_pressed(:char('w'), help: "write booklet.txt") { state.paper_to_write = :booklet }
}
