// What the pages have in common.
import extra/term_ui as ui
import extra/tui { Style }
import ../app { App, Notice }
import ../meeting { Meeting, Pick }

pub const muted = Style { dim: true }
pub const strong = Style { bold: true }
pub const good = Style { color: :green }
pub const caution = Style { color: :yellow }
pub const alarm = Style { color: :red, bold: true }

// The frame handles these on every page, so a page that takes all other keys has to pass them on.
pub table CommonCommand | key: Char {
  undo                  | 'u'
  quit                  | 'q'
}

pub table mark(kind: Pick) -> Str {
  :ordinary => "○"
  :special  => "★"
}

pub fn numbered_poem(circle: Meeting, poem: Size) -> Text {
  "No. {poem + 1}  {circle.poems[poem].text}"
}

pub fn failure_count(state: App) -> Text {
  "{state.failed_entries.size.with_noun("entry", "entries")} failed."
}

pub fn show_notice(notice: Notice) {
  match notice {
    :news(text) => ui.text(text, style: good)
    :problem(text) => ui.text(text, style: alarm)
  }
}

// Shows the open question, which Esc closes.
pub fn dialog(edit state: App, title: Str, children: fn(edit App)) {
  ui.dialog("question", title, width: :fixed(68), gap: 1, () => {
    children(edit state)
    if state.notice is some(notice) { show_notice(notice) }
    if ui.is_pressed(:escape, help: "close") { state.question = none }
    ui.key_help()
  })
}

// Shows these in full, and scrolls if they're long. Choose `max_rows` so that the dialog leaves the
// top and bottom of the screen uncovered, since warnings go there.
pub fn paragraphs(name: Str, texts: [Text], max_rows: Size) {
  ui.scroll_list(name, texts.size, height: :at_most(max_rows), row => ui.text(texts[row]))
}

// Asks for a line of text, and returns it when Enter is pressed.
pub fn ask_for_line(edit state: App, title: Str, hint: Str = "") -> Text? {
  var entered: Text? = none
  dialog(edit state, title, (edit inner) => {
    if ui.text_input("answer", edit inner.answer, placeholder: hint) { entered = inner.answer }
  })

  entered
}
