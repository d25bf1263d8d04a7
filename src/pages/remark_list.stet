// The dialog that lists a poem's remarks in full, to be read out.
import ../app { App }
import ../papers
import ./widgets

// Opens the dialog, or says that there's nothing to list.
pub fn open(edit state: App, poem: Size) {
  if state.circle.remarkers(poem).is_empty() {
    state.notice = :problem("This poem has no remarks.")
  } else {
    state.ask(:remark_list)
  }
}

pub fn show(edit state: App, poem: Size) {
  widgets.dialog(edit state, "Remarks on No. {poem + 1}", (edit inner) => {
    widgets.paragraphs("remarks", papers.remarks(inner.circle, poem), max_rows: 12)
  })
}
