// The dialog in which a turn is taken back.
import extra/term_ui as ui
import ../app { App }
import ../meeting { Meeting, Refusal }
import ../positions
import ./widgets

// Opens the dialog, or says why there's no turn to take back.
pub fn open(edit state: App, poem: Size) {
  if state.circle.is_revealed(poem) {
    state.notice = :problem(Refusal.already_revealed.message)
  } else if members_with_turns(state.circle, poem).is_empty() {
    state.notice = :problem("Nobody has had a turn on this poem.")
  } else {
    state.ask(:mistaken_turn)
  }
}

pub fn show(edit state: App, poem: Size) {
  widgets.dialog(edit state, "Take back whose turn on No. {poem + 1}?", (edit inner) => {
    members = members_with_turns(inner.circle, poem)
    selected = ui.list("turns", members.size, inner.choice else 0, height: :at_most(8), row => {
      member = inner.circle.members[members[row]]
      ui.row(() => {
        ui.label(member.name, width: :fill)
        ui.label(member.turns[poem].name)
      })
    })

    inner.choice = selected
    if ui.is_pressed(:enter, help: "take it back") {
      inner.settle(:take_back_turn(poem, members[selected]))
      inner.cursor.speaker = 0
    }
  })
}

fn members_with_turns(circle: Meeting, poem: Size) -> List<Size> {
  positions.below(circle.members.size).filter(id => circle.members[id].turns.has(poem))
}
