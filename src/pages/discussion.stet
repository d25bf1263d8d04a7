// The page for discussing the poems one at a time, and revealing their authors.
import extra/term_ui as ui
import extra/tui { Style }
import ../agenda
import ../app { App }
import ../invitations
import ../meeting { Meeting, Member, Turn }
import ../papers
import ./author_dialog
import ./remark_list
import ./turn_dialog
import ./widgets

pub fn show(edit state: App) {
  if not state.failed_entries.is_empty() {
    ui.label("{widgets.failure_count(state)} See the Picks page.", style: widgets.alarm)
  }

  if not state.circle.is_shuffled {
    return ui.text("Shuffle the poems first, on the Poems page.")
  }

  poem = state.cursor.poem
  order = agenda.order(state.circle)
  place = order.find(poem) else panic("every poem is in the order")
  ui.row(height: :fill, gap: 1, () => {
    order_panel(state.circle, order, place)
    ui.column(width: :fill, () => {
      poem_panel(state.circle, poem)
      if state.circle.is_revealed(poem) {
        outcome(edit state, poem)
      } else {
        floor(edit state, poem)
      }
    })
  })

  reminders(state.circle)
  if ui.is_pressed(:char('t'), help: "take back a turn") { turn_dialog.open(edit state, poem) }
  if ui.is_pressed(:char('v')) { remark_list.open(edit state, poem) }
  if ui.is_pressed(:left) and place > 0 { state.discuss(order[place - 1]) }
  if ui.is_pressed(:right) and place + 1 < order.size { state.discuss(order[place + 1]) }

  if state.question is some(:author) { author_dialog.show(edit state, poem) }
  if state.question is some(:mistaken_turn) { turn_dialog.show(edit state, poem) }
  if state.question is some(:remark_list) { remark_list.show(edit state, poem) }
}

fn order_panel(circle: Meeting, order: [Size], place: Size) {
  ui.panel("Order ← →", width: :fixed(19), padding: (1, 0), () => ui.canvas((edit frame) => {
    first = max(min(place - frame.rows / 2, order.size - frame.rows), 0)
    for row, poem in order[first..].first_items(frame.rows) {
      is_done = circle.is_revealed(poem)
      number = "No. {poem + 1}".pad_end(7)
      points = "{circle.points(poem)}".pad_start(3)
      style = Style { reverse: first + row == place, dim: is_done }
      frame.put(0, row, "{if is_done { "✓" } else { " " }} {number}{points} pt", style)
    }
  }))
}

fn poem_panel(circle: Meeting, poem: Size) {
  var title = "No. {poem + 1}, {circle.points(poem).with_noun("point", "points")}"
  remarks = circle.remarkers(poem).size
  if remarks > 0 {
    title.add(", {remarks.with_noun("remark", "remarks")} (v to read)")
  }

  ui.panel(title, padding: (3, 0), () => {
    for line in circle.poems[poem].lines() { ui.text(line, style: widgets.strong) }
    author = if circle.poems[poem].author is some(known) { circle.author_name(known) } else { "?" }
    ui.label("    — {author}")
  })
}

// Shows who's still to be invited, and takes what they do. The first is selected, but the secretary
// can move down to someone who speaks up out of turn.
fn floor(edit state: App, poem: Size) {
  waiting = invitations.queue(state.circle, poem)
  title = if waiting.first() is some(first) {
    "Invite {state.circle.members[first].name}"
  } else {
    "Everyone has had a turn"
  }

  ui.panel(title, height: :fill, padding: (1, 0), () => {
    state.cursor.speaker = ui.list("waiting", waiting.size, state.cursor.speaker, row => {
      waiting_row(state.circle.members[waiting[row]], poem)
    })
  })

  if waiting.get(state.cursor.speaker) is some(member) {
    if ui.is_pressed(:char('s'), help: "spoke") { record(edit state, member, :spoke) }
    if ui.is_pressed(:char('p'), help: "passed") { record(edit state, member, :passed) }
  }

  if ui.is_pressed(:char('r'), help: "reveal") { state.ask(:author) }
}

fn waiting_row(member: Member, poem: Size) {
  pick = member.picks.get(poem)
  mark = if pick is some(kind) { widgets.mark(kind) } else { " " }
  times = member.times_spoken()
  ui.row(style: Style { dim: pick is none }, () => {
    ui.label("{mark} {member.name}", width: :fill)
    ui.label(if times == 0 { "not yet heard" } else { "spoke {times.with_noun("time", "times")}" })
  })
}

fn record(edit state: App, member: Size, turn: Turn) {
  poem = state.cursor.poem
  state.change(:record_turn(poem, member, turn))
  state.cursor.speaker = 0
}

fn outcome(edit state: App, poem: Size) {
  next = agenda.next_poem(state.circle)
  ui.panel("Revealed", height: :fill, padding: (1, 0), () => {
    name_rivals(state.circle, poem)
    for line in papers.credits(state.circle, poem) { ui.text(line) }
    if state.circle.own_pick(poem) is some(kind) {
      ui.text("The author's own {kind.name} pick is removed.", style: widgets.caution)
    }

    if next is none { ui.text("Every poem is revealed.", style: widgets.good) }
  })

  if next is some(following) and ui.is_pressed(:char('n'), help: "next poem") {
    state.discuss(following)
  }

  if ui.is_pressed(:char('b'), help: "take back the reveal") {
    state.change(:take_back_reveal(poem))
  }
}

fn name_rivals(circle: Meeting, poem: Size) {
  names = circle.rivals(poem).map(id => "{circle.members[id].name}")
  if names.is_empty() { return }
  ui.text("{names.size} members claim this poem: {names.join(", ")}", style: widgets.alarm)
  if circle.poems[poem].author == some(:unclaimed) {
    ui.text("Once it's settled, press b and choose a name.", style: widgets.alarm)
  }
}

fn reminders(circle: Meeting) {
  if circle.revealed_count() == 0 { name_them("Picks left", circle.readers_with_picks_left()) }
  unheard = circle.members.filter(member => not member.is_absent and member.times_spoken() == 0)
  name_them("Not yet heard", unheard)
}

fn name_them(heading: Str, members: [Member]) {
  if members.is_empty() { return }
  names = members.map(member => "{member.name}").join(", ")
  ui.label("{heading} ({members.size}): {names}", style: widgets.caution)
}
