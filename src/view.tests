import ./desk { Desk, any_keys, back_tab, escape }
import ./meeting { Meeting }
import ./papers { Paper }
import ./samples { with_picks }

test "q quits" {
  var user = Desk(Meeting.new())
  expect user.press("").contains("quit")
  user.press("q")
  expect user.session.has_quit()
}

test "Tab and Shift-Tab turn the page, unless a dialog is open" {
  var user = Desk(Meeting.new())
  expect user.press("\t").contains("Poems (0)")
  expect user.press(back_tab).contains("Members (0)")
  expect user.press("a\t").contains("Members (0)")
}

test "u takes back one change at a time, on the page where it was made" {
  var user = Desk.on_page(:picks, with_picks(["..", ".."]))
  user.press("2s2s1s\tsrAnn\r\t")
  expect user.press("u").contains("— ?") and user.state.cursor.page == :discussion
  user.press("u")
  expect user.state.circle == with_picks(["..", "s."])

  // Neither the repeated pick nor the refused one was a change.
  user.press("u")
  expect user.state.circle == with_picks(["..", ".."]) and user.state.cursor.page == :picks
  expect user.press("u").contains("There's nothing to undo.")
}

test "undoing the shuffle warns about the sheets, and waits for a y" {
  var user = Desk.on_page(:poems, Meeting.new())
  expect user.press("afrog\r\rsu").contains("take back any sheets")
  expect user.press("y").contains("· frog") and user.state.question is none
  expect user.press("u").contains("Poems (0)")
}

test "one u too many doesn't lose the numbers that are on the members' sheets" {
  var user = Desk(Meeting.new())
  user.press("aAnn\r\r\tafrog\rmoon\rsnow\r\rsw")
  numbered = copy user.state.circle
  user.press("\t3ouuu{escape}")
  expect user.state.circle == numbered and user.state.question is none
}

test "no page or dialog hides that the meeting isn't saved" {
  (page, keys) = each(
    (Page.members, "aAnn\r"),
    (Page.poems, "r"),
    (Page.picks, ""),
    (Page.discussion, "rzed\r"),
    (Page.booklet, ""),
  )
  var user = Desk.on_page(page, with_picks(["so."]))
  user.state.save_problem = "the disk is full"
  expect user.press(keys).contains("NOT SAVED: the disk is full")
}

test "no dialog hides that the papers are out of date" {
  var user = Desk.on_page(:discussion, with_picks(["so."]))
  for paper in Paper.all { user.state.note_file(paper, :unreadable) }
  if each(false, true) { user.state.save_problem = "the disk is full" }
  expect user.press("r\r").contains("sheet.txt is out of date. booklet.txt is out of date.")
}

type Extent = Int where 1 <= it <= 100

// It may start on any page of a meeting in progress, since random keys seldom get far from an empty
// meeting.
test "no keys at any window size cause a panic, and every change can be undone" (
  page: Page,
  is_new: Bool,
  columns: Extent,
  rows: Extent,
  choices: List<u8>,
) {
  start = if is_new { Meeting.new() } else { with_picks(["so.", "o..", "..."]) }
  var user = Desk.on_page(page, start, (columns, rows))
  for choice in choices { user.press(any_keys[choice % any_keys.size]) }

  user.press(escape)
  for _ in choices { user.press("uy") }
  expect user.state.circle == start
}

// The meeting is shuffled in this run, so that undo can reach the shuffle.
test "the poems lose their numbers only by a y, to a question about the sheets" {
  var user = Desk(Meeting.new())
  user.press("aAnn\r\r\tafrog\rmoon\r\rs" + "\t".repeat(each(0..Page.all.size)))
  screen = user.press(each(any_keys))
  expect user.state.circle.is_shuffled
  if user.state.question is none { return }

  answer = each(any_keys)
  user.press(answer)
  expect user.state.circle.is_shuffled
    != (screen.contains("take back any sheets") and answer == "y")
}
