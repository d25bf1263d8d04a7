import ./desk { Desk, back_tab }
import ./meeting { Meeting }

test "q quits" {
  var user = Desk(Meeting.new())
  expect user.press("").contains("quit")
  user.press("q")
  expect user.session.has_quit()
}

test "Tab and Shift-Tab turn the page, unless a dialog is open" {
  var user = Desk(Meeting.new())
  expect user.press("\t").contains("Poems (0)")
  expect user.press(back_tab).contains("Members (0)")
  expect user.press("a\t").contains("Members (0)")
}
