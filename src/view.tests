import ./desk { Desk }
import ./meeting { Meeting }

test "q quits" {
  var user = Desk(Meeting.new())
  expect user.press("").contains("quit")
  user.press("q")
  expect user.session.has_quit()
}
