import ../desk { Desk, ctrl_u, down, escape, up }
import ../meeting { Meeting }
import ../samples { two_anns_and_ben }

test "names are typed one after another, and then renamed or removed" {
  var user = Desk(Meeting.new())
  expect user.press("aAnn\rquentin\rCho\r\r").contains("Members (3)")
  user.press("x{up}e{ctrl_u}Anne\r")
  expect user.names() == ["Anne", "quentin"] and not user.session.has_quit()
}

test "a name that's refused stays in the dialog, with the reason" {
  var user = Desk(Meeting.new())
  expect user.press("aAnn\rann\r").contains("Another member has that name.")
  expect not user.press(" B\r{escape}").contains("Another member")
  expect user.names() == ["Ann", "ann B"] and user.state.question is none
}

test "a name that differs from another only in its spaces is refused" {
  var user = Desk.on_page(:members, two_anns_and_ben())
  screen = user.press("{each("a", "e{ctrl_u}")}{each("Ann  Lee", "annlee")}\r")
  expect screen.contains("Another member has that name.")
    and user.state.circle == two_anns_and_ben()
}

test "the title and the allowances can be changed" {
  var user = Desk(Meeting.new())
  screen = user.press("t, May\ro6\rs0\r")
  expect screen.contains("Haiku Circle, May") and screen.contains("6 ordinary and 0 special")
}

test "an allowance has to be a number" {
  var user = Desk(Meeting.new())
  typed = each("", "-1", "two", "1.5", "99999999999999999999")
  expect user.press("o{typed}\r").contains("Type a number")
  expect user.state.circle == Meeting.new()
}

fn marked_rows(screen: Str) -> List<Str> {
  screen.lines().filter(line => line.contains("│") and line.contains("absent"))
}

test "m marks a member absent or present, and can be undone" {
  var circle = two_anns_and_ben()
  circle.rename_member(1, "Ben {"Long ".repeat(30)}")
  circle.reveal_author(0, :member(1))
  var user = Desk.on_page(:members, circle)
  marked = marked_rows(user.press("{down}m"))
  expect user.press("").contains("m present") and user.press("").contains("q quit")
  expect marked.size == 1 and marked[0].contains("Ben")
  expect marked_rows(user.press("m")).is_empty() and user.state.circle == circle
  expect marked_rows(user.press("u")) == marked
  expect marked_rows(user.press("u")).is_empty() and user.state.circle == circle
}
