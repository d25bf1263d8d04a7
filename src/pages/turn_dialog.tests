import ../desk { Desk, back_tab, down, escape }
import ../invitations
import ../samples { two_anns_and_ben, with_picks }

test "a stray turn is taken back, and the picks that came after it stay" {
  var user = Desk.on_page(:discussion, two_anns_and_ben())
  expect user.press("s{back_tab}5s\r5s\t").contains("No. 1, 0 points")
  mistaken = copy user.state.circle

  expect user.press("t").contains("Take back whose turn on No. 1?")
  expect ui.highlighted_text(user.frame()).contains("Ann Ito")
  expect members_with_turns(user.state.circle, 0) == [0]
  expect user.press("\r").contains("Not yet heard (3): Ann Ito, Ben, Ann Lee")

  screen = user.press("\t{back_tab}")
  expect screen.contains("No. 5, 4 points") and screen.contains("Invite Ann Ito")
  user.press("u")
  expect user.state.circle == mistaken
}

test "the arrows choose whose turn goes, spoken or passed, and Esc takes back none" {
  var user = Desk.on_page(:discussion, with_picks(["ooo"]))
  expect user.press("spst").lines().any(line => line.contains("Ben") and line.contains("passed"))
  user.press("{down}{down}{escape}t{down}\r")
  expect members_with_turns(user.state.circle, 0) == [0, 2]
  expect user.press("").contains("Invite Ben")
}

test "it says so if there's no turn, or the poem is revealed" {
  var user = Desk.on_page(:discussion, with_picks(["o."]))
  expect user.press("t").contains("Nobody has had a turn") and user.state.question is none
  expect user.press("srBen\rt").contains("Take back its reveal first")
  expect user.state.question is none
  expect user.press("bt\r").contains("Invite Ann")
}

test "a turn is taken back whoever wrote a revealed poem" {
  var circle = two_anns_and_ben()
  circle.record_turn(1, 1, :passed)
  circle.reveal_author(0, :member(each(0, 1)))
  var user = Desk.on_page(:discussion, circle)
  expect user.press("t\r").contains("No. 2, 0 points")
  expect invitations.queue(user.state.circle, 1) == [0, 1, 2]
}
